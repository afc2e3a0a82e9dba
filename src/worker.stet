// How one worker differs from the others.
import json { Json }
import ./allowances { Choices }
import ./deductions { Deductions }

pub data Worker { allowances: Choices = Map(), deductions: Deductions? = none }

pub Worker is Json { null_is_none = false }

pub fn Worker.to_deduct(self) -> Deductions { @deductions else Deductions {} }
