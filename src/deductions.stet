// What comes out of a worker's pay apart from tax. Nothing is deducted from a bonus.
import json { Json }
import ./money { Cents }

// What a question asks to have taken from its pay.
pub data Deductions is Json { before_tax: Cents = 0, after_tax: Cents = 0 }

// What was really taken, which is less if the pay ran out.
pub data Deducted is Json { before_tax: Int, after_tax: Int }

pub fn Deducted.total(self) -> Int { @before_tax + @after_tax }
