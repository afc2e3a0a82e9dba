// Helpers for the tests of several modules.
import json
import time { Date }
import ./tables { Tables }

pub const sample_json: [u8] = embed "../tables.json"

pub fn day(text: Str) -> Date { Date.read(text) else panic("that isn't a date") }

pub fn sample_tables() -> Tables { json.decode_strict<Tables>(sample_json) }

// The sample tables, with each `before` in their text changed to `after`.
pub fn tables_with(before: Str, after: Str) -> Tables {
  expect sample_json.contains(before)
  json.decode_strict<Tables>(sample_json.replace(before, after))
}
