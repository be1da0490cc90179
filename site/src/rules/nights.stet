// A night is a plan with a date, and is what a file holds.
import json { Json }
import time { Date }
import ./plan { Plan, read_plan }

// The date is that of the evening, and the plan's times are counted from its 20:00.
pub data Night { date: Date, plan: Plan }
pub Night is Json { is_saved = true }

// Reads a file. One from before nights had dates holds just a plan, which becomes tonight's.
pub fn read_night(text: Str, tonight: Date) -> Night? {
  json.decode_strict<Night>(text) catch _ { Night { date: tonight, plan: try read_plan(text) } }
}

// The same, for what the browser has kept.
pub fn read_saved(text: Str, tonight: Date) -> Night? {
  json.try_decode<Night>(text) else read_undated(text, tonight)
}

pub fn read_undated(text: Str, tonight: Date) -> Night? {
  Night { date: tonight, plan: try json.try_decode<Plan>(text) }
}

pub proof fn a_saved_night_reads_back(night: Night, tonight: Date) {
  claim read_night(json.encode(night), tonight) == night
}
