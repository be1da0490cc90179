// A night is a plan with a date, and is what a file holds.
import json { Json }
import time { Date }
import ./calendar { Time, date_of }
import ./clock { Minute }
import ./plan { Plan, read_plan }

// The date is that of the evening, and the plan's times are counted from its 20:00.
pub data Night { date: Date, plan: Plan } where is_on_the_calendar(plan, date)
pub Night is Json { is_saved = true }

// Each embargo and expiry that has to be shown with a date has one. Only a file that has been
// tampered with fails this.
fn is_on_the_calendar(plan: Plan, night: Date) -> Bool {
  every _, story in plan.stories {
    can_be_shown(story.start(), night) and can_be_shown(story.expiry, night)
  }
}

fn can_be_shown(when: Time, night: Date) -> Bool {
  Minute.of(when) is not none or date_of(when, night) is not none
}

fn dated(plan: Plan, date: Date) -> Night? {
  if is_on_the_calendar(plan, date) { Night { date, plan } } else { none }
}

// Reads a file. One from before nights had dates holds just a plan, which becomes tonight's.
pub fn read_night(text: Str, tonight: Date) -> Night? {
  json.decode_strict<Night>(text) catch _ { dated(try read_plan(text), tonight) }
}

// The same, for what the browser has kept.
pub fn read_saved(text: Str, tonight: Date) -> Night? {
  json.try_decode<Night>(text) else read_undated(text, tonight)
}

pub fn read_undated(text: Str, tonight: Date) -> Night? {
  dated(try json.try_decode<Plan>(text), tonight)
}

pub proof fn a_saved_night_reads_back(night: Night, tonight: Date) {
  claim read_night(json.encode(night), tonight) == night
}
