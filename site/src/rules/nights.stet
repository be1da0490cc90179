// A night is a plan with a date. A file holds one, and the browser keeps the current one along with
// those that have been closed.
import json { Json }
import time { Date }
import ./calendar { Time, date_of, date_text }
import ./clock { Minute }
import ./mistake { Mistake }
import ./next_night { follows_on, next_night }
import ./plan { Plan, Refusal, read_plan }

pub const nights_kept = 14

// The date is that of the evening, and the plan's times are counted from its 20:00.
pub data Night { date: Date, plan: Plan } where is_on_the_calendar(plan, date)
pub Night is Json { is_saved = true }

pub type Nights {
  pub current: Night,
  // The latest to be closed is first. They're frozen, so Undo's steps share them.
  pub readonly earlier: List<Frozen<Night>>,
}
  claim @earlier.size <= 14
  claim every method except [start_next] { identical(@earlier, old @earlier) }

pub Nights is Json { is_saved = true }

pub fn Nights.new(current: Night) -> Nights { Nights { current, earlier: [] } }

// `meant_for` is the night in which the editor began the change.
pub fn Nights.change_plan(edit self, meant_for: Date, make: fn(edit Plan) fails Refusal | Mistake) {
  claim if meant_for != (old @current).date { fails and identical(self, old self) }
  claim @current.date == (old @current).date

  @check_date(meant_for)
  make(edit @current.plan)
}

pub fn Nights.start_next(edit self, closing: Date, date: Date) {
  claim succeeds == (closing == (old @current).date and closing.day_number() < date.day_number())
  claim if fails { identical(self, old self) }
  claim if succeeds { @current.date == date and follows_on(old @current, @current) }

  // A night is closed just as it was, and stays so until 14 more have been.
  claim if succeeds {
    @earlier.size == min((old @earlier).size + 1, 14)
      and identical(@earlier[0].value, old @current)
      and every place in 1..@earlier.size { identical(@earlier[place], (old @earlier)[place - 1]) }
  }

  @check_date(closing)
  next = next_night(@current, date)
  @earlier.truncate(nights_kept - 1)
  @earlier.insert(0, Frozen.of(replace(edit @current, next)))
}

// In another night, a form's times would mean other moments.
fn Nights.check_date(self, opened_in: Date) {
  if opened_in != @current.date {
    fail Mistake {
      message: "This form is for the night of {date_text(opened_in)}, but another tab has changed that to {date_text(@current.date)}. Cancel, and open it again.",
    }
  }
}

// Each embargo and expiry that has to be shown with a date has one. Only a file that has been
// tampered with fails this.
fn is_on_the_calendar(plan: Plan, night: Date) -> Bool {
  every _, story in plan.stories {
    can_be_shown(story.start(), night) and can_be_shown(story.expiry, night)
  }
}

fn can_be_shown(when: Time, night: Date) -> Bool {
  Minute.of(when) is not none or date_of(when, night) is not none
}

fn dated(plan: Plan, date: Date) -> Night? {
  if is_on_the_calendar(plan, date) { Night { date, plan } } else { none }
}

// The current night has today's rules, whenever it was saved.
fn as_current(take night: Night) -> Night {
  Night { ..night, plan: night.plan.under_todays_rules() }
}

// Reads a file. One from before nights had dates holds just a plan, which becomes tonight's.
pub fn read_night(text: Str, tonight: Date) -> Night? {
  claim if result is some(night) { night.plan.has_todays_rules() }

  night = json.decode_strict<Night>(text) catch _ { try dated(try read_plan(text), tonight) }
  as_current(night)
}

// The same, for what the browser has kept.
pub fn read_saved(text: Str, tonight: Date) -> Nights? {
  claim if result is some(nights) { nights.current.plan.has_todays_rules() }

  // Each closed night keeps the rules that it was closed under.
  claim if json.try_decode<Nights>(text) is some(saved) {
    result is some(nights) and nights.earlier == saved.earlier
  }

  var nights = json.try_decode<Nights>(text) else return read_undated(text, tonight)
  nights.current = as_current(nights.current)
  nights
}

pub fn read_undated(text: Str, tonight: Date) -> Nights? {
  Nights(as_current(try dated(try json.try_decode<Plan>(text), tonight)))
}

pub proof fn a_saved_night_reads_back(night: Night, tonight: Date) {
  claim read_night(json.encode(night), tonight)
    == if night.plan.has_todays_rules() { night } else { as_current(night) }
}
