// Short ways for tests to build a plan. Times are written as they are on the page.
import time { Date }
import ./booking { Booking, BookingId, Position }
import ./clock { Minute, Span, read_time }
import ./plan { Plan }
import ./story { Story, StoryId, Topic }
import ./time_draft { TimeDraft }

pub fn day(date: Str) -> Date { Date.parse(date) else panic("not a date") }

pub const friday = Date { year: 2027, month: 1, day: 8 }

pub fn at(time: Str) -> Minute { read_time(time) else panic("not a time of the night") }

pub fn span(from: Str, to: Str) -> Span { Span { from: at(from), to: at(to) } }

pub fn typed(time: Str, date: Str? = none) -> TimeDraft {
  TimeDraft { time, date: date.map(it => day(it)) }
}

pub fn write(
  edit plan: Plan,
  headline: Str,
  embargo: Str? = none,
  expiry: Str = "08:00",
  topic: Topic = :world,
) -> StoryId {
  plan.add_story(Story {
    headline,
    topic,
    embargo: embargo.map(time => at(time)),
    expiry: at(expiry),
  })
}

pub fn book(
  edit plan: Plan,
  story: StoryId,
  position: Position,
  from: Str = "20:00",
  to: Str = "08:00",
) -> ignorable BookingId {
  plan.book(Booking { story, position, span: span(from, to) })
}

pub fn pin(
  edit plan: Plan,
  story: StoryId,
  position: Position,
  from: Str = "20:00",
  to: Str = "08:00",
) -> ignorable BookingId {
  plan.book(Booking { story, position, span: span(from, to), is_pinned: true })
}

// Four stories and no bookings. Crash and Flights are marked as unsuitable neighbors.
pub data CrashNight {
  plan: Plan,
  crash: StoryId,
  flights: StoryId,
  budget: StoryId,
  keeper: StoryId,
}

pub fn crash_night(keeper_expiry: Str = "08:00") -> CrashNight {
  var plan = Plan()
  (crash, flights) = (write(edit plan, "Crash"), write(edit plan, "Flights"))
  (budget, keeper) = (write(edit plan, "Budget"), write(edit plan, "Keeper", expiry: keeper_expiry))
  plan.set_unsuitable_neighbors(crash, [flights])
  CrashNight { plan, crash, flights, budget, keeper }
}

// Storm leads until it expires at 02:00. Ferry is 2nd, Rovers is 4th, and two more are in reserve.
pub fn storm_night() -> Plan {
  var plan = Plan()
  (storm, ferry) = (write(edit plan, "Storm", expiry: "02:00"), write(edit plan, "Ferry"))
  rovers = write(edit plan, "Rovers")
  (quiz, recipe) = (write(edit plan, "Quiz"), write(edit plan, "Recipe"))
  for (story, position) in [(storm, 0), (ferry, 1), (rovers, 3)] {
    book(edit plan, story, position)
  }

  for story in [quiz, recipe] { plan.set_reserved(story, true) }
  plan
}

// Cruises is booked as the lead, and so is Crash from 22:00. Crash is unsuitable beside both
// Cruises and Flights, which is pinned.
pub fn cruise_night(flights_at: Position = 4) -> Plan {
  var plan = Plan()
  (cruises, flights) = (write(edit plan, "Cruises"), write(edit plan, "Flights"))
  crash = write(edit plan, "Crash")
  book(edit plan, cruises, 0)
  pin(edit plan, flights, flights_at)
  book(edit plan, crash, 0, "22:00")
  plan.set_unsuitable_neighbors(crash, [cruises, flights])
  plan
}
