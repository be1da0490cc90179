// Short ways for tests to build a plan. Times are written as they are on the page.
import json
import time { Date }
import ./booking { Booking, BookingId, Position }
import ./calendar { Time }
import ./clock { Minute, Span, read_time }
import ./plan { Plan, read_plan }
import ./story { Story, StoryId, Topic }
import ./time_draft { TimeDraft }

pub fn day(date: Str) -> Date { Date.parse(date) else panic("not a date") }

pub const friday = Date { year: 2027, month: 1, day: 8 }

pub fn at(time: Str) -> Minute { read_time(time) else panic("not a time of the night") }

pub fn span(from: Str, to: Str) -> Span { Span { from: at(from), to: at(to) } }

pub fn typed(time: Str, date: Str? = none) -> TimeDraft {
  TimeDraft { time, date: date.map(it => day(it)) }
}

pub fn write(
  edit plan: Plan,
  headline: Str,
  embargo: Str? = none,
  expiry: Str = "08:00",
  topic: Topic = :world,
) -> StoryId {
  plan.add_story(Story {
    headline,
    topic,
    embargo: embargo.map(time => at(time)),
    expiry: at(expiry),
  })
}

pub fn book(
  edit plan: Plan,
  story: StoryId,
  position: Position,
  from: Str = "20:00",
  to: Str = "08:00",
) -> ignorable BookingId {
  plan.book(Booking { story, position, span: span(from, to) })
}

pub fn pin(
  edit plan: Plan,
  story: StoryId,
  position: Position,
  from: Str = "20:00",
  to: Str = "08:00",
) -> ignorable BookingId {
  plan.book(Booking { story, position, span: span(from, to), is_pinned: true })
}

// Generated plans have few stories and few times, so that their bookings often meet.
pub type Choice = Int where 0 <= it < 8
type Hour = Int where 0 <= it <= 12

// Where a story's embargo and expiry fall.
type Reach = within_the_night | no_embargo | lifted_earlier | expires_later | embargoed_all_night

pub data StoryRecipe { topic: Topic, embargo: Hour, hours_fresh: Hour, reach: Reach }

pub data BookingRecipe {
  story: Choice,
  position: Position,
  start: Hour,
  hours: Hour,
  is_pinned: Bool,
}

pub data Recipe {
  stories: [StoryRecipe; 8],
  bookings: [BookingRecipe; 12],
  reserve: List<Choice>,
  marks: List<(Choice, Choice)>,
}

pub fn Recipe.plan(self) -> Plan {
  var plan = Plan(), ids = List<StoryId>()
  for number, story in @stories {
    window = hours_from(story.embargo / 2, 12 - story.hours_fresh)
    (embargo, expiry) = times_of(window, story.reach)
    ids.push(plan.add_story(Story {
      headline: "Story {number}",
      topic: story.topic,
      embargo,
      expiry,
    }))
  }

  for booking in @bookings {
    _ = plan.book(Booking {
      story: ids[booking.story],
      position: booking.position,
      span: hours_from(booking.start, 12 - booking.hours),
      is_pinned: booking.is_pinned,
    }) catch :pin_in_the_way(_) {
      continue
    }
  }

  for choice in @reserve { plan.set_reserved(ids[choice], true) }
  for (one, other) in @marks {
    plan.set_unsuitable_neighbors(ids[one], plan.unsuitable_neighbors(ids[one]) + [ids[other]])
  }

  plan
}

fn times_of(window: Span, reach: Reach) -> (Time?, Time) {
  match reach {
    :within_the_night => (window.from, window.to)
    :no_embargo => (none, window.to)
    :lifted_earlier => (window.from - 720, window.to)
    :expires_later => (window.from, window.to + 1440)
    :embargoed_all_night => (window.from + 720, window.to + 2880)
  }
}

fn hours_from(hour: Int, hours: Int) -> Span {
  from = min(hour * 60, 719)
  Span { from, to: min(from + hours * 60 + 7, 720) }
}

// Does what a line of the running order says to `headline`, going by its words alone.
pub fn follow(headline: Str, words: Str, edit positions: Map<Text, Int>) {
  places = ["the lead", "2nd", "3rd", "4th", "5th", "6th"]
  (was, place) = (positions.swap_remove(headline), places.find_where(it => words.contains(it)))
  now = place else {
    expect was is not none
    return
  }

  match was {
    none => expect words.starts_with("takes ") or words.starts_with("fills ")
    some(from) if from > now => expect words.starts_with("moves up ")
    some(from) => expect from < now and words.contains(" down ")
  }

  positions[headline] = now
}

// Four stories and no bookings. Crash and Flights are marked as unsuitable neighbors.
pub data CrashNight {
  plan: Plan,
  crash: StoryId,
  flights: StoryId,
  budget: StoryId,
  keeper: StoryId,
}

pub fn crash_night(keeper_expiry: Str = "08:00") -> CrashNight {
  var plan = Plan()
  (crash, flights) = (write(edit plan, "Crash"), write(edit plan, "Flights"))
  (budget, keeper) = (write(edit plan, "Budget"), write(edit plan, "Keeper", expiry: keeper_expiry))
  plan.set_unsuitable_neighbors(crash, [flights])
  CrashNight { plan, crash, flights, budget, keeper }
}

// Storm leads until it expires at 02:00. Ferry is 2nd, Rovers is 4th, and two more are in reserve.
pub fn storm_night() -> Plan {
  var plan = Plan()
  (storm, ferry) = (write(edit plan, "Storm", expiry: "02:00"), write(edit plan, "Ferry"))
  rovers = write(edit plan, "Rovers")
  (quiz, recipe) = (write(edit plan, "Quiz"), write(edit plan, "Recipe"))
  for (story, position) in [(storm, 0), (ferry, 1), (rovers, 3)] {
    book(edit plan, story, position)
  }

  for story in [quiz, recipe] { plan.set_reserved(story, true) }
  plan
}

// Cruises is booked as the lead, and so is Crash from 22:00. Crash is unsuitable beside both
// Cruises and Flights, which is pinned.
pub fn cruise_night(flights_at: Position = 4) -> Plan {
  var plan = Plan()
  (cruises, flights) = (write(edit plan, "Cruises"), write(edit plan, "Flights"))
  crash = write(edit plan, "Crash")
  book(edit plan, cruises, 0)
  pin(edit plan, flights, flights_at)
  book(edit plan, crash, 0, "22:00")
  plan.set_unsuitable_neighbors(crash, [cruises, flights])
  plan
}

// What the program from before moving up kept in the browser, with `storm_night` as both Thursday's
// closed night and Friday's current one.
pub const saved_before_moving_up: Str = embed "before_moving_up.json"

// What the program kept while a story that was booked for the lead got no turn to move up. It has
// `cruise_night` as Thursday's closed night, and an empty Friday.
pub const saved_before_turns_for_leads: Str = embed "before_turns_for_leads.json"

// The same plan, as a night that was closed before stories moved up.
pub fn without_moving_up(plan: Plan) -> Plan {
  without_field("has_moving_up", without_turns_for_leads(plan))
}

// The same, as one that was closed before a story that's booked for the lead got a turn.
pub fn without_turns_for_leads(plan: Plan) -> Plan { without_field("has_turns_for_leads", plan) }

fn without_field(name: Str, plan: Plan) -> Plan {
  read_plan(json.encode(plan).replace("\"{name}\":true,", "")) else panic("it should read")
}

// A plain model of the bookings that are due, in the order that they get their turns.
pub fn modeled_turns(plan: Plan, minute: Int) -> List<Booking> {
  due = plan.bookings.values().filter(it => {
    it.span.from <= minute < it.span.to
      and (plan.story(it.story).embargo else 0) <= minute < plan.story(it.story).expiry
  })

  due
    .sorted_by(
      it => (-it.position, max(it.span.from, plan.story(it.story).embargo else 0), Int(it.story))
    )
    .reversed()
}

// A plain model of the three steps. Each story in turn tries a position, and stays if the whole
// page is still allowed. One that moves up tries the lead first. Returns the page, and the tries
// that worked, in order.
pub fn modeled_steps(
  plan: Plan,
  minute: Int,
  bans: [(StoryId, Int)],
  moving_up: StoryId?,
) -> (List<StoryId?>, List<(StoryId, Int)>) {
  in_date = plan.stories.keys()
    .filter(id => (plan.story(id).embargo else 0) <= minute < plan.story(id).expiry)
  due = modeled_turns(plan, minute)
  pins = List.filled_by(
    6,
    position => due.first_where(it => it.is_pinned and it.position == position)?.story,
  )

  var tries = List<(StoryId, Int)>()
  if moving_up is some(story) { tries.push((story, 0)) }
  for booking in due {
    for position in booking.position..6 { tries.push((booking.story, position)) }
  }

  for position in 0..6 {
    for story in plan.reserve {
      if in_date.has(story) { tries.push((story, position)) }
    }
  }

  var page = copy pins, placed = List<(StoryId, Int)>()
  for (story, position) in tries {
    if page[position] is not none or page.has(story) or bans.has((story, position)) { continue }
    page[position] = story
    if clashes(page, plan) > clashes(pins, plan) {
      page[position] = none
    } else {
      placed.push((story, position))
    }
  }

  (page, placed)
}

fn clashes(page: [StoryId?], plan: Plan) -> Int {
  plan.unsuitable_pairs.count(((one, other)) => {
    page.find(one) is some(here) and page.find(other) is some(there) and (here - there).abs() == 1
  })
}
