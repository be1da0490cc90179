import ./helpers { at, book, crash_night, cruise_night, pin, storm_night, write }
import ./models { modeled_steps, modeled_turns }
import ./old_saves { without_moving_up, without_turns_for_leads }
import ./recipes { Choice, Recipe }
import ./sample { sample_plan }

// The headlines from the top of the page down, with a dash for each hole.
fn shown(plan: Plan, time: Str) -> Text {
  page = lay_out(plan, at(time))
  page.slots
    .map(slot => if slot is some(held) { plan.story(held.story).headline } else { "-" })
    .join(" ")
}

// Books one story for each position, all night.
fn full_page() -> Plan {
  var plan = Plan()
  for position, headline in ["A", "B", "C", "D", "E", "F"] {
    id = write(edit plan, headline)
    book(edit plan, id, position)
  }

  plan
}

test "a new lead pushes the others down and the last one off, until it ends" {
  var plan = full_page()
  news = write(edit plan, "New")
  book(edit plan, news, 0, "23:00", "01:00")
  expect shown(plan, "22:59") == "A B C D E F"
  expect shown(plan, "23:00") == "New A B C D E"
  expect shown(plan, "01:00") == "A B C D E F"
}

test "a push stops at the first hole" {
  var plan = Plan()
  (a, b, news) = (write(edit plan, "A"), write(edit plan, "B"), write(edit plan, "New"))
  book(edit plan, a, 0)
  book(edit plan, b, 3)
  book(edit plan, news, 0, "23:00")
  expect shown(plan, "23:00") == "New A - B - -"
}

test "a story that's booked early waits for its embargo, and is then the newest" {
  var plan = Plan()
  (held, news) = (write(edit plan, "Held", embargo: "00:01"), write(edit plan, "New"))
  book(edit plan, held, 0)
  book(edit plan, news, 0, "22:00")
  expect shown(plan, "00:00") == "New - - - - -"
  expect shown(plan, "00:01") == "Held New - - - -"
}

test "of two that arrive together, the story that was written last goes first" {
  var plan = Plan()
  (first, second) = (write(edit plan, "First"), write(edit plan, "Second"))
  book(edit plan, second, 0)
  book(edit plan, first, 0)
  expect shown(plan, "20:00") == "Second First - - - -"
}

test "pushed stories go round a pin, and a new lead goes under one" {
  var plan = full_page()
  (pinned, news) = (write(edit plan, "Pin"), write(edit plan, "New"))
  pin(edit plan, pinned, 2, "20:00", "02:00")
  pin(edit plan, pinned, 0, "02:00", "08:00")
  book(edit plan, news, 0, "23:00")
  expect shown(plan, "23:00") == "New A Pin B C D"
  expect shown(plan, "02:00") == "Pin New A B C D"
}

test "a pin doesn't beat an embargo or an expiry" {
  var plan = Plan()
  pinned = write(edit plan, "Pin", embargo: "22:00", expiry: "23:00")
  pin(edit plan, pinned, 0)
  expect ["21:59", "23:00"].all(time => shown(plan, time) == "- - - - - -")
  expect ["22:00", "22:59"].all(time => shown(plan, time) == "Pin - - - - -")
}

test "holes fill from the top in the reserve's order, skipping what can't be shown" {
  var plan = Plan()
  early = write(edit plan, "Early", expiry: "23:00")
  late = write(edit plan, "Late", embargo: "02:00")
  (booked, spare) = (write(edit plan, "Booked"), write(edit plan, "Spare"))
  for id in [booked, late, early, spare] { plan.set_reserved(id, true) }
  pin(edit plan, booked, 1)
  expect shown(plan, "22:59") == "Early Booked Spare - - -"
  expect shown(plan, "23:00") == "Spare Booked - - - -"
  expect shown(plan, "02:00") == "Late Booked Spare - - -"
}

test "a story with two bookings takes the higher, unless the lower is pinned" {
  var plan = Plan()
  story = write(edit plan, "A")
  book(edit plan, story, 3)
  book(edit plan, story, 1)
  pin(edit plan, story, 5, "04:00")
  expect shown(plan, "04:00") == "- - - - - A"
  lead = write(edit plan, "Lead")
  book(edit plan, lead, 0)
  expect shown(plan, "03:59") == "Lead A - - - -"
}

test "a story goes further down than an unsuitable neighbor, and a filler goes between them" {
  var plan = full_page()
  ids = plan.stories.keys()
  plan.set_unsuitable_neighbors(ids[1], [ids[0]])
  expect shown(plan, "20:00") == "A - C B D E"
  spare = write(edit plan, "Spare")
  plan.set_reserved(spare, true)
  expect shown(plan, "20:00") == "A Spare B C D E"
}

test "a booking keeps its place when a filler is its unsuitable neighbor" {
  var plan = Plan()
  (crash, deals) = (write(edit plan, "Crash"), write(edit plan, "Deals"))
  book(edit plan, crash, 5)
  plan.set_reserved(deals, true)
  plan.set_unsuitable_neighbors(crash, [deals])
  for position in 0..4 {
    other = write(edit plan, "{position}")
    book(edit plan, other, position)
  }

  expect shown(plan, "20:00") == "0 1 2 3 - Crash"
}

test "a weaker booking takes the position that a stronger one was kept out of, if it may" {
  var plan = Plan()
  (crash, deals) = (write(edit plan, "Crash"), write(edit plan, "Deals"))
  weak = write(edit plan, "Weak")
  book(edit plan, crash, 0, "21:00")
  book(edit plan, deals, 0)
  book(edit plan, weak, 1)
  plan.set_unsuitable_neighbors(deals, [crash])
  expect shown(plan, "21:00") == "Crash Weak Deals - - -"
  plan.set_unsuitable_neighbors(deals, [crash, weak])

  // Weak is banned from three positions on the way, and stays so once Deals has gone.
  expect shown(plan, "21:00") == "Crash - - - Weak -"
}

test "a filler isn't put above or below an unsuitable neighbor" {
  var plan = Plan()
  (crash, deals) = (write(edit plan, "Crash"), write(edit plan, "Deals"))
  pin(edit plan, crash, 1)
  plan.set_reserved(deals, true)
  plan.set_unsuitable_neighbors(crash, [deals])
  expect shown(plan, "20:00") == "- Crash - - - -"
  budget = write(edit plan, "Budget")
  pin(edit plan, budget, 2)
  expect shown(plan, "20:00") == "- Crash Budget Deals - -"
}

test "the editor can still put unsuitable neighbors together, by pinning both" {
  var plan = Plan()
  (crash, deals) = (write(edit plan, "Crash"), write(edit plan, "Deals"))
  plan.set_unsuitable_neighbors(crash, [deals])
  pin(edit plan, crash, 0)
  pin(edit plan, deals, 1)
  expect shown(plan, "20:00") == "Crash Deals - - - -"
}

test "a story keeps unsuitable neighbors apart, and a hole doesn't" {
  var night = crash_night()
  book(edit night.plan, night.crash, 0)
  book(edit night.plan, night.flights, 1)
  expect shown(night.plan, "20:00") == "Crash - - - - -"
  book(edit night.plan, night.budget, 2)
  expect shown(night.plan, "20:00") == "Crash - Budget Flights - -"
  night.plan.set_reserved(night.keeper, true)
  expect shown(night.plan, "20:00") == "Crash Keeper Flights Budget - -"
}

test "a booking or a filler leaves when the story between it and its neighbor expires" {
  var night = crash_night(keeper_expiry: "02:00")
  book(edit night.plan, night.crash, 0)
  book(edit night.plan, night.keeper, 1)
  if each("booked", "in reserve") == "booked" {
    book(edit night.plan, night.flights, 2)
  } else {
    night.plan.set_reserved(night.flights, true)
  }

  expect shown(night.plan, "01:59") == "Crash Keeper Flights - - -"
  expect shown(night.plan, "02:00") == "Crash - - - - -"
}

test "two pins stay with only a hole between them, but a lead gives way to a pin across one" {
  var night = crash_night()
  lead = pin(edit night.plan, night.crash, 0)
  pin(edit night.plan, night.flights, 2)
  expect shown(night.plan, "20:00") == "Crash - Flights - - -"
  night.plan.unbook(lead)
  book(edit night.plan, night.crash, 0)
  book(edit night.plan, night.budget, 3)
  expect shown(without_moving_up(night.plan), "20:00") == "- - Flights Budget Crash -"

  // Once Budget has moved up, there's nothing to part the two.
  expect shown(night.plan, "20:00") == "Budget - Flights - - -"
}

test "the highest booked story moves up into an empty lead, until a booked lead arrives" {
  var plan = storm_night()
  shipyard = write(edit plan, "Shipyard", embargo: "06:00")
  book(edit plan, shipyard, 0, "05:00")
  expect shown(plan, "01:59") == "Storm Ferry Quiz Rovers Recipe -"
  expect ["02:00", "05:59"].all(time => shown(plan, time) == "Ferry Quiz Recipe Rovers - -")
  expect shown(plan, "06:00") == "Shipyard Ferry Quiz Rovers Recipe -"
  expect shown(without_moving_up(plan), "02:00") == "Quiz Ferry Recipe Rovers - -"
}

test "the sample always has a booked lead, so moving up changes none of its pages" {
  (plan, before) = (sample_plan(), without_moving_up(sample_plan()))
  for minute in 0..720 { expect lay_out(plan, minute) == lay_out(before, minute) }
}

test "a pinned story doesn't move up, even by another booking, and the next highest does" {
  var night = crash_night()
  pin(edit night.plan, night.crash, 2)
  book(edit night.plan, night.crash, 1)
  night.plan.set_reserved(night.keeper, true)
  book(edit night.plan, night.budget, 4, "23:00")
  expect shown(night.plan, "22:59") == "Keeper - Crash - - -"
  expect shown(night.plan, "23:00") == "Budget Keeper Crash - - -"
}

test "a story that has no room where it's booked still moves up" {
  var night = crash_night()
  pin(edit night.plan, night.keeper, 5)
  book(edit night.plan, night.budget, 5)
  expect shown(night.plan, "20:00") == "Budget - - - - Keeper"
}

test "a story moves up above a pinned unsuitable neighbor only if another parts them" {
  var night = crash_night()
  pin(edit night.plan, night.flights, 2)
  book(edit night.plan, night.crash, 3)
  book(edit night.plan, night.budget, 4, "22:00")
  book(edit night.plan, night.keeper, 1, "23:00", "01:00")
  expect shown(night.plan, "21:59") == "- - Flights - - -"
  expect shown(night.plan, "22:00") == "Budget - Flights - - -"
  night.plan.set_reserved(night.keeper, true)
  expect shown(night.plan, "22:00") == "Crash Keeper Flights - Budget -"
  expect shown(night.plan, "23:00") == "Keeper - Flights - Budget Crash"
}

test "a story that has moved up doesn't give way to a neighbor that was passed over" {
  var night = crash_night()
  night.plan.set_unsuitable_neighbors(night.budget, [night.crash])
  pin(edit night.plan, night.flights, 5)
  book(edit night.plan, night.crash, 2)
  book(edit night.plan, night.budget, 3)
  expect shown(night.plan, "20:00") == "Budget - - - - Flights"
}

test "stories that are all unsuitable beside one pin aren't each given a long try" {
  var plan = Plan()
  (pinned, crowd) = (write(edit plan, "Pin"), List.filled_by(200, _ => write(edit plan, "Crash")))
  pin(edit plan, pinned, 5)
  for story in crowd { book(edit plan, story, 1) }
  plan.set_unsuitable_neighbors(pinned, crowd)
  expect shown(plan, "20:00") == "- - - - - Pin"
}

test "a lead that gets its place only after another is banned isn't beaten by moving up" {
  var night = crash_night()
  night.plan.set_unsuitable_neighbors(night.budget, [night.crash])
  pin(edit night.plan, night.flights, 3)
  book(edit night.plan, night.budget, 0)
  book(edit night.plan, night.crash, 0, "21:00")
  book(edit night.plan, night.keeper, 5)
  expect shown(night.plan, "21:00") == "Budget - - Flights - Keeper"
}

test "stories that are booked for the lead get their turns in order, before any that's lower" {
  var plan = cruise_night()
  (cruises, crash) = (plan.stories.keys()[0], plan.stories.keys()[2])
  (budget, rovers) = (write(edit plan, "Budget"), write(edit plan, "Rovers"))
  book(edit plan, budget, 0, "21:00", "23:00")
  book(edit plan, rovers, 5)
  book(edit plan, cruises, 5, "04:00")
  plan.set_unsuitable_neighbors(budget, [crash])
  expect shown(plan, "22:00") == "Budget Cruises - - Flights Rovers"
  expect shown(plan, "23:00") == "Cruises - - - Flights Rovers"

  // Of a story's two bookings, it's the one for the lead that gets it there.
  expect lay_out(plan, at("04:00")).slots[0]?.booking?.position == 0
  expect lay_out(without_turns_for_leads(plan), at("04:00")).slots[0]?.booking?.position == 5
}

// A plain model for plans with no marks. It goes down the page and chooses a story for each
// position, where `lay_out` goes through the stories and chooses a position for each.
fn modeled(plan: Plan, minute: Int) -> List<StoryId?> {
  in_date = plan.stories.keys()
    .filter(id => (plan.story(id).embargo else 0) <= minute < plan.story(id).expiry)
  due = plan.bookings.values()
    .filter(it => in_date.has(it.story) and it.span.from <= minute < it.span.to)
  var page = List.filled_by(
    6,
    position => due.first_where(it => it.is_pinned and it.position == position)?.story,
  )
  for position in 0..6 {
    if page[position] is not none { continue }
    is_open_to_all = position == 0 and plan.rules() != :before_moving_up
    waiting =
      due.filter(it => (is_open_to_all or it.position <= position) and not page.has(it.story))
    best = waiting.max_by(
      it => (-it.position, max(it.span.from, plan.story(it.story).embargo else 0), Int(it.story))
    )
    page[position] = best?.story
  }

  for position in 0..6 {
    if page[position] is not none { continue }
    page[position] = plan.reserve.first_where(id => in_date.has(id) and not page.has(id))
  }

  page
}

test "the order of the page matches a plain model" (recipe: Recipe) {
  made = Recipe { ..recipe, marks: [] }.plan()
  plan = if each("current", "closed before") == "current" { made } else { without_moving_up(made) }
  for minute in 0..720 by 30 {
    expect lay_out(plan, minute).slots.map(slot => slot?.story) == modeled(plan, minute)
  }
}

// A plain model for any plan. If no story leads by its own booking, it gives each of the others a
// try, from the highest. In some closed nights, those that are booked for the lead get none.
fn modeled_with_marks(plan: Plan, minute: Int) -> List<StoryId?> {
  (as_booked, due) = (modeled_rounds(plan, minute, none), modeled_turns(plan, minute))
  if plan.rules() == :before_moving_up
      or due.any(it => it.position == 0 and as_booked[0] == it.story) {
    return as_booked
  }

  for booking in due.filter(it => plan.rules() == :todays or it.position > 0) {
    page = modeled_rounds(plan, minute, booking.story)
    if page[0] == booking.story { return page }
  }

  as_booked
}

// This closes up the page's gaps to find the neighbors.
fn modeled_rounds(plan: Plan, minute: Int, moving_up: StoryId?) -> List<StoryId?> {
  var bans = List<(StoryId, Int)>()
  loop {
    (page, placed) = modeled_steps(plan, minute, bans, moving_up)
    closed_up = page.filter_map(story => story)
    pairs = List.filled_by(max(closed_up.size - 1, 0), at => closed_up[at..at + 2].list())
    pair = pairs.first_where(it => {
      plan.unsuitable_neighbors(it[0]).has(it[1]) and placed.any(made => it.has(made.0))
    }) else return page

    bans.push(placed.last_where(made => pair.has(made.0)) else panic("both are pinned"))
  }
}

test "with unsuitable neighbors too, the page matches a plain model" (
  recipe: Recipe,
  marks: [(Choice, Choice); 8],
) {
  made = Recipe { ..recipe, marks: recipe.marks + marks[..each(0, 8)] }.plan()
  plan = each(made, without_turns_for_leads(made), without_moving_up(made))
  for minute in 0..720 by 30 {
    expect lay_out(plan, minute).lineup() == modeled_with_marks(plan, minute)
  }
}

// Those plans seldom have rivals for the lead that are marked against each other and a pin.
test "with rivals for the lead, the page matches a plain model" (
  rivals: [(Choice, Bool); 4],
  pinned_at: Position,
  marks: [(Choice, Choice); 5],
) {
  var made = Plan()
  ids = List.filled_by(5, number => write(edit made, "Story {number}"))
  pin(edit made, ids[4], pinned_at)
  for number, (position, is_late) in rivals {
    book(edit made, ids[number], max(position - 3, 0), if is_late { "22:00" } else { "20:00" })
  }

  for (one, other) in marks {
    story = ids[one % 5]
    made.set_unsuitable_neighbors(story, made.unsuitable_neighbors(story) + [ids[other % 5]])
  }

  plan = each(made, without_turns_for_leads(made))
  expect lay_out(plan, at("22:00")).lineup() == modeled_with_marks(plan, at("22:00"))
}

test "once its gaps are closed up, a page has no unsuitable neighbors but pins" (recipe: Recipe) {
  plan = recipe.plan()
  for minute in 0..720 by 30 {
    closed_up = lay_out(plan, minute).slots.filter_map(slot => slot)
    for below in 1..max(closed_up.size, 1) {
      pair = closed_up[below - 1..below + 1]
      if plan.unsuitable_neighbors(pair[0].story).has(pair[1].story) {
        expect pair.all(slot => slot.booking?.is_pinned == true)
      }
    }
  }
}

test "a booked lead keeps its whole page, and one that moves up has the page of a booked lead" (
  recipe: Recipe,
) {
  plan = recipe.plan()
  before = without_moving_up(plan)
  for minute in 0..720 by 30 {
    (page, as_booked) = (lay_out(plan, minute), lay_out(before, minute))
    lead = page.slots[0]?.booking
    if as_booked.slots[0]?.booking is not none or lead is none {
      expect page.slots == as_booked.slots
    } else if lead is some(booking) and modeled_turns(plan, minute).all(it => it.position > 0) {
      var rebooked = copy before
      _ = rebooked.book(Booking { ..booking, position: 0 })
      expect page.lineup() == lay_out(rebooked, minute).lineup()
    }
  }
}
