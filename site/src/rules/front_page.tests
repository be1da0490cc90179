import ./helpers { Choice, Recipe, at, book, crash_night, modeled_steps, pin, write }

// The headlines from the top of the page down, with a dash for each hole.
fn shown(plan: Plan, time: Str) -> Text {
  page = lay_out(plan, at(time))
  page.slots
    .map(slot => if slot is some(held) { plan.story(held.story).headline } else { "-" })
    .join(" ")
}

// Books one story for each position, all night.
fn full_page() -> Plan {
  var plan = Plan()
  for position, headline in ["A", "B", "C", "D", "E", "F"] {
    id = write(edit plan, headline)
    book(edit plan, id, position)
  }

  plan
}

test "a new lead pushes the others down and the last one off, until it ends" {
  var plan = full_page()
  news = write(edit plan, "New")
  book(edit plan, news, 0, "23:00", "01:00")
  expect shown(plan, "22:59") == "A B C D E F"
  expect shown(plan, "23:00") == "New A B C D E"
  expect shown(plan, "01:00") == "A B C D E F"
}

test "a push stops at the first hole" {
  var plan = Plan()
  (a, b, news) = (write(edit plan, "A"), write(edit plan, "B"), write(edit plan, "New"))
  book(edit plan, a, 0)
  book(edit plan, b, 3)
  book(edit plan, news, 0, "23:00")
  expect shown(plan, "23:00") == "New A - B - -"
}

test "a story that's booked early waits for its embargo, and is then the newest" {
  var plan = Plan()
  (held, news) = (write(edit plan, "Held", embargo: "00:01"), write(edit plan, "New"))
  book(edit plan, held, 0)
  book(edit plan, news, 0, "22:00")
  expect shown(plan, "00:00") == "New - - - - -"
  expect shown(plan, "00:01") == "Held New - - - -"
}

test "of two that arrive together, the story that was written last goes first" {
  var plan = Plan()
  (first, second) = (write(edit plan, "First"), write(edit plan, "Second"))
  book(edit plan, second, 0)
  book(edit plan, first, 0)
  expect shown(plan, "20:00") == "Second First - - - -"
}

test "pushed stories go round a pin, and a new lead goes under one" {
  var plan = full_page()
  (pinned, news) = (write(edit plan, "Pin"), write(edit plan, "New"))
  pin(edit plan, pinned, 2, "20:00", "02:00")
  pin(edit plan, pinned, 0, "02:00", "08:00")
  book(edit plan, news, 0, "23:00")
  expect shown(plan, "23:00") == "New A Pin B C D"
  expect shown(plan, "02:00") == "Pin New A B C D"
}

test "a pin doesn't beat an embargo or an expiry" {
  var plan = Plan()
  pinned = write(edit plan, "Pin", embargo: "22:00", expiry: "23:00")
  pin(edit plan, pinned, 0)
  expect ["21:59", "23:00"].all(time => shown(plan, time) == "- - - - - -")
  expect ["22:00", "22:59"].all(time => shown(plan, time) == "Pin - - - - -")
}

test "holes fill from the top in the reserve's order, skipping what can't be shown" {
  var plan = Plan()
  early = write(edit plan, "Early", expiry: "23:00")
  late = write(edit plan, "Late", embargo: "02:00")
  (booked, spare) = (write(edit plan, "Booked"), write(edit plan, "Spare"))
  for id in [booked, late, early, spare] { plan.set_reserved(id, true) }
  book(edit plan, booked, 1)
  expect shown(plan, "22:59") == "Early Booked Spare - - -"
  expect shown(plan, "23:00") == "Spare Booked - - - -"
  expect shown(plan, "02:00") == "Late Booked Spare - - -"
}

test "a story with two bookings takes the higher, unless the lower is pinned" {
  var plan = Plan()
  story = write(edit plan, "A")
  book(edit plan, story, 3)
  book(edit plan, story, 1)
  pin(edit plan, story, 5, "04:00")
  expect shown(plan, "03:59") == "- A - - - -"
  expect shown(plan, "04:00") == "- - - - - A"
}

test "a story goes further down than an unsuitable neighbor, and a filler goes between them" {
  var plan = full_page()
  ids = plan.stories.keys()
  plan.set_unsuitable_neighbors(ids[1], [ids[0]])
  expect shown(plan, "20:00") == "A - C B D E"
  spare = write(edit plan, "Spare")
  plan.set_reserved(spare, true)
  expect shown(plan, "20:00") == "A Spare B C D E"
}

test "a booking keeps its place when a filler is its unsuitable neighbor" {
  var plan = Plan()
  (crash, deals) = (write(edit plan, "Crash"), write(edit plan, "Deals"))
  book(edit plan, crash, 5)
  plan.set_reserved(deals, true)
  plan.set_unsuitable_neighbors(crash, [deals])
  for position in 0..4 {
    other = write(edit plan, "{position}")
    book(edit plan, other, position)
  }

  expect shown(plan, "20:00") == "0 1 2 3 - Crash"
}

test "a weaker booking takes the position that a stronger one was kept out of, if it may" {
  var plan = Plan()
  (crash, deals) = (write(edit plan, "Crash"), write(edit plan, "Deals"))
  weak = write(edit plan, "Weak")
  book(edit plan, crash, 0, "21:00")
  book(edit plan, deals, 0)
  book(edit plan, weak, 1)
  plan.set_unsuitable_neighbors(deals, [crash])
  expect shown(plan, "21:00") == "Crash Weak Deals - - -"
  plan.set_unsuitable_neighbors(deals, [crash, weak])

  // Weak is barred from three positions on the way, and stays so once Deals has gone.
  expect shown(plan, "21:00") == "Crash - - - Weak -"
}

test "a filler isn't put above or below an unsuitable neighbor" {
  var plan = Plan()
  (crash, deals) = (write(edit plan, "Crash"), write(edit plan, "Deals"))
  book(edit plan, crash, 1)
  plan.set_reserved(deals, true)
  plan.set_unsuitable_neighbors(crash, [deals])
  expect shown(plan, "20:00") == "- Crash - - - -"
  budget = write(edit plan, "Budget")
  book(edit plan, budget, 2)
  expect shown(plan, "20:00") == "- Crash Budget Deals - -"
}

test "the editor can still put unsuitable neighbors together, by pinning both" {
  var plan = Plan()
  (crash, deals) = (write(edit plan, "Crash"), write(edit plan, "Deals"))
  plan.set_unsuitable_neighbors(crash, [deals])
  pin(edit plan, crash, 0)
  pin(edit plan, deals, 1)
  expect shown(plan, "20:00") == "Crash Deals - - - -"
}

test "a story keeps unsuitable neighbors apart, and a hole doesn't" {
  var night = crash_night()
  book(edit night.plan, night.crash, 0)
  book(edit night.plan, night.flights, 1)
  expect shown(night.plan, "20:00") == "Crash - - - - -"
  book(edit night.plan, night.budget, 2)
  expect shown(night.plan, "20:00") == "Crash - Budget Flights - -"
  night.plan.set_reserved(night.keeper, true)
  expect shown(night.plan, "20:00") == "Crash Keeper Flights Budget - -"
}

test "a booking or a filler leaves when the story between it and its neighbor expires" {
  var night = crash_night(keeper_expiry: "02:00")
  book(edit night.plan, night.crash, 0)
  book(edit night.plan, night.keeper, 1)
  if each("booked", "in reserve") == "booked" {
    book(edit night.plan, night.flights, 2)
  } else {
    night.plan.set_reserved(night.flights, true)
  }

  expect shown(night.plan, "01:59") == "Crash Keeper Flights - - -"
  expect shown(night.plan, "02:00") == "Crash - - - - -"
}

test "two pins stay with only a hole between them, but a lead gives way to a pin across one" {
  var night = crash_night()
  lead = pin(edit night.plan, night.crash, 0)
  pin(edit night.plan, night.flights, 2)
  expect shown(night.plan, "20:00") == "Crash - Flights - - -"
  night.plan.unbook(lead)
  book(edit night.plan, night.crash, 0)
  book(edit night.plan, night.budget, 3)
  expect shown(night.plan, "20:00") == "- - Flights Budget Crash -"
}

// A plain model for plans with no marks. It goes down the page and chooses a story for each
// position, where `lay_out` goes through the stories and chooses a position for each.
fn modeled(plan: Plan, minute: Int) -> List<StoryId?> {
  in_date = plan.stories.keys()
    .filter(id => (plan.story(id).embargo else 0) <= minute < plan.story(id).expiry)
  due = plan.bookings.values()
    .filter(it => in_date.has(it.story) and it.span.from <= minute < it.span.to)
  var page = List.filled_by(
    6,
    position => due.first_where(it => it.is_pinned and it.position == position)?.story,
  )
  for position in 0..6 {
    if page[position] is not none { continue }
    waiting = due.filter(it => it.position <= position and not page.has(it.story))
    best = waiting.max_by(
      it => (-it.position, max(it.span.from, plan.story(it.story).embargo else 0), Int(it.story))
    )
    page[position] = best?.story
  }

  for position in 0..6 {
    if page[position] is not none { continue }
    page[position] = plan.reserve.first_where(id => in_date.has(id) and not page.has(id))
  }

  page
}

test "the order of the page matches a plain model" (recipe: Recipe) {
  plan = Recipe { ..recipe, marks: [] }.plan()
  for minute in 0..720 by 30 {
    expect lay_out(plan, minute).slots.map(slot => slot?.story) == modeled(plan, minute)
  }
}

// A plain model for any plan. It closes up the page's gaps to find the neighbors.
fn modeled_with_marks(plan: Plan, minute: Int) -> List<StoryId?> {
  var bars = List<(StoryId, Int)>()
  loop {
    (page, placed) = modeled_steps(plan, minute, bars)
    closed_up = page.filter_map(story => story)
    pairs = List.filled_by(max(closed_up.size - 1, 0), at => closed_up[at..at + 2].list())
    pair = pairs.first_where(it => {
      plan.unsuitable_neighbors(it[0]).has(it[1]) and placed.any(made => it.has(made.0))
    }) else return page

    bars.push(placed.last_where(made => pair.has(made.0)) else panic("both are pinned"))
  }
}

test "with unsuitable neighbors too, the page matches a plain model" (
  recipe: Recipe,
  marks: [(Choice, Choice); 8],
) {
  plan = Recipe { ..recipe, marks: recipe.marks + marks[..each(0, 8)] }.plan()
  for minute in 0..720 by 30 {
    expect lay_out(plan, minute).lineup() == modeled_with_marks(plan, minute)
  }
}

test "once its gaps are closed up, a page has no unsuitable neighbors but pins" (recipe: Recipe) {
  plan = recipe.plan()
  for minute in 0..720 by 30 {
    closed_up = lay_out(plan, minute).slots.filter_map(slot => slot)
    for below in 1..max(closed_up.size, 1) {
      pair = closed_up[below - 1..below + 1]
      if plan.unsuitable_neighbors(pair[0].story).has(pair[1].story) {
        expect pair.all(slot => slot.booking?.is_pinned == true)
      }
    }
  }
}
