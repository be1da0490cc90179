import ./helpers { book, pin, span, write }

test "two pins can't share a position, but one can follow another" {
  var plan = Plan()
  (storm, vote) = (write(edit plan, "Storm"), write(edit plan, "Vote"))
  pin(edit plan, storm, 0, "22:00", "01:00")
  expect pin(edit plan, vote, 0, "00:59", "03:00") fails :pin_in_the_way(_)
  pin(edit plan, vote, 0, "01:00", "03:00")
  book(edit plan, vote, 0)
  expect plan.bookings.size == 3
}

test "a story can't be pinned in two places at once" {
  var plan = Plan()
  storm = write(edit plan, "Storm")
  pin(edit plan, storm, 0, "22:00", "01:00")
  expect pin(edit plan, storm, 3, "23:00", "23:30") fails :pin_in_the_way(_)
}

test "a pin can be stretched over its own old hours, but not over another pin" {
  var plan = Plan()
  (storm, vote) = (write(edit plan, "Storm"), write(edit plan, "Vote"))
  id = pin(edit plan, storm, 0, "22:00", "01:00")
  pin(edit plan, vote, 0, "02:00", "03:00")
  longer = Booking { story: storm, position: 0, span: span("21:00", "02:00"), is_pinned: true }
  plan.rebook(id, longer)
  expect plan.rebook(id, Booking { ..longer, span: span("21:00", "02:01") }) fails :pin_in_the_way(
    _
  )
  expect plan.bookings.get(id) == longer
}

test "removing a story takes its bookings, its place in reserve and its marks with it" {
  var plan = Plan()
  (storm, vote) = (write(edit plan, "Storm"), write(edit plan, "Vote"))
  for id in [storm, vote] {
    book(edit plan, id, 0)
    plan.set_reserved(id, true)
  }

  plan.set_unsuitable_neighbors(vote, [storm])
  plan.remove_story(storm)
  expect plan.stories.keys() == [vote] and plan.reserve == [vote]
  expect plan.bookings.values().map(booking => booking.story) == [vote]
  expect plan.unsuitable_pairs.is_empty()
}

test "the reserve list keeps its order, and has each story once" {
  var plan = Plan()
  (a, b, c) = (write(edit plan, "A"), write(edit plan, "B"), write(edit plan, "C"))
  for id in [a, b, c, a] { plan.set_reserved(id, true) }
  expect plan.reserve == [a, b, c]
  plan.move_in_reserve(c, a)
  expect plan.reserve == [c, a, b]
  plan.move_in_reserve(c, c)
  expect plan.reserve == [c, a, b]
  plan.move_in_reserve(c, none)
  expect plan.reserve == [a, b, c]
}

test "a mark shows on both stories, and can be taken off from either" {
  var plan = Plan()
  (a, b, c) = (write(edit plan, "A"), write(edit plan, "B"), write(edit plan, "C"))
  plan.set_unsuitable_neighbors(a, [b, c])
  expect plan.unsuitable_neighbors(b) == [a]
  plan.set_unsuitable_neighbors(b, [])
  expect plan.unsuitable_neighbors(a) == [c]
}

test "a saved plan reads back, unless it breaks the plan's rules" {
  var plan = Plan()
  (storm, vote) = (write(edit plan, "Storm"), write(edit plan, "Vote"))
  pin(edit plan, storm, 0)
  pin(edit plan, vote, 1)
  saved = json.encode(plan)
  expect json.try_decode<Plan>(saved) == plan
  expect json.try_decode<Plan>(saved.replace(`"position":1`, `"position":0`)) is none
  expect json.try_decode<Plan>(saved.replace(`"story":1`, `"story":9`)) is none
}

test "the two saved flags give a plan's rules, and are written back just as they were read" {
  (moving_up, turns, rules) = each(
    (true, true, RuleSet.todays),
    (true, false, RuleSet.before_turns_for_leads),
    (false, false, RuleSet.before_moving_up),
    (false, true, RuleSet.before_moving_up),
  )
  saved = json.fill(
    `{"stories":[],"bookings":[],"reserve":[],"unsuitable_pairs":[],"has_moving_up":?,"has_turns_for_leads":?,"next_id":1}`,
    moving_up,
    turns,
  )
  plan = read_plan(saved) else panic("it should read")
  expect plan.rules() == rules and json.encode(plan) == saved
  expect plan.under_todays_rules() == Plan()
}
