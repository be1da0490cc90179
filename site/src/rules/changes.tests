import ./clock { time_text }
import ./editions { change_times, editions_of }
import ./helpers { book, crash_night, pin, write }
import ./models { follow }
import ./recipes { Recipe }

fn told(plan: Plan) -> List<Text> {
  running_order(plan, editions_of(plan)).flat_map(update => update.changes.map(change => {
    "{time_text(update.minute)} {plan.story(change.story).headline} {change.event.text()}"
  }))
}

test "each arrival, move and departure is told with its cause" {
  var plan = Plan()
  first = write(edit plan, "First", expiry: "03:00")
  held = write(edit plan, "Held", embargo: "23:00")
  book(edit plan, first, 0)
  book(edit plan, held, 0, "22:00", "01:00")
  expect told(plan) == [
    "20:00 First takes the lead",
    "23:00 Held takes the lead as its embargo lifts",
    "23:00 First is pushed down to 2nd",
    "01:00 First moves up to the lead",
    "01:00 Held leaves as its booking ends",
    "03:00 First expires",
  ]
}

test "being pushed off is told apart from being kept from a neighbor" {
  var plan = Plan()
  (low, other, crash) =
    (write(edit plan, "Low"), write(edit plan, "Other"), write(edit plan, "Crash"))
  lead = write(edit plan, "Lead")
  book(edit plan, lead, 0)
  book(edit plan, low, 5)
  book(edit plan, other, 5, "21:00", "22:00")
  pin(edit plan, crash, 4, "23:00")
  plan.set_unsuitable_neighbors(crash, [low])
  expect told(plan).filter(line => line.contains("Low")) == [
    "20:00 Low takes 6th",
    "21:00 Low is pushed off the page",
    "22:00 Low takes 6th",
    "23:00 Low leaves, to avoid an unsuitable neighbor",
  ]
}

test "a story that's banned as the one above it expires is said to avoid a neighbor" {
  var night = crash_night(keeper_expiry: "02:00")
  book(edit night.plan, night.crash, 0)
  book(edit night.plan, night.keeper, 1)
  if each("booked", "in reserve") == "booked" {
    book(edit night.plan, night.flights, 2)
  } else {
    night.plan.set_reserved(night.flights, true)
  }

  expect told(night.plan)[3..]
    == ["02:00 Keeper expires", "02:00 Flights leaves, to avoid an unsuitable neighbor"]
}

test "a story whose booking has no room is kept apart if it's also banned as a filler" {
  var night = crash_night()
  book(edit night.plan, night.flights, 5)
  night.plan.set_reserved(night.flights, true)
  pin(edit night.plan, night.crash, 5, "23:00")
  expect told(night.plan).last() == "23:00 Flights leaves, to avoid an unsuitable neighbor"
  expect absentees(lay_out(night.plan, 180), night.plan, 180).get(night.flights) == :kept_apart
}

test "a story that can't stay moved up is said to avoid a neighbor, though it has no room below" {
  var night = crash_night()
  book(edit night.plan, night.crash, 5)
  pin(edit night.plan, night.keeper, 5)
  pin(edit night.plan, night.flights, each(1, 3), "23:00", "01:00")
  book(edit night.plan, night.budget, 0, "02:00")
  expect told(night.plan).filter(line => line.contains("Crash")) == [
    "20:00 Crash takes the lead",
    "23:00 Crash leaves, to avoid an unsuitable neighbor",
    "01:00 Crash takes the lead",
    "02:00 Crash is pushed off the page",
  ]
}

test "the running order has an update for each change that a reader would notice" (recipe: Recipe) {
  plan = recipe.plan()
  editions = editions_of(plan)
  times = running_order(plan, editions).map(update => Int(update.minute))
  expect times.filter(minute => minute > 0) == change_times(editions)
}

test "following the running order's words gives the page, at every minute" (recipe: Recipe) {
  plan = recipe.plan()
  updates = running_order(plan, editions_of(plan))
  var positions = Map<Text, Int>()
  for minute in 0..720 {
    for update in updates {
      if update.minute != minute { continue }
      for change in update.changes {
        follow(plan.story(change.story).headline, change.event.text(), edit positions)
      }
    }

    var shown = Map<Text, Int>()
    for position, held in lay_out(plan, minute).slots {
      if held is some(slot) { shown[plan.story(slot.story).headline] = position }
    }

    expect positions == shown
  }
}

test "a filler's coming and going is told in its own words" {
  var plan = Plan()
  (spare, news) = (write(edit plan, "Spare", embargo: "21:00"), write(edit plan, "News"))
  plan.set_reserved(spare, true)
  book(edit plan, news, 0, "22:00", "23:00")
  for position in 1..6 {
    other = write(edit plan, "Other")
    pin(edit plan, other, position, "22:30", "08:00")
  }

  expect told(plan).filter(line => line.contains("Spare")) == [
    "21:00 Spare fills the lead from reserve",
    "22:00 Spare moves down to 2nd",
    "22:30 Spare goes back into reserve",
    "23:00 Spare fills the lead from reserve",
  ]
}
