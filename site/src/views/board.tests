import ../rules/helpers { book, write }
import ../rules/recipes { Recipe }

test "bookings that overlap get a lane each, and one that follows another shares its lane" {
  var plan = Plan()
  story = write(edit plan, "A")
  book(edit plan, story, 0, "20:00", "23:00")
  book(edit plan, story, 0, "22:00", "02:00")
  book(edit plan, story, 0, "23:00", "04:00")
  book(edit plan, story, 1)
  board = board_of(plan)
  expect board.bars.map(bar => bar.top) == [0, 25, 0, 61]
  expect board.height == 61 + 5 * 36
}

test "every booking has a bar in its own row, and none hides another" (recipe: Recipe) {
  plan = recipe.plan()
  board = board_of(plan)
  expect board.bars.map(bar => bar.id) == plan.bookings.keys()
  for bar in board.bars {
    row = board.rows[bar.booking.position]
    expect row.top <= bar.top and bar.top + lane_height <= row.top + row.height
    expect board.bars.count(
      other => other.top == bar.top and other.booking.span.overlaps(bar.booking.span)
    ) == 1
  }
}
