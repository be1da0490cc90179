import ./helpers { friday, pin, write }
import ./plan { Refusal }

test "a booking that's refused leaves no new story in the plan" {
  var plan = Plan()
  storm = write(edit plan, "Storm")
  pin(edit plan, storm, 0)
  before = copy plan
  new_story = StoryDraft { night: friday, headline: "Minister resigns", is_reserved: true }
  draft = BookingDraft { new_story, position: 0, from: "22:00", until: "23:00", is_pinned: true }
  expect draft.save(edit plan) fails Refusal.pin_in_the_way(_)
  expect BookingDraft { ..draft, until: "noon" }.save(edit plan) fails Mistake { .. }
  expect plan == before
}
