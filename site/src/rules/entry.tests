import ./front_page { lay_out }
import ./helpers { Recipe, at, book, pin, write }

test "opening any story's form and saving it leaves the plan as it was" (recipe: Recipe) {
  before = recipe.plan()
  var plan = copy before
  for id in before.stories.keys() {
    opened = draft_of(id, plan)
    opened.save_over(id, opened, edit plan)
    expect plan == before
  }
}

test "a story shows for just the hours typed in its form, booked or as a filler" {
  var plan = Plan()
  id = write(edit plan, "Results")
  book(edit plan, id, 3, "20:00", "01:00")
  StoryDraft { headline: "Results", embargo: "11:59pm", expiry: "0201", is_reserved: true }.save(
    id,
    edit plan,
  )
  for minute in 0..720 {
    expect lay_out(plan, minute).has(id) == (at("23:59") <= minute < at("02:01"))
  }
}

test "a form with no headline, or no minute in which its story could show, is refused" {
  var plan = Plan()
  for draft in [
    StoryDraft { headline: "\u{a0} " },
    StoryDraft { headline: "A", expiry: "" },
    StoryDraft { headline: "A", expiry: "20:00" },
    StoryDraft { headline: "A", embargo: "08:00" },
    StoryDraft { headline: "A", embargo: "01:00", expiry: "01:00" },
    StoryDraft { headline: "A", embargo: "tbc" },
  ] {
    expect draft.save(none, edit plan) fails Mistake { .. }
  }

  expect plan == Plan()
}

test "a booking that's refused leaves no new story in the plan" {
  var plan = Plan()
  storm = write(edit plan, "Storm")
  pin(edit plan, storm, 0)
  before = copy plan
  new_story = StoryDraft { headline: "Minister resigns", is_reserved: true }
  draft = BookingDraft { new_story, position: 0, from: "22:00", until: "23:00", is_pinned: true }
  expect draft.save(edit plan) fails Refusal.pin_in_the_way(_)
  expect BookingDraft { ..draft, until: "noon" }.save(edit plan) fails Mistake { .. }
  expect plan == before
}
