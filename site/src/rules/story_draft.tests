import ./booking_draft { BookingDraft }
import ./front_page { lay_out }
import ./helpers { at, book, day, friday, typed, write }
import ./recipes { Recipe }

test "an embargo that could be a day early is refused even on the calendar's last night" {
  var plan = Plan()
  draft = StoryDraft {
    night: day("9999-12-31"),
    headline: "Honours",
    embargo: typed("00:30", date: "9999-12-31"),
  }

  expect draft.save(none, edit plan) fails Mistake { .. }
}

test "opening any story's form and saving it leaves the plan as it was" (recipe: Recipe) {
  before = recipe.plan()
  var plan = copy before
  for id in before.stories.keys() {
    opened = draft_of(id, plan, friday)
    opened.save_over(id, opened, edit plan)
    expect plan == before
  }
}

test "a story shows for just the hours typed in its form, booked or as a filler" {
  var plan = Plan()
  id = write(edit plan, "Results")
  book(edit plan, id, 3, "20:00", "01:00")
  StoryDraft {
    night: friday,
    headline: "Results",
    embargo: typed("11:59pm"),
    expiry: typed("0201"),
    is_reserved: true,
  }.save(id, edit plan)

  for minute in 0..720 {
    expect lay_out(plan, minute).has(id) == (at("23:59") <= minute < at("02:01"))
  }
}

test "a form with no headline, or no minute in which its story could show, is refused" {
  var plan = Plan()
  for draft in [
    StoryDraft { night: friday, headline: "\u{a0} " },
    StoryDraft { night: friday, headline: "A", expiry: typed("") },
    StoryDraft { night: friday, headline: "A", expiry: typed("20:00") },
    StoryDraft { night: friday, headline: "A", embargo: typed("08:00") },
    StoryDraft { night: friday, headline: "A", embargo: typed("01:00"), expiry: typed("01:00") },
    StoryDraft { night: friday, headline: "A", embargo: typed("tbc") },
  ] {
    expect draft.save(none, edit plan) fails Mistake { .. }
  }

  expect plan == Plan()
}

// Each row has one headline, as it might be typed. No two rows have the same one.
const spellings: List<List<Text>> = [
  ["Jobs at risk", "JOBS AT RISK", "  jobs at risk ", "Jobs  at \u{a0}risk"],
  ["Jobs atrisk", "jobs ATRISK", "\tJobs atrisk", "Jobs   atrisk"],
  ["Jobs at risk?", "jobs at risk?", "Jobs at risk?\u{a0}", "JOBS  AT  RISK?"],
  ["Élysée straße", "ÉLYSÉE STRASSE", " élysée straße", "Élysée\u{3000}Straße"],
  ["Elysee strasse", "ELYSEE STRASSE", "elysee strasse ", "Elysee  strasse"],
]

type Row = Int where 0 <= it < 5
type Spelling = Int where 0 <= it < 4
type Form = new_story | book_a_story | edit_story(u8) | delete_story(u8)

test "a form is refused just if it would give a story another's headline" (
  from_a_file: [(Row, Spelling); 3],
  forms: List<(Form, Row, Spelling)>,
) {
  var plan = Plan(), rows = Map<StoryId, Row>()
  for (row, spelling) in from_a_file { rows[write(edit plan, spellings[row][spelling])] = row }
  for (form, row, spelling) in forms {
    (draft, before) = (StoryDraft { night: friday, headline: spellings[row][spelling] }, copy plan)
    saved = send(form, draft, edit plan) catch _ {
      expect plan == before and rows.values().has(row)
      if form is :edit_story(choice) { expect rows.get(chosen(choice, plan)) != row }
      continue
    }

    if saved is some(id) {
      expect rows.get(id) == row or not rows.values().has(row)
      rows[id] = row
    }

    rows.retain((id, _) => plan.stories.has(id))
  }
}

// Returns the story that was saved, if there's one. The last story is never deleted.
fn send(form: Form, draft: StoryDraft, edit plan: Plan) -> StoryId? {
  match form {
    :new_story => draft.save(none, edit plan)
    :book_a_story => {
      booking = BookingDraft { new_story: draft, position: 0, from: "21:00", until: "08:00" }
      id = booking.save(edit plan)
      plan.bookings.get(id)?.story
    }
    :edit_story(choice) => {
      id = chosen(choice, plan)
      draft.save_over(id, draft_of(id, plan, friday), edit plan)
      id
    }
    :delete_story(choice) => {
      id = chosen(choice, plan)
      if plan.stories.size > 1 { delete_story(id, draft_of(id, plan, friday), edit plan) }
      none
    }
  }
}

fn chosen(choice: u8, plan: Plan) -> StoryId {
  plan.stories.keys()[Int(choice) % plan.stories.size]
}
