import ./helpers { at, book, pin, span, write }
import ./recipes { Recipe }

test "an empty plan has one edition, and nothing happens in it" {
  editions = editions_of(Plan())
  expect editions.map(edition => edition.span) == [span("20:00", "08:00")]
  expect runs_of(editions).is_empty() and change_times(editions).is_empty()
}

test "a story's runs follow it down the page and back" {
  var plan = Plan()
  (first, news) = (write(edit plan, "First", expiry: "05:00"), write(edit plan, "New"))
  book(edit plan, first, 0)
  pin(edit plan, news, 0, "23:00", "01:00")
  editions = editions_of(plan)
  runs = runs_of(editions)
  expect runs == [
    Run { story: first, position: 0, span: span("20:00", "23:00"), standing: :as_booked },
    Run { story: news, position: 0, span: span("23:00", "01:00"), standing: :pinned },
    Run { story: first, position: 0, span: span("01:00", "05:00"), standing: :as_booked },
    Run { story: first, position: 1, span: span("23:00", "01:00"), standing: :pushed },
  ]
  expect moves_between(runs) == [(runs[0], runs[3]), (runs[3], runs[2])]
  expect minutes_seen(runs, first) == 9 * 60 and minutes_seen(runs, news) == 2 * 60
  expect change_times(editions) == [at("23:00"), at("01:00"), at("05:00")]
}

test "a story that stays put under another booking isn't a change to a reader" {
  var plan = Plan()
  story = write(edit plan, "A")
  book(edit plan, story, 0, "20:00", "23:00")
  book(edit plan, story, 0, "23:00", "08:00")
  editions = editions_of(plan)
  expect runs_of(editions).size == 1 and change_times(editions).is_empty()
}

test "the runs say just what the page shows at each minute" (recipe: Recipe) {
  plan = recipe.plan()
  runs = runs_of(editions_of(plan))
  for minute in 0..720 by 7 {
    page = lay_out(plan, minute)
    for position in 0..6 {
      here = runs.filter(run => run.position == position and run.span.has(minute))
      expect here.map(run => run.story)
        == page.slots[position..position + 1].filter_map(slot => slot?.story)
    }
  }
}
