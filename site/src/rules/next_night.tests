import ./calendar { Time, date_of, minute_of_day }
import ./helpers { day, friday }
import ./plan { Plan }
import ./recipes { Recipe }

test "the date offered is the following day, or tonight if that's later" {
  expect ["2027-01-02", "2027-01-08", "2027-01-09", "2027-01-11"].map(
    it => date_to_offer(friday, day(it))
  ) == ["2027-01-09", "2027-01-09", "2027-01-09", "2027-01-11"].map(it => some(day(it)))
  expect date_to_offer(day("9999-12-31"), friday) is none
}

test "the next night can't be this one, or an earlier one" {
  date = day(each("2027-01-08", "2027-01-07", "0001-01-01"))
  expect next_night(Night { date: friday, plan: Plan() }, date) fails Mistake { .. }
}

test "a story that spans the whole calendar carries to its last night" {
  var plan = Plan()
  (first, last) = (day("0000-01-01"), day("9999-12-31"))
  (embargo, expiry) = (time_at(first, 0, friday), time_at(last, 1439, friday))
  id = plan.add_story(Story { headline: "Ages", topic: :world, embargo, expiry })
  expect next_night(Night { date: friday, plan }, last).plan.story(id).hours_text(last)
    == "Sat 1 Jan 0000 00:00–23:59"
}

fn stamp(when: Time, night: Date) -> (Date, Int) {
  (date_of(when, night) else panic("not on the calendar"), minute_of_day(when))
}

test "the stories that expire after 20:00 carry over, with the same dates and times" (
  recipe: Recipe,
) {
  (plan, date) = (recipe.plan(), day(each("2027-01-09", "2027-01-10", "2027-01-11")))
  next = next_night(Night { date: friday, plan }, date).plan
  kept = plan.stories.keys().filter(id => stamp(plan.story(id).expiry, friday) > (date, 1200))
  expect next.stories.keys() == kept and next.bookings.size == 0
  expect next.reserve == plan.reserve.filter(id => kept.has(id))
  for id, story in next.stories {
    was = plan.story(id)
    expect stamp(story.expiry, date) == stamp(was.expiry, friday)
    expect story.embargo.map(it => stamp(it, date)) == was.embargo.map(it => stamp(it, friday))
    expect next.unsuitable_neighbors(id) == plan.unsuitable_neighbors(id).filter(it => kept.has(it))
  }
}

test "skipping a night gives the same as starting each in turn" (recipe: Recipe) {
  (night, sunday) = (Night { date: friday, plan: recipe.plan() }, day("2027-01-10"))
  expect next_night(night, sunday) == next_night(next_night(night, day("2027-01-09")), sunday)
}
