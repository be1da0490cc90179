import ./editions { change_times, editions_of }
import ./helpers { book, crash_night, pin, span, write }
import ./models { modeled_steps, modeled_turns }
import ./old_saves { without_moving_up }
import ./recipes { Recipe }
import ./unseen { Neglect }

fn report(plan: Plan, limits: Limits = Limits {}) -> Report {
  report_on(plan, editions_of(plan), limits)
}

fn finding(from: Str, to: Str, value: Warning) -> Finding {
  Stretch { span: span(from, to), value }
}

test "an empty plan has only its holes to report" {
  expect report(Plan())
    == Report { stale: [], crowded: [], unseen: [], flaws: [finding("20:00", "08:00", :holes(6))] }
}

test "a lead or a page is stale once it reaches its limit, and not a minute sooner" {
  var plan = Plan()
  (first, second) = (write(edit plan, "First"), write(edit plan, "Second"))
  book(edit plan, first, 0, "20:00", "00:00")
  book(edit plan, second, 1, "21:59", "00:00")
  expect report(plan).stale
    == [finding("20:00", "00:00", :stale_lead(first)), finding("21:59", "00:00", :stale_page)]
  expect report(plan, limits: Limits { lead_minutes: 241, page_minutes: 121 }).stale
    == [finding("21:59", "00:00", :stale_page)]
}

test "a topic is crowded only while enough of its stories are on the page" {
  var plan = Plan()
  for position, from in ["20:00", "21:00", "22:00", "23:00"] {
    story = write(edit plan, "Match", expiry: "02:00", topic: :sport)
    book(edit plan, story, position, from)
  }

  expect report(plan).crowded == [
    finding("22:00", "23:00", :crowded(:sport, 3)),
    finding("23:00", "02:00", :crowded(:sport, 4)),
  ]
}

test "unsuitable neighbors that are pinned together are reported" {
  var plan = Plan()
  (crash, deals) = (write(edit plan, "Crash"), write(edit plan, "Deals"))
  plan.set_unsuitable_neighbors(deals, [crash])
  pin(edit plan, crash, 4, "20:00", "23:00")
  pin(edit plan, deals, 5, "22:00", "01:00")
  expect report(plan).flaws.filter(flaw => flaw.value is not :holes(_))
    == [finding("22:00", "23:00", :pinned_together(crash, deals))]
}

test "pins with only holes between them are reported until a story parts them, even if one moves" {
  var night = crash_night()
  pin(edit night.plan, night.crash, 0, "20:00", "23:00")
  pin(edit night.plan, night.crash, 1, "23:00", "04:00")
  pin(edit night.plan, night.crash, 3, "04:00")
  pin(edit night.plan, night.flights, 4)
  pin(edit night.plan, night.budget, 2, "01:00", "02:00")
  expect report(night.plan).flaws.filter(flaw => flaw.value is not :holes(_)) == [
    finding("20:00", "01:00", :pinned_across_holes(night.crash, night.flights)),
    finding("02:00", "04:00", :pinned_across_holes(night.crash, night.flights)),
    finding("04:00", "08:00", :pinned_together(night.crash, night.flights)),
  ]
}

test "a lead that's kept out is reported for just its own hours, though the page never changes" {
  var night = crash_night()
  pin(edit night.plan, night.flights, 5)
  night.plan.set_unsuitable_neighbors(night.budget, [night.flights, night.crash])
  book(edit night.plan, night.crash, 0, "21:00", "23:00")
  book(edit night.plan, night.crash, 0, "23:00", "04:00")
  book(edit night.plan, night.budget, 0, "01:00", "02:00")
  expect change_times(editions_of(night.plan)).is_empty()
  expect report(night.plan).flaws.filter(flaw => flaw.value is not :holes(_)) == [
    finding("21:00", "01:00", :ousted_lead(night.crash)),
    finding("01:00", "02:00", :ousted_lead(night.budget)),
    finding("02:00", "04:00", :ousted_lead(night.crash)),
  ]
}

test "a filler, or a story that a pin would keep from the lead anyway, isn't said to be kept out" {
  var night = crash_night()
  pin(edit night.plan, night.flights, 1)
  night.plan.set_reserved(night.crash, true)
  book(edit night.plan, night.crash, 0, "23:00")
  pin(edit night.plan, night.budget, 0, "23:00", "02:00")
  pin(edit night.plan, night.crash, 4, "02:00")
  expect report(night.plan).flaws.all(flaw => flaw.value is not :ousted_lead(_))
}

test "a story that's passed over for moving up is said to be kept out of the lead, and unseen" {
  var night = crash_night()
  pin(edit night.plan, night.flights, 1)
  pin(edit night.plan, night.keeper, 5)
  book(edit night.plan, night.budget, 5, "22:00", "01:00")
  book(edit night.plan, night.crash, 5, "23:00", "02:00")
  expect report(night.plan).flaws.filter(flaw => flaw.value is not :holes(_))
    == [finding("23:00", "02:00", :ousted_lead(night.crash))]
  expect report(night.plan).unseen == [Unseen { story: night.crash, why: :kept_apart }]

  // The report on a night that was closed before moving up is as it was.
  before = report(without_moving_up(night.plan))
  expect before.flaws.all(flaw => flaw.value is :holes(_))
  expect before.unseen == [night.crash, night.budget].map(story => Unseen { story, why: :no_room })
}

type Headline = Int where 0 <= it < 4

test "each set of twins is reported once, under the one written first" (
  written: List<(Headline, Bool)>,
) {
  var plan = Plan()
  ids = written.map(((number, is_loud)) => {
    write(edit plan, if is_loud { " STORY  {number}" } else { "Story {number}" })
  })

  var expected = List<Finding>()
  for place, (number, _) in written {
    count = written.count(it => it.0 == number)
    if count > 1 and written[..place].all(it => it.0 != number) {
      expected.push(finding("20:00", "08:00", :same_headline(Twins { first: ids[place], count })))
    }
  }

  expect report(plan).flaws.filter(flaw => flaw.value is not :holes(_)) == expected
}

test "each story that's never seen is given its reason" {
  var plan = Plan()
  (fifth, sixth) = (write(edit plan, "Fifth"), write(edit plan, "Sixth", expiry: "02:00"))
  pin(edit plan, fifth, 4)
  pin(edit plan, sixth, 5)
  lead = write(edit plan, "Lead")
  book(edit plan, lead, 0)
  (idle, early) = (write(edit plan, "Idle"), write(edit plan, "Early", embargo: "03:00"))
  (squeezed, shunned) = (write(edit plan, "Squeezed"), write(edit plan, "Shunned"))
  book(edit plan, early, 0, "20:00", "03:00")
  book(edit plan, squeezed, 4, "20:00", "02:00")
  book(edit plan, shunned, 5)
  plan.set_unsuitable_neighbors(shunned, [fifth])
  spares = List.filled_by(4, _ => write(edit plan, "Spare", expiry: "02:00"))
  for spare in spares { plan.set_reserved(spare, true) }

  expect report(plan).unseen == [
    Unseen { story: idle, why: :not_scheduled },
    Unseen { story: early, why: :outside_its_hours },
    Unseen { story: squeezed, why: :no_room },
    Unseen { story: shunned, why: :kept_apart },
    Unseen { story: spares[3], why: :no_hole },
  ]
}

test "a reserve whose only hole is under an unsuitable neighbor is said to be kept apart" {
  var plan = Plan()
  booked = List.filled_by(5, _ => write(edit plan, "Booked"))
  for position, story in booked { book(edit plan, story, position) }
  deals = write(edit plan, "Deals")
  plan.set_reserved(deals, true)
  plan.set_unsuitable_neighbors(deals, [booked[4]])
  expect report(plan).unseen == [Unseen { story: deals, why: :kept_apart }]

  // It's still so if a later reserve takes the hole, but not if an earlier one does.
  spare = write(edit plan, "Spare")
  plan.set_reserved(spare, true)
  expect report(plan).unseen == [Unseen { story: deals, why: :kept_apart }]
  plan.move_in_reserve(spare, deals)
  expect report(plan).unseen == [Unseen { story: deals, why: :no_hole }]
}

test "a booking or a reserve that's banned from every hole is said to be kept apart" {
  var night = crash_night()
  book(edit night.plan, night.crash, 0)
  if each("booked", "in reserve") == "booked" {
    book(edit night.plan, night.flights, each(1, 5))
  } else {
    night.plan.set_reserved(night.flights, true)
  }

  expect report(night.plan).unseen[0] == Unseen { story: night.flights, why: :kept_apart }
}

test "a story stays off for a neighbor that's then banned from the page itself" {
  var night = crash_night()
  night.plan.set_unsuitable_neighbors(night.budget, [night.crash])
  book(edit night.plan, night.crash, 0)
  book(edit night.plan, night.budget, 1)
  pin(edit night.plan, night.flights, 5)
  expect report(without_moving_up(night.plan)).unseen[..2]
    == [night.crash, night.budget].map(story => Unseen { story, why: :kept_apart })
}

test "a story that's pushed off by another's ban isn't said to have a neighbor" {
  var night = crash_night()
  for (story, position) in [
    (night.crash, 0),
    (night.flights, 1),
    (night.budget, 4),
    (night.keeper, 5),
  ] {
    book(edit night.plan, story, position)
  }

  expect lay_out(night.plan, 0).lineup()[4..] == [some(night.budget), some(night.flights)]
  expect report(night.plan).unseen == [Unseen { story: night.keeper, why: :no_room }]
}

// Finds the reason by experiment: would the story be seen if it had no unsuitable neighbors, and
// only the other stories' bans stood?
fn modeled_neglect(story: StoryId, plan: Plan) -> Neglect {
  var unmarked = copy plan
  unmarked.set_unsuitable_neighbors(story, [])
  (embargo, expiry) = (plan.story(story).embargo else 0, plan.story(story).expiry)
  if embargo > 719 { return :embargoed }
  bookings = plan.bookings.values().filter(booking => booking.story == story)
  is_ever_due = bookings.any(it => it.span.from < expiry and embargo < it.span.to)
  for edition in editions_of(plan) {
    bans =
      edition.page.banned.filter(it => it.story != story).map(it => (it.story, Int(it.position)))
    lead = edition.page.slots[0]?.booking
    is_led_as_booked = lead is not none and edition.page.slots[0]?.was_given_the_lead == false
    for minute in edition.span.from..edition.span.to {
      // Unless the page as it's booked has a lead, that goes to whichever of the two is higher.
      turns = if is_led_as_booked { [] } else { modeled_turns(plan, minute) }
      given = turns.first_where(it => it.story == story or it == lead)?.story
      if modeled_steps(unmarked, minute, bans, given).0.has(story) { return :kept_apart }
    }
  }

  if is_ever_due { return :no_room }
  if not bookings.is_empty() { return :outside_its_hours }
  if plan.reserve.has(story) { :no_hole } else { :not_scheduled }
}

test "the stories that are never seen, and their reasons, match a plain model" (recipe: Recipe) {
  plan = recipe.plan()
  pages = List.filled_by(720, minute => lay_out(plan, minute).lineup())
  unseen = plan.stories.keys().filter(story => not pages.any(page => page.has(story)))
  expect report(plan).unseen
    == unseen.map(story => Unseen { story, why: modeled_neglect(story, plan) })
}

test "a neighbor is never blamed in a plan with no marks" (recipe: Recipe) {
  expect report(Recipe { ..recipe, marks: [] }.plan()).unseen.all(it => it.why != :kept_apart)
}

test "crowds and holes are reported for just the minutes that have them" (recipe: Recipe) {
  plan = recipe.plan()
  found = report(plan)
  for minute in 0..720 by 7 {
    topics =
      lay_out(plan, minute).slots.filter_map(slot => slot.map(it => plan.story(it.story).topic))
    warnings = (found.crowded + found.flaws).filter(it => it.span.has(minute)).map(it => it.value)
    expect warnings.has(:holes(6 - topics.size)) == (topics.size < 6)
    for topic in Topic.all {
      count = topics.count(other => other == topic)
      expect warnings.count(it => it is :crowded(named, _) and named == topic)
        == if count >= 3 { 1 } else { 0 }
    }
  }
}

// All that's wrong with one minute's page, however briefly.
fn modeled_warnings(lineup: [StoryId?], plan: Plan, limits: Limits) -> List<Warning> {
  var warnings = List<Warning>()
  if lineup[0] is some(lead) { warnings.push(:stale_lead(lead)) }
  topics = lineup.filter_map(story => story.map(id => plan.story(id).topic))
  if topics.size > 0 { warnings.push(:stale_page) }
  if topics.size < 6 { warnings.push(:holes(6 - topics.size)) }
  for topic in Topic.all {
    count = topics.count(other => other == topic)
    if count >= limits.topic_stories { warnings.push(:crowded(topic, count)) }
  }

  for position in 0..5 {
    if lineup[position] is some(upper)
        and lineup[position + 1] is some(lower)
        and plan.unsuitable_neighbors(upper).has(lower) {
      warnings.push(:pinned_together(upper, lower))
    }

    if lineup[position] is some(upper)
        and lineup[position + 1] is none
        and lineup[position + 1..].filter_map(story => story).first() is some(lower)
        and plan.unsuitable_neighbors(upper).has(lower) {
      warnings.push(:pinned_across_holes(upper, lower))
    }
  }

  warnings
}

// Follows each warning from the minute that it starts, to see how long it lasts.
fn modeled_findings(plan: Plan, limits: Limits) -> List<Finding> {
  lineups = List.filled_by(720, minute => lay_out(plan, minute).slots.map(slot => slot?.story))
  var warnings = lineups.map(lineup => modeled_warnings(lineup, plan, limits))
  var unmarked = copy plan
  for story in plan.stories.keys() { unmarked.set_unsuitable_neighbors(story, []) }
  for minute in 0..720 {
    lead = lay_out(unmarked, minute).slots[0]?.booking else continue
    if lineups[minute][0] != lead.story { warnings[minute].push(:ousted_lead(lead.story)) }
  }

  var found = List<Finding>()
  for from in 0..720 {
    for warning in warnings[from] {
      if from > 0 and carries_on(warning, from, warnings, lineups) { continue }
      var to = from + 1
      while to < 720 and carries_on(warning, to, warnings, lineups) { to += 1 }
      shortest = match warning {
        :stale_lead(_) => limits.lead_minutes
        :stale_page => limits.page_minutes
        else => 1
      }

      if to - from >= shortest {
        found.push(Stretch { span: Span { from, to }, value: warning })
      }
    }
  }

  found
}

fn carries_on(
  warning: Warning,
  minute: Int,
  warnings: [List<Warning>],
  lineups: [List<StoryId?>],
) -> Bool {
  if warning is :stale_page { return lineups[minute - 1] == lineups[minute] }
  warnings[minute - 1].has(warning) and warnings[minute].has(warning)
}

type Multiple = Int where 1 <= it <= 8
type Crowd = Int where 2 <= it <= 5

test "the findings match a plain model, each just once and in order of time" (
  recipe: Recipe,
  hours: Multiple,
  half_hours: Multiple,
  crowd: Crowd,
) {
  plan = recipe.plan()
  limits = Limits { lead_minutes: hours * 60, page_minutes: half_hours * 30, topic_stories: crowd }
  (found, expected) = (report(plan, limits: limits), modeled_findings(plan, limits))
  for (section, wanted) in [
    (found.stale, expected.filter(it => it.value is :stale_lead(_) | :stale_page)),
    (found.crowded, expected.filter(it => it.value is :crowded(_, _))),
    (
      found.flaws,
      expected.filter(it => it.value is not :stale_lead(_) | :stale_page | :crowded(_, _)),
    ),
  ] {
    expect section.size == wanted.size and wanted.all(it => section.has(it))
    expect section.map(it => it.span.from) == wanted.map(it => it.span.from)
  }
}
