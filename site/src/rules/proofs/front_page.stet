// The lemmas behind `lay_out`.
part of front_page

// Counts the placings in the top `positions` that aren't barred. Each round bars one more, so the
// rounds come to an end.
spec fn count_unbarred(positions: Int, page: FrontPage, plan: Plan) -> Int {
  claim 0 <= result <= max(positions, 0) * plan.stories.size

  if not (0 < positions <= position_count) { return 0 }
  count_unbarred(positions - 1, page, plan)
    + plan.stories.keys().count(story => not is_barred(positions - 1, story, page))
}

proof fn a_bar_leaves_fewer(
  positions: Int,
  placing: Placing,
  before: FrontPage,
  after: FrontPage,
  plan: Plan,
) {
  require 0 <= positions <= position_count and after.barred == before.barred + [placing]
  require plan.stories.has(placing.story) and not before.barred.has(placing)

  spec newly_barred = if placing.position < positions { 1 } else { 0 }
  claim count_unbarred(positions, after, plan) + newly_barred
    <= count_unbarred(positions, before, plan)

  if positions > 0 {
    a_bar_leaves_fewer(positions - 1, placing, before, after, plan)
  }
}

// The same stories are in date at both minutes, and the same bookings are due.
spec fn are_alike(one: Minute, other: Minute, plan: Plan) -> Bool {
  (every story: StoryId {
    is_in_date(story, plan, one) == is_in_date(story, plan, other)
  })
    and every _, booking in plan.bookings {
      is_due(booking, plan, one) == is_due(booking, plan, other)
    }
}

proof fn promises_carry_over(page: FrontPage, from: Minute, to: Minute, plan: Plan) {
  require are_alike(from, to, plan)
  require keeps_every_promise(page, plan, from) and names_the_ousted_lead(page, plan, from)
  claim keeps_every_promise(page, plan, to) and names_the_ousted_lead(page, plan, to)

  prove every any_page: FrontPage {
    if follows_the_steps(any_page, plan, from) { follows_the_steps(any_page, plan, to) }
  }

  prove every round, placing in page.barred {
    is_called_for(placing, page.barred[..round], plan, to)
  }
}
