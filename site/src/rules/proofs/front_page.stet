// Shows that `lay_out`'s rounds come to an end, since each bars one more placing.
part of front_page

// Counts the placings in the top `positions` that aren't barred.
spec fn count_unbarred(positions: Int, page: FrontPage, plan: Plan) -> Int {
  claim 0 <= result <= max(positions, 0) * plan.stories.size

  if not (0 < positions <= position_count) { return 0 }
  count_unbarred(positions - 1, page, plan)
    + plan.stories.keys().count(story => not is_barred(positions - 1, story, page))
}

proof fn a_bar_leaves_fewer(
  positions: Int,
  placing: Placing,
  before: FrontPage,
  after: FrontPage,
  plan: Plan,
) {
  require 0 <= positions <= position_count and after.barred == before.barred + [placing]
  require plan.stories.has(placing.story) and not before.barred.has(placing)

  spec newly_barred = if placing.position < positions { 1 } else { 0 }
  claim count_unbarred(positions, after, plan) + newly_barred
    <= count_unbarred(positions, before, plan)

  if positions > 0 {
    a_bar_leaves_fewer(positions - 1, placing, before, after, plan)
  }
}
