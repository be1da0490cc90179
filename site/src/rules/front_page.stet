// Works out the front page at one minute. Pins are placed first, then the other bookings, and then
// the reserve list fills what's left. If that leaves only holes between unsuitable neighbors, one
// of them is banned from its position, and the page is made again. If no booked story then has the
// lead, the highest one that can moves up into it.
import ./booking { Booking, Position, position_count }
import ./clock { Minute }
import ./one_page { giving_way_is_final }
import ./plan { Plan }
import ./promises {
  bans_only_what_it_must, cannot_move_up, follows_the_steps, given_the_lead, goes_before,
  has_a_pinned_neighbor, has_had_its_turn, has_no_clash_above, has_to_give_way, holds_a_booking,
  holds_a_pin, is_a_clash, is_banned, is_due, is_filled_in_order, is_first_in_line, is_in_date,
  is_kept_from_its_own_lead, is_marked_against, is_passed_over, is_settled, keeps_every_promise,
  keeps_the_rules, lacks_a_booked_lead, may_move_up, moves_up_the_highest, names_the_ousted_lead,
  only_adds, outranks_the_lead, parts_neighbors_with_a_story, shows, shows_only_what_was_asked_for,
  wants_the_lead, was_given_the_lead,
}
import ./story { StoryId }

part proofs/front_page

pub data Slot {
  story: StoryId,
  // What brought the story to the page, which is none for a filler.
  booking: Booking?,
  // No booked story took the lead, and this one had its turn. Its Standing is `moved_up` only if it
  // was booked lower.
  was_given_the_lead: Bool = false,
}

pub data Placing { story: StoryId, position: Position }

pub data FrontPage {
  slots: [Slot?; position_count],
  // A ban keeps one story out of one position, for just this minute. The earliest is first.
  banned: List<Placing> = [],
  // The booked story that would lead if nothing were marked unsuitable, unless it does lead.
  ousted_lead: StoryId? = none,
}

pub fn FrontPage.blank() -> FrontPage { FrontPage { slots: [none; position_count] } }

pub fn lay_out(plan: Plan, minute: Minute) -> FrontPage {
  claim never panics
  claim terminates
  claim keeps_every_promise(result, plan, minute)
  claim names_the_ousted_lead(result, plan, minute)
  claim result == settle(plan, last_cue(plan, minute))

  cue = last_cue(plan, minute)
  page = settle(plan, cue)
  proof promises_carry_over(page, cue, minute, plan)
  page
}

// The latest minute, up to this one, at which a story's hours or a booking's began or ended. The
// page can't have changed since then.
pub fn last_cue(plan: Plan, minute: Minute) -> Minute {
  claim are_alike(result, minute, plan)

  var cue: Minute = 0
  for _, story in plan.stories {
    cue = max(cue, last_edge(story.start(), story.expiry, minute))
  }

  for _, booking in plan.bookings {
    invariant cue <= minute
      and every _, story in plan.stories { last_edge(story.start(), story.expiry, minute) <= cue }
    invariant every id, done in plan.bookings {
      _rest.has(id) or last_edge(done.span.from, done.span.to, minute) <= cue
    }

    cue = max(cue, last_edge(booking.span.from, booking.span.to, minute))
  }

  cue
}

fn last_edge(from: Int, to: Int, minute: Minute) -> Minute {
  if 0 < to <= minute { to } else if 0 < from <= minute { from } else { 0 }
}

// The page as it's booked comes first, so a story that leads by its own booking always keeps the
// lead.
fn settle(plan: Plan, minute: Minute) -> FrontPage {
  claim never panics
  claim terminates
  claim keeps_every_promise(result, plan, minute) and names_the_ousted_lead(result, plan, minute)

  (pins, waiting) = (pinned_page(plan, minute), queue(plan, minute))
  var page = part_neighbors(pins, waiting, plan, minute)
  if page.slots[0]?.booking is none {
    proof lead_bookings_are_passed_over(page, plan, minute)
    proof whatever_wants_the_lead_is_waiting(pins, waiting, plan, minute)
    page = move_up(pins, waiting, plan, minute) else page
    prove moves_up_the_highest(page, plan, minute)
  }

  lead = first_in_line(pins, waiting, plan, minute)
  page.ousted_lead = if lead == page.story_at(0) { none } else { lead }
  page
}

// The page that's led by the highest story that can move up. Each try starts with no bans.
fn move_up(pins: FrontPage, waiting: [Booking], plan: Plan, minute: Minute) -> FrontPage? {
  proved require keeps_the_rules(pins, plan, minute) and has_only_pins(pins)
  proved require is_the_queue(waiting, plan, minute)
  proved require pins.slots[0] is none
  claim if result is some(page) {
    is_settled(page, plan, minute) and was_given_the_lead(page, 0)
  }

  claim every booking in waiting {
    (result is some(page) and not outranks_the_lead(booking, page, plan))
      or is_out_of_the_running(booking, pins, plan, minute)
  }

  for done, booking in waiting {
    invariant every earlier in waiting[..done] {
      is_out_of_the_running(earlier, pins, plan, minute)
    }

    if not plan.rules().lets_move_up(booking.position) or pins.has(booking.story) { continue }
    if is_shut_out(booking.story, pins, waiting, plan, minute) { continue }
    var fixed = copy pins
    fixed.slots[0] = Slot { story: booking.story, booking, was_given_the_lead: true }
    page = part_neighbors(fixed, waiting, plan, minute)
    if page.placing_to_ban(plan) is none { return page }
    proof giving_way_is_final(booking.story, page, plan, minute)
  }

  none
}

spec fn is_out_of_the_running(
  booking: Booking,
  pins: FrontPage,
  plan: Plan,
  minute: Minute,
) -> Bool {
  not may_move_up(booking, plan) or pins.has(booking.story) or is_passed_over(booking, plan, minute)
}

// The top pin is the story's unsuitable neighbor, and no story at all could part them. A try would
// find that out too, but only after banning each of the others.
fn is_shut_out(
  story: StoryId,
  pins: FrontPage,
  waiting: [Booking],
  plan: Plan,
  minute: Minute,
) -> Bool {
  proved require keeps_the_rules(pins, plan, minute) and has_only_pins(pins)
  proved require is_the_queue(waiting, plan, minute) and pins.slots[0] is none
  claim if result {
    has_a_pinned_neighbor(story, plan, minute) and cannot_move_up(story, plan, minute)
  }

  claim result or not is_marked_against(pins, 1, story, plan)

  top = pins.slots.find_where(slot => slot is not none) else return false
  above: Position = top - 1
  if not pins.has_unsuitable_neighbor(story, above, plan) { return false }
  has_a_booking_to_fit =
    waiting.any(it => it.position <= above and pins.accepts(it.story, above, plan, minute))
  has_a_reserve_to_fit = plan.reserve.any(id => pins.accepts(id, above, plan, minute))
  if above > 0 and (has_a_booking_to_fit or has_a_reserve_to_fit) { return false }
  proof nothing_parts_them(story, above, pins, waiting, plan, minute)
  true
}

// Makes the page around `fixed` again with one more ban, until no unsuitable neighbors are left to
// part, or the story that was given the lead would be the next to give way.
fn part_neighbors(fixed: FrontPage, waiting: [Booking], plan: Plan, minute: Minute) -> FrontPage {
  proved require keeps_the_rules(fixed, plan, minute) and has_only_what_is_fixed(fixed)
  proved require is_the_queue(waiting, plan, minute)
  claim follows_the_steps(result, plan, minute) and is_built_on(fixed, result)
  claim bans_only_what_it_must(result.banned, given_the_lead(result), plan, minute)
  claim parts_neighbors_with_a_story(result, plan)
    or (given_the_lead(result) is some(story)
      and has_to_give_way(Placing { story, position: 0 }, result, plan))

  var page = arrange(fixed, waiting, [], plan, minute)
  while page.placing_to_ban(plan) is some(placing) and fixed.slots[placing.position] is none {
    invariant follows_the_steps(page, plan, minute) and is_built_on(fixed, page)
    invariant bans_only_what_it_must(page.banned, given_the_lead(fixed), plan, minute)
    invariant given_the_lead(fixed) is none or not page.banned.any(it => it.position == 0)
    invariant page.banned.size + count_unbanned(position_count, page, plan)
      <= position_count * plan.stories.size
    decreases count_unbanned(position_count, page, plan)

    spec before = page
    page = arrange(fixed, waiting, page.banned + [placing], plan, minute)
    proof a_ban_leaves_fewer(position_count, placing, before, page, plan)
  }

  page
}

fn arrange(
  fixed: FrontPage,
  waiting: [Booking],
  take banned: List<Placing>,
  plan: Plan,
  minute: Minute,
) -> FrontPage {
  proved require keeps_the_rules(fixed, plan, minute) and has_only_what_is_fixed(fixed)
  proved require is_the_queue(waiting, plan, minute)
  proved require given_the_lead(fixed) is none or not banned.any(it => it.position == 0)
  claim follows_the_steps(result, plan, minute) and result.banned == old banned
  claim is_built_on(fixed, result)

  var page = FrontPage { slots: fixed.slots, banned }
  page.place_all(waiting, plan, minute)
  page.fill_holes(plan, minute)
  page
}

// The story that would lead by an unpinned booking if nothing were marked unsuitable.
fn first_in_line(pins: FrontPage, waiting: [Booking], plan: Plan, minute: Minute) -> StoryId? {
  proved require keeps_the_rules(pins, plan, minute) and has_only_pins(pins)
  proved require is_the_queue(waiting, plan, minute)
  claim every story: StoryId { (result == story) == is_first_in_line(story, plan, minute) }

  if pins.slots[0] is not none { return none }
  waiting.first_where(booking => {
    (booking.position == 0 or plan.rules().lets_move_up(booking.position))
      and not pins.has(booking.story)
  })?.story
}

// Of the topmost unsuitable neighbors that have no story between them and aren't both pinned, the
// one that was placed later.
fn FrontPage.placing_to_ban(self, plan: Plan) -> Placing? {
  claim if result is some(placing) {
    has_to_give_way(placing, self, plan)
  } else {
    parts_neighbors_with_a_story(self, plan)
  }

  for position in 0..position_count {
    invariant has_no_clash_above(position, self, plan)

    above = @position_above(position) else continue
    (upper, lower) = (@slots[above] else continue, @slots[position] else continue)
    if (upper.is_pinned() and lower.is_pinned())
        or not plan.are_unsuitable(upper.story, lower.story) {
      continue
    }

    if is_upper_later(upper, lower, plan) { return Placing { story: upper.story, position: above } }

    return Placing { story: lower.story, position }
  }

  none
}

// A story that's given the lead is placed straight after the pins.
fn is_upper_later(upper: Slot, lower: Slot, plan: Plan) -> Bool {
  below = lower.booking else return false
  above = upper.booking else return true
  if above.is_pinned or below.is_pinned { return not above.is_pinned }
  not upper.was_given_the_lead and precedence(above, plan) > precedence(below, plan)
}

fn Slot.is_pinned(self) -> Bool { @booking?.is_pinned == true }

fn pinned_page(plan: Plan, minute: Minute) -> FrontPage {
  claim keeps_the_rules(result, plan, minute) and has_only_pins(result)

  var page = FrontPage.blank()
  for _, booking in plan.bookings {
    invariant shows_only_what_was_asked_for(page, plan, minute)
    invariant has_only_pins(page)
    invariant every id, pin in plan.bookings {
      if not _rest.has(id) and pin.is_pinned and is_due(pin, plan, minute) {
        shows(page, pin.position, pin.story)
      }
    }

    if booking.is_pinned and is_running(booking, plan, minute) {
      page.slots[booking.position] = Slot { story: booking.story, booking }
    }
  }

  page
}

spec fn has_only_pins(page: FrontPage) -> Bool {
  page.banned.is_empty()
    and every position: Position { page.slots[position] is none or holds_a_pin(page, position) }
}

spec fn has_only_what_is_fixed(page: FrontPage) -> Bool {
  every position: Position {
    page.slots[position] is none
      or holds_a_pin(page, position)
      or was_given_the_lead(page, position)
  }
}

// What was fixed is where it was, and nothing else was given the lead.
spec fn is_built_on(fixed: FrontPage, page: FrontPage) -> Bool {
  given_the_lead(page) == given_the_lead(fixed) and every position: Position {
    fixed.slots[position] is none or page.slots[position] == fixed.slots[position]
  }
}

spec fn has_no_fillers(page: FrontPage, from: Int) -> Bool {
  every position: Position {
    position < from or page.slots[position] is none or holds_a_booking(page, position)
  }
}

// The page has only what's fixed, and bookings that have had their turn and needn't wait for
// `next`.
spec fn is_ready_for(next: Booking, page: FrontPage, plan: Plan) -> Bool {
  every position: Position {
    if page.slots[position] is some(slot) {
      slot.booking is some(holder)
        and (was_given_the_lead(page, position) or not goes_before(next, holder, plan))
        and (holder.is_pinned or has_had_its_turn(holder, page, plan))
    }
  }
}

spec fn is_in_order(bookings: [Booking], plan: Plan) -> Bool {
  every later in 0..bookings.size {
    every earlier in 0..later { not goes_before(bookings[later], bookings[earlier], plan) }
  }
}

// The bookings that want a place at this minute and aren't pinned, in the order that they get one.
fn queue(plan: Plan, minute: Minute) -> List<Booking> {
  claim is_the_queue(result, plan, minute)

  plan.bookings.values()
    .filter(booking => not booking.is_pinned and is_running(booking, plan, minute))
    .sorted_by(booking => precedence(booking, plan))
}

spec fn is_the_queue(bookings: [Booking], plan: Plan, minute: Minute) -> Bool {
  is_in_order(bookings, plan)
    and (every booking in bookings { is_waiting(booking, plan, minute) })
    and every _, booking in plan.bookings {
      if not booking.is_pinned and is_due(booking, plan, minute) { bookings.has(booking) }
    }
}

spec fn is_waiting(booking: Booking, plan: Plan, minute: Minute) -> Bool {
  plan.bookings.values().has(booking) and not booking.is_pinned and is_due(booking, plan, minute)
}

// The lowest goes first: the booking for the higher position, then the one that became due
// last, so that a new lead displaces the old one, and then the story that was written last.
pub fn precedence(booking: Booking, plan: Plan) -> (Int, Int, Int) {
  arrival = max(booking.span.from, plan.story(booking.story).start())
  (booking.position, -arrival, -Int(booking.story))
}

fn is_running(booking: Booking, plan: Plan, minute: Minute) -> Bool {
  booking.span.has(minute) and may_show(booking.story, plan, minute)
}

fn may_show(id: StoryId, plan: Plan, minute: Minute) -> Bool {
  plan.stories.get(id) is some(story) and story.start() <= minute < story.expiry
}

fn FrontPage.place_all(edit self, bookings: [Booking], plan: Plan, minute: Minute) {
  proved require keeps_the_rules(self, plan, minute) and has_only_what_is_fixed(self)
  proved require is_in_order(bookings, plan)
  proved require every booking in bookings { is_waiting(booking, plan, minute) }
  claim keeps_the_rules(self, plan, minute) and has_no_fillers(self, 0)
  claim @banned == old @banned and is_built_on(old self, self)
  claim every booking in bookings { has_had_its_turn(booking, self, plan) }

  for done, booking in bookings {
    invariant every earlier in bookings[..done] { has_had_its_turn(earlier, self, plan) }
    invariant done == bookings.size or is_ready_for(bookings[done], self, plan)

    @place(booking, plan, minute)
  }
}

// Gives a booking its own position, or else the first one below that will take it.
fn FrontPage.place(edit self, booking: Booking, plan: Plan, minute: Minute) {
  proved require keeps_the_rules(self, plan, minute) and is_ready_for(booking, self, plan)
  proved require is_waiting(booking, plan, minute)
  claim keeps_the_rules(self, plan, minute) and only_adds(old self, self)
  claim has_had_its_turn(booking, self, plan) and is_ready_for(booking, self, plan)
  claim given_the_lead(self) == given_the_lead(old self)

  for position in booking.position..position_count {
    if @accepts(booking.story, position, plan, minute) {
      @slots[position] = Slot { story: booking.story, booking }
      return
    }
  }
}

fn FrontPage.fill_holes(edit self, plan: Plan, minute: Minute) {
  proved require keeps_the_rules(self, plan, minute) and has_no_fillers(self, 0)
  claim keeps_the_rules(self, plan, minute) and only_adds(old self, self)
  claim every position: Position { is_filled_in_order(self, position, plan, minute) }
  claim given_the_lead(self) == given_the_lead(old self)

  for position in 0..position_count {
    invariant keeps_the_rules(self, plan, minute) and only_adds(old self, self)
    invariant has_no_fillers(self, position) and given_the_lead(self) == given_the_lead(old self)
    invariant every above in 0..position { is_filled_in_order(self, above, plan, minute) }

    story = plan.reserve.first_where(id => @accepts(id, position, plan, minute)) else continue
    @slots[position] = Slot { story, booking: none }
  }
}

// Every story that's placed automatically has to pass this.
fn FrontPage.accepts(self, story: StoryId, position: Position, plan: Plan, minute: Minute) -> Bool {
  @slots[position] is none
    and may_show(story, plan, minute)
    and not @has(story)
    and not @banned.has(Placing { story, position })
    and not @has_unsuitable_neighbor(story, position, plan)
}

fn FrontPage.has_unsuitable_neighbor(self, story: StoryId, position: Position, plan: Plan) -> Bool {
  (@story_at(position - 1) is some(above) and plan.are_unsuitable(above, story))
    or (@story_at(position + 1) is some(below) and plan.are_unsuitable(story, below))
}

// This is none for a hole, and past either end of the page.
pub fn FrontPage.story_at(self, position: Int) -> StoryId? {
  @slots[try Position.of(position)]?.story
}

// Where the nearest story above a position is, past any holes.
pub fn FrontPage.position_above(self, position: Position) -> Position? {
  claim every above: Position {
    (result == above)
      == (above < position
        and @slots[above] is not none
        and every between in above + 1..position { @slots[between] is none })
  }

  for above in reverse 0..position {
    if @slots[above] is not none { return above }
  }

  none
}

pub fn FrontPage.has(self, story: StoryId) -> Bool {
  claim result == any position: Position { shows(self, position, story) }

  @slots.any(slot => slot?.story == story)
}

pub fn FrontPage.position_of(self, story: StoryId) -> Position? {
  claim if result is some(position) { shows(self, position, story) } else { not @has(story) }

  for position in 0..position_count {
    if @story_at(position) == story { return position }
  }

  none
}

// The page as a reader sees it, with nothing about why each story is there.
pub fn FrontPage.lineup(self) -> List<StoryId?> { @slots.map(slot => slot?.story) }
