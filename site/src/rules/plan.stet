// All that the editor has decided about the night. Other files can read a plan, but can change it
// only through these methods, which keep its claims true.
import json { Json }
import ./booking { Booking, BookingId }
import ./calendar { Time }
import ./rule_set { RuleSet }
import ./story { Story, StoryId }

pub type Plan {
  pub readonly stories: Map<StoryId, Story>,
  pub readonly bookings: Map<BookingId, Booking>,
  // The stories that fill holes, with the first choice first.
  pub readonly reserve: List<StoryId>,
  pub readonly unsuitable_pairs: List<(StoryId, StoryId)>,
  // The plan's RuleSet, as it's saved. A save from before a rule has no flag for it. Other files
  // ask `rules()`.
  has_moving_up: Bool = false,
  has_turns_for_leads: Bool = false,
  next_id: Int,
}
  // No pin stands in another's way, so every one of them can be honored.
  // allow(slow-guard): a night has dozens of bookings.
  claim every id, one in @bookings {
    every other_id, other in @bookings { id == other_id or not one.collides_with(other) }
  }
  // Nothing is booked or in reserve but the plan's own stories.
  claim every _, booking in @bookings { @stories.has(booking.story) }
  claim every id in @reserve { @stories.has(id) }
  // allow(slow-guard): a night has dozens of stories.
  claim every later in 0..@reserve.size {
    every earlier in 0..later { @reserve[earlier] != @reserve[later] }
  }
  // A new id never replaces an old one.
  claim @next_id > 0
  claim every id, _ in @stories { Int(id) < @next_id }
  claim every id, _ in @bookings { Int(id) < @next_id }
  // Each part of the plan is changed only by the methods named for it, which claim just what they
  // do to it. A method that's added later can't touch any part until it's named here.
  claim every method except [add_story, revise_story, remove_story] {
    identical(@stories, old @stories)
  }
  claim every method except [book, rebook, unbook, remove_story] {
    identical(@bookings, old @bookings)
  }
  claim every method except [set_reserved, move_in_reserve, remove_story] {
    @reserve == old @reserve
  }
  claim every method except [set_unsuitable_neighbors, remove_story] {
    @unsuitable_pairs == old @unsuitable_pairs
  }
  claim every method { @has_moving_up == old @has_moving_up }
  claim every method { @has_turns_for_leads == old @has_turns_for_leads }

// No other field has a default, or any JSON object at all would read as an empty plan.
pub Plan is Json { is_saved = true }

// Reads a file, which may have been edited by hand. A name that a plan doesn't have is refused,
// since it could be a misspelled embargo.
pub fn read_plan(text: Str) -> Plan? {
  json.decode_strict<Plan>(text) catch _ { return none }
}

pub proof fn a_saved_plan_reads_back(plan: Plan) {
  claim json.try_decode<Plan>(json.encode(plan)) == plan
  claim read_plan(json.encode(plan)) == plan
}

pub type Refusal = pin_in_the_way(pin: Booking) | no_such_story | no_such_booking

pub fn Plan.new() -> Plan {
  Plan {
    stories: Map(),
    bookings: Map(),
    reserve: [],
    unsuitable_pairs: [],
    next_id: 1,
  }.under_todays_rules()
}

pub fn Plan.rules(self) -> RuleSet {
  // The page's claims are worded with this function, so it has some that are worded without it.
  claim (result == :before_moving_up) == not @has_moving_up
  claim (result == :todays) == @has_todays_rules()

  match (@has_moving_up, @has_turns_for_leads) {
    (false, _) => :before_moving_up
    (true, false) => :before_turns_for_leads
    (true, true) => :todays
  }
}

pub fn Plan.under_todays_rules(take self) -> Plan {
  Plan { ..self, has_moving_up: true, has_turns_for_leads: true }
}

pub spec fn Plan.has_todays_rules(self) -> Bool { @has_moving_up and @has_turns_for_leads }

// The plan for a later night, which begins at `start`. Stories keep their ids, and so their order
// of writing.
pub fn Plan.carried_over(self, start: Time) -> Plan {
  claim result.bookings.size == 0 and result.has_todays_rules()
  claim result.stories.keys() == @stories.keys().filter(id => @outlasts(id, start))
  claim every id: StoryId { result.stories.has(id) == @outlasts(id, start) }
  claim every id, story in result.stories {
    @stories.get(id) is some(was) and story == was.counted_from(start)
  }

  claim result.reserve == @reserve.filter(id => result.stories.has(id))
  claim every one: StoryId {
    every other: StoryId {
      result.are_unsuitable(one, other)
        == (@are_unsuitable(one, other) and result.stories.has(one) and result.stories.has(other))
    }
  }

  var stories = Map<StoryId, Story>()
  for id, story in @stories {
    if story.expiry > start { stories[id] = story.counted_from(start) }
  }

  reserve = @reserve.filter(id => stories.has(id))
  unsuitable_pairs =
    @unsuitable_pairs.filter(((one, other)) => stories.has(one) and stories.has(other))
  Plan {
    stories,
    bookings: Map(),
    reserve,
    unsuitable_pairs,
    next_id: @next_id,
  }.under_todays_rules()
}

spec fn Plan.outlasts(self, id: StoryId, start: Time) -> Bool {
  @stories.get(id) is some(story) and story.expiry > start
}

// No editor could use up half of the ids, so only a file that has been tampered with fails this.
pub fn Plan.has_ids_to_spare(self) -> Bool { @next_id < Int.max_value() / 2 }

// Every story but `id` has the same headline, topic, embargo and expiry, and none has been added.
pub spec fn keeps_other_stories(id: StoryId, before: Plan, after: Plan) -> Bool {
  every other: StoryId {
    other == id or after.stories.get(other) == before.stories.get(other)
  }
}

// Every booking but `id` has the same story, position, hours and pin, and none has been added.
pub spec fn keeps_other_bookings(id: BookingId, before: Plan, after: Plan) -> Bool {
  every other: BookingId {
    other == id or after.bookings.get(other) == before.bookings.get(other)
  }
}

// No mark between two other stories has come or gone.
pub spec fn keeps_other_marks(id: StoryId, before: Plan, after: Plan) -> Bool {
  every one: StoryId {
    every other: StoryId {
      one == id
        or other == id
        or after.are_unsuitable(one, other) == before.are_unsuitable(one, other)
    }
  }
}

pub spec fn without(id: StoryId, reserve: [StoryId]) -> [StoryId] {
  reserve.filter(other => other != id)
}

pub fn Plan.story(self, id: StoryId) -> read Story {
  @stories.get(id) else panic("the plan has no such story")
}

pub fn Plan.add_story(edit self, story: Story) -> StoryId {
  claim not (old @stories).has(result) and @stories.get(result) == story
  claim keeps_other_stories(result, old self, self)

  // A tie for a position goes to the story that was written last, which is told by its id.
  claim every earlier, _ in old @stories { Int(earlier) < Int(result) }

  id = StoryId(@next_id)
  @next_id += 1
  @stories[id] = story
  id
}

pub fn Plan.revise_story(edit self, id: StoryId, story: Story) {
  claim succeeds == (old @stories).has(id)
  claim if fails { identical(self, old self) } else { @stories.get(id) == story }
  claim keeps_other_stories(id, old self, self)

  if not @stories.has(id) { fail Refusal.no_such_story }
  @stories[id] = story
}

pub fn Plan.remove_story(edit self, id: StoryId) {
  claim not @stories.has(id) and keeps_other_stories(id, old self, self)
  claim every other: BookingId {
    spec was = (old @bookings).get(other)
    @bookings.get(other) == if was?.story == id { none } else { was }
  }

  claim @reserve == without(id, old @reserve)
  claim keeps_other_marks(id, old self, self)
  claim every other: StoryId { not @are_unsuitable(id, other) }

  @set_reserved(id, false)
  @set_unsuitable_neighbors(id, [])
  @bookings.retain((_, booking) => booking.story != id)
  @stories.retain((other, _) => other != id)
}

pub fn Plan.book(edit self, booking: Booking) -> BookingId {
  spec is_clear = every _, other in old @bookings { not other.collides_with(booking) }
  claim succeeds == (is_clear and (old @stories).has(booking.story))
  claim if fails { identical(self, old self) } else { @bookings.get(result) == booking }
  claim if succeeds {
    not (old @bookings).has(result) and keeps_other_bookings(result, old self, self)
  }

  id = BookingId(@next_id)
  @check(id, booking)
  @next_id += 1
  @bookings[id] = booking
  id
}

pub fn Plan.rebook(edit self, id: BookingId, booking: Booking) {
  spec is_clear = every other_id, other in old @bookings {
    other_id == id or not other.collides_with(booking)
  }

  claim succeeds == (is_clear and (old @bookings).has(id) and (old @stories).has(booking.story))
  claim if fails { identical(self, old self) } else { @bookings.get(id) == booking }
  claim keeps_other_bookings(id, old self, self)

  if not @bookings.has(id) { fail Refusal.no_such_booking }
  @check(id, booking)
  @bookings[id] = booking
}

pub fn Plan.unbook(edit self, id: BookingId) {
  claim not @bookings.has(id) and keeps_other_bookings(id, old self, self)

  @bookings.retain((other, _) => other != id)
}

fn Plan.check(self, id: BookingId, booking: Booking) {
  if not @stories.has(booking.story) { fail Refusal.no_such_story }
  for other_id, other in @bookings {
    if other_id != id and other.collides_with(booking) { fail Refusal.pin_in_the_way(other) }
  }
}

// A story joins the reserve list at its end, and one that's already there keeps its place.
pub spec fn reserve_after(id: StoryId, is_reserved: Bool, before: [StoryId]) -> [StoryId] {
  if not is_reserved { return without(id, before) }
  if before.has(id) { before } else { before + [id] }
}

pub fn Plan.set_reserved(edit self, id: StoryId, is_reserved: Bool) {
  claim @reserve == reserve_after(id, is_reserved and @stories.has(id), old @reserve)

  if @reserve.find(id) is some(place) {
    if not is_reserved { _ = @reserve.remove(place) }
  } else if is_reserved and @stories.has(id) {
    @reserve.push(id)
  }
}

// Moves a story in the reserve list to just before another, or else to the end.
pub fn Plan.move_in_reserve(edit self, id: StoryId, before: StoryId?) {
  claim without(id, @reserve) == without(id, old @reserve)
  claim @reserve.has(id) == (old @reserve).has(id)
  claim if before == id { @reserve == old @reserve }
  claim if before != id and @reserve.find(id) is some(place) {
    @reserve.get(place + 1)
      == if before is some(next) and @reserve.has(next) { before } else { none }
  }

  if before == id { return }
  _ = @reserve.remove(@reserve.find(id) else return)
  spec others = @reserve
  prove others == without(id, old @reserve) and without(id, others) == others
  place = if before is some(next) { @reserve.find(next) } else { none }
  @reserve.insert(place else @reserve.size, id)
  prove without(id, @reserve) == without(id, others)
}

// The mark works both ways, whichever of the two stories it was made on.
pub fn Plan.are_unsuitable(self, one: StoryId, other: StoryId) -> Bool {
  @unsuitable_pairs.has((one, other)) or @unsuitable_pairs.has((other, one))
}

pub fn Plan.unsuitable_neighbors(self, id: StoryId) -> List<StoryId> {
  claim every other: StoryId {
    result.has(other) == (@stories.has(other) and @are_unsuitable(id, other))
  }

  @stories.keys().filter(other => @are_unsuitable(id, other))
}

pub fn Plan.set_unsuitable_neighbors(edit self, id: StoryId, neighbors: [StoryId]) {
  claim every other in neighbors { other == id or @are_unsuitable(id, other) }
  claim every other: StoryId {
    if @are_unsuitable(id, other) { neighbors.has(other) }
  }

  claim keeps_other_marks(id, old self, self)

  @unsuitable_pairs.retain(((one, other)) => {
    (one != id or neighbors.has(other)) and (other != id or neighbors.has(one))
  })

  for other in neighbors {
    if other != id and not @are_unsuitable(id, other) { @unsuitable_pairs.push((id, other)) }
  }
}
