// The whole night, as a series of editions. A new edition begins whenever the page changes.
import ./booking { Position, position_count }
import ./clock { Span, night_length }
import ./front_page { FrontPage, Slot, last_cue, lay_out }
import ./plan { Plan }
import ./story { StoryId }

pub data Edition { span: Span, page: FrontPage }

pub fn editions_of(plan: Plan) -> List<Edition> {
  claim tells_the_night(result, plan, night_length)

  var editions = [Edition { span: Span { from: 0, to: 1 }, page: lay_out(plan, 0) }].list()
  var cue = last_cue(plan, 0)
  for minute in 1..night_length {
    invariant tells_the_night(editions, plan, minute)
    invariant cue == last_cue(plan, minute - 1)

    last = editions.size - 1

    // A page with many bans takes many rounds, which is too slow to repeat for every minute.
    earlier_cue = replace(edit cue, last_cue(plan, minute))
    page = if cue == earlier_cue { copy editions[last].page } else { lay_out(plan, minute) }
    prove editions[last].page == lay_out(plan, minute - 1)
    prove page == lay_out(plan, minute)
    if editions[last].page == page {
      editions[last].span.to = minute + 1
    } else {
      editions.push(Edition { span: Span { from: minute, to: minute + 1 }, page })
    }
  }

  editions
}

// The editions follow one another with no gap until `end`, and each has the page of its every
// minute.
pub spec fn tells_the_night(editions: [Edition], plan: Plan, end: Int) -> Bool {
  editions.size > 0
    and editions[0].span.from == 0
    and editions[editions.size - 1].span.to == end
    and are_in_sequence(editions)
    and (every minute in 0..end {
      any edition in editions {
        edition.span.has(minute) and edition.page == lay_out(plan, minute)
      }
    })
    and every edition in editions {
      every minute in edition.span.from..edition.span.to { edition.page == lay_out(plan, minute) }
    }
}

pub spec fn are_in_sequence(editions: [Edition]) -> Bool {
  every later in 1..editions.size {
    editions[later - 1].span.to == editions[later].span.from
      and every earlier in 0..later { editions[earlier].span.to <= editions[later].span.from }
  }
}

pub data Stretch<T> { span: Span, value: T }

// Finds the longest spans over which `measure` gives one answer, leaving out those where it has
// none.
pub fn stretches<T: Equal + Copy + Owned>(
  editions: [Edition],
  measure: fn(FrontPage) -> T?,
) -> List<Stretch<T>> {
  claim if are_in_sequence(editions) { are_stretches(result, editions, measure) }
  claim every stretch in result {
    any edition in editions { measure(edition.page) == stretch.value }
  }

  var found = List<Stretch<T>>()
  for done, edition in editions {
    invariant if are_in_sequence(editions) { are_stretches(found, editions[..done], measure) }
    invariant if are_in_sequence(editions) {
      every stretch in found { done > 0 and stretch.span.to <= editions[done - 1].span.to }
    }

    value = measure(edition.page) else continue
    if found.last() is some(last) and last.span.to == edition.span.from and last.value == value {
      found[found.size - 1].span.to = edition.span.to
    } else {
      found.push(Stretch { span: edition.span, value })
    }
  }

  found
}

// The stretches are in order and don't overlap. Each has one answer throughout, and another on
// either side. No edition that has an answer is left out.
pub spec fn are_stretches<T: Equal + Copy + Owned>(
  found: [Stretch<T>],
  editions: [Edition],
  measure: fn(FrontPage) -> T?,
) -> Bool {
  (every later in 0..found.size {
    every earlier in 0..later { found[earlier].span.to <= found[later].span.from }
  })
    and (every stretch in found {
      every edition in editions {
        if edition.span.overlaps(stretch.span) { measure(edition.page) == stretch.value }
      }
    })
    and (every stretch in found {
      every edition in editions {
        if edition.span.has(stretch.span.from - 1) or edition.span.has(stretch.span.to) {
          measure(edition.page) != stretch.value
        }
      }
    })
    and every edition in editions {
      measure(edition.page) is none or any stretch in found {
        stretch.span.from <= edition.span.from and edition.span.to <= stretch.span.to
      }
    }
}

// How a story came to be where it is.
pub type Standing = pinned | as_booked | moved_up | pushed | filler

pub fn standing(slot: Slot, position: Position) -> Standing {
  match slot.booking {
    none => :filler
    some(booking) if booking.is_pinned => :pinned
    some(booking) if booking.position == position => :as_booked
    some(booking) if booking.position > position => :moved_up
    else => :pushed
  }
}

// A story's unbroken stay in one position.
pub data Run { story: StoryId, position: Position, span: Span, standing: Standing }

// Every run of the night, in order of position and then of time.
pub fn runs_of(editions: [Edition]) -> List<Run> {
  var runs = List<Run>()
  for position in 0..position_count {
    stays = stretches(
      editions,
      page => page.slots[position].map(slot => (slot.story, standing(slot, position))),
    )
    for stay in stays {
      runs.push(Run { story: stay.value.0, position, span: stay.span, standing: stay.value.1 })
    }
  }

  runs
}

pub fn minutes_seen(runs: [Run], story: StoryId) -> Int {
  runs.filter(run => run.story == story).sum(run => run.span.length())
}

// The minutes at which a reader would notice that the page has changed.
pub fn change_times(editions: [Edition]) -> List<Int> {
  stretches(editions, page => some(page.lineup()))
    .map(it => Int(it.span.from))
    .filter(minute => minute > 0)
}

// Each pair is a run, and the one in another position that its story goes straight on to.
pub fn moves_between(runs: [Run]) -> List<(Run, Run)> {
  runs.filter_map(run => {
    next =
      try runs.first_where(other => other.story == run.story and other.span.from == run.span.to)
    if next.position == run.position { none } else { (run, next) }
  })
}
