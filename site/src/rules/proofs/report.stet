// The lemmas behind the claims on stale stretches and ousted leads.
part of report

proof fn findings_are_whole(
  found: [Finding],
  editions: [Edition],
  plan: Plan,
  measure: fn(FrontPage) -> Warning?,
) {
  spec is_given =
    tells_the_night(editions, plan, night_length) and are_stretches(found, editions, measure)
  claim if is_given {
    every finding: Finding {
      found.has(finding) == lasts_for(finding.span, plan, page => measure(page) == finding.value)
    }
  }

  if not is_given { return }
  prove every finding: Finding {
    found.has(finding) == lasts_for(finding.span, plan, page => measure(page) == finding.value)
  } by {
    stretch_is_found(finding, found, editions, plan, measure)
  }
}

spec fn stands_still_for(span: Span, plan: Plan) -> Bool {
  lasts_for(span, plan, page => looks_like(page, lay_out(plan, span.from)))
}

proof fn stills_are_whole(stills: [Stretch<List<StoryId?>>], editions: [Edition], plan: Plan) {
  spec is_given =
    tells_the_night(editions, plan, night_length) and are_stretches(stills, editions, lineup_of)
  claim if is_given {
    every still in stills {
      stands_still_for(still.span, plan)
        and still.value.any(story => story is not none)
          == any position: Position { lay_out(plan, still.span.from).slots[position] is not none }
    }
  }

  claim if is_given {
    every span: Span {
      if stands_still_for(span, plan) {
        any still in stills { still.span == span }
      }
    }
  }

  if not is_given { return }
  prove every one: FrontPage {
    every other: FrontPage { (one.lineup() == other.lineup()) == looks_like(one, other) }
  }

  prove every page: FrontPage {
    page.lineup().any(story => story is not none)
      == any position: Position { page.slots[position] is not none }
  }

  prove every still in stills {
    lasts_for(still.span, plan, page => lineup_of(page) == still.value)
  }

  prove every still in stills {
    still.span.has(still.span.from) and still.value == lay_out(plan, still.span.from).lineup()
  }

  prove every span: Span {
    if stands_still_for(span, plan) {
      any still in stills { still.span == span }
    }
  } by {
    stretch_is_found(
      Stretch { span, value: lay_out(plan, span.from).lineup() },
      stills,
      editions,
      plan,
      lineup_of,
    )
  }
}

// Turns what `stretches` claims of editions into a fact about minutes.
proof fn stretch_is_found<T: Equal + Copy + Owned>(
  stretch: Stretch<T>,
  found: [Stretch<T>],
  editions: [Edition],
  plan: Plan,
  measure: fn(FrontPage) -> T?,
) {
  require tells_the_night(editions, plan, night_length) and are_stretches(found, editions, measure)
  claim found.has(stretch) == lasts_for(stretch.span, plan, page => measure(page) == stretch.value)

  prove every other in found {
    every minute in 0..night_length {
      if other.span.from - 1 <= minute <= other.span.to {
        (measure(lay_out(plan, minute)) == other.value) == other.span.has(minute)
      }
    }
  }

  if not lasts_for(stretch.span, plan, page => measure(page) == stretch.value) { return }
  prove every edition in editions {
    every minute in edition.span.from..edition.span.to {
      if stretch.span.from - 1 <= minute <= stretch.span.to {
        (measure(edition.page) == stretch.value) == stretch.span.has(minute)
      }
    }
  }

  prove any edition in editions { edition.span.has(stretch.span.from) }
  prove any other in found { other.span.has(stretch.span.from) }
  other = found.first_where(it => it.span.has(stretch.span.from)) else return
  prove other.value == stretch.value
  prove other.span.from == stretch.span.from

  prove other.span.to == stretch.span.to by {
    spec end = min(other.span.to, stretch.span.to)
    if end < night_length {
      prove any it in editions { it.span.has(end) }
    }
  }
}
