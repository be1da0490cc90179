// What dragging a bar does to its hours. Whatever is dragged lands on a five-minute mark.
import ./clock { Minute, Span, night_length }

pub const step = 5

// The part of a bar that's held.
pub type Grip = whole | start | end

pub fn dragged(span: Span, grip: Grip, minutes: Int) -> Span {
  // A drag changes only what was held.
  claim match grip {
    :whole => result.length() == span.length()
    :start => result.to == span.to
    :end => result.from == span.from
  }

  // What's held never goes against the pointer. It lands within half a step of it, unless it's
  // stopped short by an end of the night or by the bar's other end.
  spec moved = if grip == :end { result.to - span.to } else { result.from - span.from }
  spec is_stopped = match grip {
    :whole => if minutes > 0 { result.to == night_length } else { result.from == 0 }
    :start => if minutes > 0 { result.length() <= step } else { result.from == 0 }
    :end => if minutes > 0 { result.to == night_length } else { result.length() <= step }
  }

  claim if minutes > 0 { moved >= 0 } else { moved <= 0 }
  claim (moved - minutes).abs() * 2 < step or (is_stopped and moved.abs() < minutes.abs())

  // A bar that's dragged straight up or down keeps its exact times.
  if minutes.abs() * 2 < step { return span }

  shortest = min(step, span.length())
  match grip {
    :whole => {
      from = snapped(span.from + minutes).clamp(0, night_length - span.length())
      Span { from, to: from + span.length() }
    }
    :start => Span { ..span, from: max(0, min(snapped(span.from + minutes), span.to - shortest)) }
    :end => Span {
      ..span,
      to: min(night_length, max(snapped(span.to + minutes), span.from + shortest)),
    }
  }
}

// The span that's drawn by dragging between two minutes, in either direction.
pub fn drawn(one: Minute, other: Minute) -> Span {
  from = min(snapped(min(one, other)), night_length - step)
  Span { from, to: max(snapped(max(one, other)), from + step) }
}

fn snapped(minute: Int) -> Int { (minute + step / 2).floor_div(step) * step }
