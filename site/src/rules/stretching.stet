// What dragging a bar does to its hours. Whatever is dragged lands on a five-minute mark.
import ./clock { Minute, Span, night_length }

pub const step = 5

// The part of a bar that's held.
pub type Grip = whole | start | end

pub fn dragged(span: Span, grip: Grip, minutes: Int) -> Span {
  // A drag changes only what was held.
  claim match grip {
    :whole => result.length() == span.length()
    :start => result.to == span.to
    :end => result.from == span.from
  }

  // A bar that's dragged straight up or down keeps its exact times.
  if minutes.abs() * 2 < step { return span }

  match grip {
    :whole => {
      from = snapped(span.from + minutes).clamp(0, night_length - span.length())
      Span { from, to: from + span.length() }
    }
    :start => Span { ..span, from: max(0, min(snapped(span.from + minutes), span.to - step)) }
    :end => Span {
      ..span,
      to: min(night_length, max(snapped(span.to + minutes), span.from + step)),
    }
  }
}

// The span that's drawn by dragging between two minutes, in either direction.
pub fn drawn(one: Minute, other: Minute) -> Span {
  from = min(snapped(min(one, other)), night_length - step)
  Span { from, to: max(snapped(max(one, other)), from + step) }
}

fn snapped(minute: Int) -> Int { (minute + step / 2).floor_div(step) * step }
