// Reads what the editor types, and says what's wrong with it in her terms.
import ./clock { Minute, Span, read_time }

pub data Mistake { message: Text }

pub fn read_span(from: Str, until: Str) -> Span {
  (start, end) = (read_field("The start", from), read_field("The end", until))
  if end <= start {
    fail Mistake { message: "A booking has to end after it starts." }
  }

  Span { from: start, to: end }
}

fn read_field(name: Str, typed: Str) -> Minute {
  read_time(typed)
    else fail Mistake { message: "{name} has to be a time from 20:00 to 08:00, such as 23:30." }
}
