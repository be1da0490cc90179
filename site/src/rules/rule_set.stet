// The rules that a night's page is made by. They've changed twice, and a closed night keeps those
// that it was closed under, since its page mustn't change.
import ./booking { Position }

pub type RuleSet = before_moving_up | before_turns_for_leads | todays

// Whether a story that's booked for this position gets a turn at a lead that no booking has taken.
pub table RuleSet.lets_move_up(self, booked: Position) -> Bool {
  :before_moving_up       | _ => false
  :before_turns_for_leads | 0 => false
  :before_turns_for_leads | _ => true
  :todays                 | _ => true
}
