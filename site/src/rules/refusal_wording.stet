// Why the plan refused a change, in the editor's terms.
import ./booking { position_name }
import ./plan { Plan, Refusal }

pub fn explain(refusal: Refusal, plan: Plan) -> Text {
  match refusal {
    :pin_in_the_way(pin) => {
      headline = plan.story(pin.story).headline
      "“{headline}” is already pinned at {position_name(pin.position)}, {pin.span.text()}."
    }
    :no_such_story => "That story has been deleted."
    :no_such_booking => "That booking has been removed."
  }
}
