// Plans as the program's earlier versions saved them.
import json
import ./plan { Plan, read_plan }

// What the program from before moving up kept in the browser, with `storm_night` as both Thursday's
// closed night and Friday's current one.
pub const saved_before_moving_up: Str = embed "before_moving_up.json"

// What the program kept while a story that was booked for the lead got no turn to move up. It has
// `cruise_night` as Thursday's closed night, and an empty Friday.
pub const saved_before_turns_for_leads: Str = embed "before_turns_for_leads.json"

// The same plan, as a night that was closed before stories moved up.
pub fn without_moving_up(plan: Plan) -> Plan {
  without_field("has_moving_up", without_turns_for_leads(plan))
}

// The same, as one that was closed before a story that's booked for the lead got a turn.
pub fn without_turns_for_leads(plan: Plan) -> Plan { without_field("has_turns_for_leads", plan) }

fn without_field(name: Str, plan: Plan) -> Plan {
  read_plan(json.encode(plan).replace("\"{name}\":true,", "")) else panic("it should read")
}

// The sample, as the page saved it before nights had dates.
pub const undated_sample: Str = embed "undated_sample.json"
