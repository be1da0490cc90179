// The report on the night, and the limits that the editor has chosen for it.
import storage
import ./desk
import ./rules/report { Limits, report_on }

live saved_limits = storage.slot("limits", Limits {})

pub live limits = @saved_limits.value
pub live report = report_on(desk.plan, desk.editions, @limits)

pub fn change_limits(choose: pure fn(edit Limits)) { @saved_limits.change(it => choose(edit it)) }
