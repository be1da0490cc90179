// The plan that's being worked on, which is saved in the browser, and the night that follows from
// it.
import storage
import ./rules/night { editions_of, runs_of }
import ./rules/sample { sample_plan }

live saved = storage.slot("plan", sample_plan())

pub live plan = @saved.value
pub live editions = editions_of(@plan)
pub live runs = runs_of(@editions)
