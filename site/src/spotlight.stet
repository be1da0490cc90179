// The story under the pointer, which the charts pick out from the others.
import ./desk
import ./rules/story { StoryId }

var story: StoryId? = none

pub fn shine_on(id: StoryId) { @story = id }

pub fn turn_off() { @story = none }

// Nothing is dimmed during a drag, whose point is to see what happens to the other stories.
pub fn leaves_out(id: StoryId) -> Bool { desk.trial is none and @story is some(lit) and lit != id }

// A change can take away what's under the pointer, and that never hears the pointer leave.
task turn_off_at_each_change {
  restart on desk.saved_plan

  turn_off()
}
