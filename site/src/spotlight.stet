// The story under the pointer, which the charts pick out from the others.
import ./rules/story { StoryId }

var story: StoryId? = none

pub fn shine_on(id: StoryId) { @story = id }

pub fn turn_off() { @story = none }

pub fn leaves_out(id: StoryId) -> Bool { @story is some(lit) and lit != id }
