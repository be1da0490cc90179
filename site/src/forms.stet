// Which form is open.
import ./desk
import ./rules/entry { StoryDraft, draft_of }
import ./rules/story { StoryId }

pub type Form = story(existing: StoryId?, draft: StoryDraft)

pub var open: Form? = none

pub fn write_story(is_reserved: Bool = false) { @open = :story(none, StoryDraft { is_reserved }) }

pub fn edit_story(id: StoryId) { @open = :story(id, draft_of(id, desk.plan)) }

pub fn close() { @open = none }
