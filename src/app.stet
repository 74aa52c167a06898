// The editor's state, and what the director can do to it. It knows nothing of the screen.
import ./psalm { Psalm }

pub data App { psalm: Psalm }

pub fn App.new(take opened: Psalm) -> App { App { psalm: opened } }
