// The editor's state, and what the director can do to it. It knows nothing of the screen.
import ./chant { Chant }

pub data App { chant: Chant }

pub fn App.new() -> App { App { chant: chant.tones[0] } }
