// What the user is looking at, and what she can do. This module knows nothing about the terminal.
import ./alignment { Alignment }

// The state is copied for every key, so whatever is large is Frozen.
pub type App { pub readonly title: Text, pub readonly alignment: Frozen<Alignment> }

pub fn App.new(title: Str, take aligned: Alignment) -> App {
  App { title, alignment: Frozen.of(aligned) }
}
