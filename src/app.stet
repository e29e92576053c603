// The viewer's state. This module knows nothing about the terminal.
import ./document { Document }

// The state is copied for each key, so whatever is large is frozen.
pub type App { pub readonly left: Frozen<Document>, pub readonly right: Frozen<Document> }

pub fn App.new(take left: Document, take right: Document) -> App {
  App { left: Frozen.of(left), right: Frozen.of(right) }
}
