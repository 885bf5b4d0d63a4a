// Custom steps. A network only stores their tags, and the caller passes a function that carries
// them out.

import ./streams { Stream }

// Carries out the step that a tag names, on the values that its operator gives it.
pub type Steps<V: Owned + Copy, E: Owned + Copy, Tag: Owned + Copy> =
  fn(Tag, [V]) -> Answer<V, E, Tag>

// What a step returns. Each operator says which case it needs, and any step may answer `:error` to
// fail its stream. Any other case is a bug in the caller, and panics.
pub type Answer<V: Owned + Copy, E: Owned + Copy, Tag: Owned + Copy> =
  | value(V)
  | keep(Bool)
  | stream(Stream<V, E, Tag>)
  | error(E)
