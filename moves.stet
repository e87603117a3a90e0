// Works out where each move takes the listener. Nothing here changes a reader.

import ./document { NodeId }
import ./walk { View }

// A moment in a phrase.
pub data Spot { node: NodeId, offset_ms: u32 = 0 }

// Returns none at the end of the book, as the other moves do.
pub fn start(view: View) -> Spot? { Spot { node: try view.first_from(:phrase, view.top) } }

// Stays at the spot if it's enabled, and otherwise goes on to the next phrase that is.
pub fn resume(view: View, from: Spot?) -> Spot? {
  spot = try from
  if view.has(:phrase, spot.node) { spot } else { next_phrase(view, spot) }
}

pub fn next_phrase(view: View, from: Spot?) -> Spot? {
  spot = try from
  Spot { node: try view.first_after(:phrase, spot.node) }
}

pub fn previous_phrase(view: View, from: Spot?) -> Spot? {
  spot = from else return Spot { node: try view.last(:phrase) }
  Spot { node: view.last_before(:phrase, spot.node) else spot.node }
}
