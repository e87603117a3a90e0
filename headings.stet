// Finds the heading that the listener is under.

part proofs/headings

import ./document { BookId, NodeId }
import ./landings {
  is_open_heading, is_structure, last_open_heading, last_target, shares_structures,
  structure_around,
}
import ./nodes { Node }
import ./rules { is_node, is_path_up, is_shown, is_sound, is_target, is_under, parent_of }
import ./searches { Finding, Origin, Search, has_found, is_up_to_date, search }
import ./walk { View }

// For the book's root and each structure that the listener is in, the last search of its own text.
pub type Searches = Map<NodeId, Search>

pub spec fn are_up_to_date(view: View, searches: Searches) -> Bool {
  every top, last in searches { is_up_to_date(view.own_text(top), :of_kind(:heading), last) }
}

// Finds the latest heading that hasn't ended, in the own text of each structure from the innermost
// outward. Each has its own search, so that a sidebar doesn't make its chapter be searched again.
pub fn search_headings(
  view: View,
  origin: Origin,
  path: [Node],
  known: Searches,
) -> (Finding<NodeId>, Searches) {
  spec from = origin.node
  spec is_placed = is_under(view.book, view.top, from) and is_path_up(view, from, path)
  claim if is_placed and are_up_to_date(view, known) { succeeds and are_up_to_date(view, result.1) }
  claim if is_placed and succeeds and are_up_to_date(view, result.1) {
    is_heading_at(view, from, result.0)
  }

  layers = open_layers(view, origin.node, path)
  var heading: Finding<NodeId> = :nothing, searches: Searches = Map(), inner = origin.node
  for at, top in reverse layers {
    invariant inner == (layers.get(at) else from)
    invariant if is_placed {
      every layer, _ in searches { at < layers.size and layer >= inner }
    }

    invariant if is_placed and are_up_to_date(view, searches) {
      if at > 0 and heading is :nothing {
        if is_sound(view.book) {
          last_open_heading(view, from, from) == last_open_heading(view, inner, inner)
        }
      } else {
        is_heading_at(view, from, heading)
      }
    }

    proof looks_outward(view, inner, top)
    if heading is :nothing {
      start = Origin { ..origin, node: inner }
      latest = search(view.own_text(top), :of_kind(:heading), start, known.get(top))
      heading = latest.finding
      searches[top] = latest
    } else if known.get(top) is some(unused) {
      searches[top] = unused
    }

    inner = top
  }

  (heading, searches)
}

// The view's top, and then each structure on the node's path from there down, until something on it
// is turned off.
fn open_layers(view: View, id: NodeId, path: [Node]) -> List<NodeId> {
  claim result.first() == view.top
  claim if is_under(view.book, view.top, id) and is_path_up(view, id, path) {
    are_layers(view, result) and is_layer_above(view, id, result[result.size - 1])
  }

  var layers: List<NodeId> = [view.top]
  for at, node in reverse path {
    invariant if is_under(view.book, view.top, id) and is_path_up(view, id, path) {
      outer = path.get(at)?.id else view.top
      is_shown(view, outer)
        and are_layers(view, layers)
        and layers[layers.size - 1] == layer_of(view, outer)
    }

    proof path_is_above(view, id, path, at)
    proof hidden_has_no_layer(view, node.id, id)
    if not view.is_on(node) { break }
    if node.kind().is_escapable { layers.push(node.id) }
  }

  layers
}
