// Why searching each open structure's own text finds the latest heading that hasn't ended.

part of headings

pub spec fn is_heading_at(view: View, id: NodeId, heading: Finding<NodeId>) -> Bool {
  (if heading is :found(found) { is_node(view.book, found) })
    and if is_sound(view.book) { has_found(heading, last_open_heading(view, id, id)) }
}

// A layer is the view's top, or a structure that's shown.
spec fn is_layer(view: View, id: NodeId) -> Bool {
  is_shown(view, id) and (id == view.top or is_structure(view.book, id))
}

// The innermost layer that the node is, or is in.
spec fn layer_of(view: View, id: NodeId) -> NodeId {
  decreases id
  claim if is_under(view.book, view.top, id) {
    is_layer(view, result) and is_under(view.book, result, id)
  }

  claim every other: NodeId {
    if is_layer(view, other) and is_under(view.book, other, id) { other <= result }
  }

  if is_layer(view, id) { return id }
  parent = parent_of(view.book, id) else return view.top
  if parent < id { layer_of(view, parent) } else { view.top }
}

// The layer holds the node, and no other lies between them.
spec fn is_layer_above(view: View, id: NodeId, layer: NodeId) -> Bool {
  is_layer(view, layer) and is_under(view.book, layer, id) and every other: NodeId {
    if layer < other < id and is_layer(view, other) { not is_under(view.book, other, id) }
  }
}

spec fn are_layers(view: View, layers: [NodeId]) -> Bool {
  every at in 1..layers.size {
    layers[at] > layers[at - 1]
      and view.top < layers[at]
      and is_layer_above(view, layers[at], layers[at - 1])
  }
}

proof fn is_under_both(book: BookId, outer: NodeId, inner: NodeId, id: NodeId) {
  decreases id
  claim if outer <= inner and is_under(book, inner, id) {
    is_under(book, outer, id) == is_under(book, outer, inner)
  }

  if parent_of(book, id) is some(parent) and parent < id {
    is_under_both(book, outer, inner, parent)
  }
}

proof fn path_is_above(view: View, id: NodeId, path: [Node], at: Int) {
  decreases max(at, 0)
  claim if is_path_up(view, id, path) and 0 <= at < path.size {
    is_under(view.book, path[at].id, id)
  }

  if 0 < at < path.size {
    path_is_above(view, id, path, at - 1)
    is_under_both(view.book, path[at].id, path[at - 1].id, id)
  }
}

proof fn hidden_has_no_layer(view: View, hidden: NodeId, id: NodeId) {
  decreases id
  claim if hidden > view.top and is_under(view.book, hidden, id) and not is_shown(view, hidden) {
    not is_shown(view, id) and layer_of(view, id) == layer_of(view, hidden)
  }

  if parent_of(view.book, id) is some(parent) and parent < id {
    hidden_has_no_layer(view, hidden, parent)
  }
}

// A layer's own text is all that's shown with no other layer in between.
proof fn is_in_own_text(view: View, layer: NodeId, id: NodeId) {
  decreases id
  claim if is_layer(view, layer) {
    is_shown(view.own_text(layer), id) == (is_shown(view, id) and layer_of(view, id) == layer)
  }

  claim if is_shown(view, id) {
    layer_of(view, id) == (structure_around(view, id) else view.top)
  }

  if parent_of(view.book, id) is some(parent) and parent < id {
    is_in_own_text(view, layer, parent)
  }
}

// A heading that's open at a node is in the own text of the layer above, or else open at that
// layer.
proof fn is_open_either_way(view: View, id: NodeId, layer: NodeId, heading: NodeId) {
  claim if is_sound(view.book) and is_layer_above(view, id, layer) and heading <= id {
    is_open_heading(view, heading, id)
      == if heading >= layer {
        is_target(view.own_text(layer), :of_kind(:heading), heading)
      } else {
        is_open_heading(view, heading, layer)
      }
  }

  is_in_own_text(view, layer, heading)
  is_under_both(view.book, layer_of(view, heading), layer, id)
  walk.between_is_under(view.book, layer, heading, id)
}

proof fn looks_outward(view: View, id: NodeId, layer: NodeId) {
  spec own = last_target(view.own_text(layer), :of_kind(:heading), id)
  spec outer = if layer == view.top { none } else { last_open_heading(view, layer, layer) }
  claim if is_sound(view.book) and is_layer_above(view, id, layer) {
    last_open_heading(view, id, id) == (own else outer)
  }

  is_open_either_way(view, id, layer, own else 0)
  is_open_either_way(view, id, layer, outer else 0)
  is_open_either_way(view, id, layer, last_open_heading(view, id, id) else 0)
}

// To be in the innermost structure around a heading is to be in all of them.
pub proof fn open_shares_structures(view: View, heading: NodeId, id: NodeId) {
  claim if is_under(view.book, view.top, id) and is_open_heading(view, heading, id) {
    shares_structures(view.book, heading, id)
  }

  spec layer = layer_of(view, heading)
  is_in_own_text(view, layer, heading)
  prove every outer: NodeId {
    if is_under(view.book, view.top, id)
        and is_open_heading(view, heading, id)
        and is_structure(view.book, outer)
        and is_under(view.book, outer, heading) {
      is_under(view.book, outer, id)
    }
  } by {
    hidden_has_no_layer(view, outer, heading)
    is_under_both(view.book, outer, layer, heading)
  }
}
