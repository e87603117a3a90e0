// Why a walk through a sound book passes over nothing that's shown.

part of walk

// A walk may stand on this node: it's as the player gave it, and nothing above it is turned off.
spec fn View.reaches(self, node: Node) -> Bool {
  node.book == @book
    and node.is_as_given()
    and (node.id == @top
      or node.links.parent is some(parent) and parent < node.id and is_shown(self, parent))
}

spec fn View.shows_none(self, after: NodeId, before: Int) -> Bool {
  every id: NodeId {
    if after < id < before { not is_shown(self, id) }
  }
}

// Every node after `outer`, and before `end`, is inside it.
spec fn encloses(book: BookId, outer: NodeId, end: Int) -> Bool {
  every id: NodeId {
    if outer < id < end and is_node(book, id) {
      parent_of(book, id) is some(parent) and parent >= outer
    }
  }
}

// No shown node from `first` to `last` has a child after `last` and before `end`.
spec fn View.is_closed(self, first: NodeId, last: NodeId, end: Int) -> Bool {
  every id: NodeId {
    if last < id < end and parent_of(@book, id) is some(parent) and first <= parent <= last {
      not is_shown(self, parent)
    }
  }
}

proof fn linked(book: BookId, id: NodeId) {
  claim if is_sound(book) { is_linked(book, id) }
}

proof fn in_order(book: BookId, a: NodeId, b: NodeId) {
  claim if is_sound(book) { are_in_order(book, a, b) }
}

// In a sound book, no link is refused.
pub proof fn can_follow(node: Node) {
  claim if is_sound(node.book) and node.is_as_given() {
    node.parent() succeeds
      and node.previous() succeeds
      and node.next() succeeds
      and node.first_child() succeeds
      and node.last_child() succeeds
  }

  linked(node.book, node.id)
  if node.links.previous is some(other) { linked(node.book, other) }
  if node.links.first_child is some(other) { linked(node.book, other) }
  if node.links.last_child is some(other) { linked(node.book, other) }
}

proof fn closed_hides(view: View, last: NodeId, end: Int, id: NodeId) {
  decreases id
  claim if view.top <= last < id < end and view.is_closed(view.top, last, end) {
    not is_shown(view, id)
  }

  if parent_of(view.book, id) is some(parent) and parent < id {
    closed_hides(view, last, end, parent)
  }
}

proof fn closed_shows_none(view: View, last: NodeId, end: Int) {
  claim if view.top <= last and view.is_closed(view.top, last, end) { view.shows_none(last, end) }

  prove every id: NodeId {
    if view.top <= last < id < end and view.is_closed(view.top, last, end) {
      not is_shown(view, id)
    }
  } by {
    closed_hides(view, last, end, id)
  }
}

// What a node's link to its parent says about the nodes between them.
proof fn climbs(book: BookId, id: NodeId, parent: NodeId) {
  claim if is_sound(book) and parent_of(book, id) == parent { encloses(book, parent, id + 1) }

  prove every other: NodeId {
    if is_sound(book) { are_in_order(book, other, id) }
  } by {
    in_order(book, other, id)
  }
}

// What its link to its next sibling says about the nodes between them.
proof fn crosses(book: BookId, id: NodeId, next: NodeId) {
  claim if is_sound(book) and links_of(book, id).next == next { encloses(book, id, next) }

  linked(book, id)
  prove every other: NodeId {
    if is_sound(book)
        and links_of(book, id).next == next
        and id < other < next
        and is_node(book, other) {
      parent_of(book, other) is some(parent) and parent >= id
    }
  } by {
    in_order(book, other, next)
    in_order(book, id, other)
  }
}

// A node that has no next sibling is the last that its parent leads to.
proof fn leaves(view: View, id: NodeId, parent: NodeId, from: NodeId, end: Int) {
  claim if is_sound(view.book)
      and parent_of(view.book, id) == parent
      and links_of(view.book, id).next is none
      and id <= from
      and view.is_closed(id, from, end) {
    view.is_closed(parent, from, end)
  }

  prove every other: NodeId {
    if is_sound(view.book) { are_in_order(view.book, id, other) }
  } by {
    in_order(view.book, id, other)
  }
}

// A walk goes no further into a node that's hidden or has no children.
proof fn dead_end(view: View, id: NodeId, end: Int) {
  claim if is_sound(view.book)
      and (not is_shown(view, id)
        or links_of(view.book, id).first_child is none
        or links_of(view.book, id).last_child is none) {
    view.is_closed(id, id, end)
  }

  prove every other: NodeId {
    if is_sound(view.book) { are_in_order(view.book, id, other) }
  } by {
    in_order(view.book, id, other)
  }
}

// Nothing comes between a node and its first child.
proof fn enters(view: View, id: NodeId, child: NodeId) {
  claim if is_sound(view.book)
      and view.top <= id
      and parent_of(view.book, child) == id
      and links_of(view.book, child).previous is none {
    view.shows_none(id, child)
  }

  prove every other: NodeId {
    if is_sound(view.book) { are_in_order(view.book, other, child) }
  } by {
    in_order(view.book, other, child)
  }

  closed_shows_none(view, id, child)
}

// The way down from `outer` to the node is by last children alone.
spec fn is_rightmost(book: BookId, outer: NodeId, node: NodeId) -> Bool {
  every id: NodeId {
    if id > node and parent_of(book, id) is some(parent) { not outer <= parent < node }
  }
}

proof fn descends(book: BookId, outer: NodeId, id: NodeId, child: NodeId) {
  claim if is_sound(book)
      and links_of(book, id).last_child == child
      and is_rightmost(book, outer, id) {
    is_rightmost(book, outer, child)
  }

  linked(book, id)
  linked(book, child)
  prove every other: NodeId {
    if is_sound(book) { are_in_order(book, child, other) }
  } by {
    in_order(book, child, other)
  }
}
