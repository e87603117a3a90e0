// Why a walk through a sound book passes over nothing that's shown.

part of walk

// A walk may stand on this node: it's as `Node.read` gives it, and nothing above it is turned off.
spec fn View.reaches(self, node: Node) -> Bool {
  node.book == @book
    and node.is_as_read()
    and (node.id == @top
      or node.links.parent is some(parent) and parent < node.id and is_shown(self, parent))
}

spec fn View.shows_none(self, after: NodeId, before: Int) -> Bool {
  every id: NodeId {
    if after < id < before { not is_shown(self, id) }
  }
}

// Every node after `outer`, and before `end`, is inside it.
spec fn encloses(book: BookId, outer: NodeId, end: Int) -> Bool {
  every id: NodeId {
    if outer < id < end and is_node(book, id) {
      parent_of(book, id) is some(parent) and parent >= outer
    }
  }
}

// No shown node from `first` to `last` has a child after `last` and before `end`.
spec fn View.is_closed(self, first: NodeId, last: NodeId, end: Int) -> Bool {
  every id: NodeId {
    if last < id < end and parent_of(@book, id) is some(parent) and first <= parent <= last {
      not is_shown(self, parent)
    }
  }
}

// In a sound book, a walk between the starts of two nodes has heard this much, and come to no
// target.
spec fn View.has_walked(self, target: Target?, from: NodeId, to: NodeId, ms: Int) -> Bool {
  if not is_sound(@book) { return true }
  ms == time_before(self, to) - time_before(self, from)
    and if target is some(wanted) {
      every id: NodeId {
        if from < id <= to { not is_target(self, wanted, id) }
      }
    }
}

proof fn can_match(view: View, target: Target?, node: Node) {
  claim if view.reaches(node) and target is some(wanted) {
    is_target(view, wanted, node.id) == (view.is_on(node) and wanted.matches(node))
  }
}

// In a sound book, no link is refused.
proof fn can_follow(node: Node) {
  claim if is_sound(node.book) and node.is_as_read() {
    node.parent() succeeds
      and node.previous() succeeds
      and node.next() succeeds
      and node.first_child() succeeds
      and node.last_child() succeeds
  }
}

proof fn closed_hides(view: View, last: NodeId, end: Int, id: NodeId) {
  decreases id
  claim if view.top <= last < id < end and view.is_closed(view.top, last, end) {
    not is_shown(view, id)
  }

  if parent_of(view.book, id) is some(parent) and parent < id {
    closed_hides(view, last, end, parent)
  }
}

proof fn closed_shows_none(view: View, last: NodeId, end: Int) {
  claim if view.top <= last and view.is_closed(view.top, last, end) { view.shows_none(last, end) }

  prove every id: NodeId {
    if view.top <= last < id < end and view.is_closed(view.top, last, end) {
      not is_shown(view, id)
    }
  } by {
    closed_hides(view, last, end, id)
  }
}

// What a node's link to its parent says about the nodes between them.
proof fn climbs(book: BookId, id: NodeId, parent: NodeId) {
  claim if is_sound(book) and parent_of(book, id) == parent { encloses(book, parent, id + 1) }
}

// Nothing comes between a node and its first child.
proof fn enters(view: View, id: NodeId, child: NodeId) {
  claim if is_sound(view.book)
      and view.top <= id
      and parent_of(view.book, child) == id
      and links_of(view.book, child).previous is none {
    view.shows_none(id, child)
  }

  closed_shows_none(view, id, child)
}

// The way down from `outer` to the node is by last children alone.
spec fn is_rightmost(book: BookId, outer: NodeId, node: NodeId) -> Bool {
  every id: NodeId {
    if id > node and parent_of(book, id) is some(parent) { not outer <= parent < node }
  }
}

proof fn enclosed_is_under(book: BookId, outer: NodeId, end: Int, id: NodeId) {
  decreases id
  claim if is_sound(book)
      and encloses(book, outer, end)
      and outer <= id < end
      and is_node(book, id) {
    is_under(book, outer, id)
  }

  if parent_of(book, id) is some(parent) and parent < id {
    enclosed_is_under(book, outer, end, parent)
  }
}

// All that comes after a node at the end of `top` is inside that node.
proof fn rightmost_has_the_rest(book: BookId, top: NodeId, outer: NodeId, id: NodeId) {
  decreases id
  claim if top <= outer <= id and is_rightmost(book, top, outer) and is_under(book, top, id) {
    is_under(book, outer, id)
  }

  if parent_of(book, id) is some(parent) and parent < id {
    rightmost_has_the_rest(book, top, outer, parent)
  }
}

// A node's descendants follow it with nothing else among them.
pub proof fn between_is_under(book: BookId, outer: NodeId, id: NodeId, last: NodeId) {
  claim if is_sound(book)
      and is_under(book, outer, last)
      and outer <= id <= last
      and is_node(book, id) {
    is_under(book, outer, id)
  }
}

// The view under a node that's shown has just what the whole one shows there.
pub proof fn shows_the_same(view: View, top: NodeId) {
  claim if is_shown(view, top) {
    every id: NodeId {
      is_shown(view.under(top), id) == (is_shown(view, id) and is_under(view.book, top, id))
    }
  }

  prove every id: NodeId {
    if is_shown(view, top) {
      is_shown(view.under(top), id) == (is_shown(view, id) and is_under(view.book, top, id))
    }
  } by {
    is_shown_in_both(view, top, id)
  }
}

proof fn is_shown_in_both(view: View, top: NodeId, id: NodeId) {
  decreases id
  claim if is_shown(view, top) {
    is_shown(view.under(top), id) == (is_shown(view, id) and is_under(view.book, top, id))
  }

  if parent_of(view.book, id) is some(parent) and parent < id {
    is_shown_in_both(view, top, parent)
  }
}
