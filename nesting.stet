// Finds the structures that the listener is in, and counts their items, rows and columns.

import ./document { Kind, NodeId }
import ./nodes { Node }
import ./rules { is_sound }
import ./searches { Finding }
import ./walk { Damage }

// The kind of the innermost structure, and the positions in the innermost list and table.
pub data Nesting {
  inside: Kind? = none,
  list_depth: Size = 0,
  item: Position = :nothing,
  table_depth: Size = 0,
  row: Position = :nothing,
  column: Position = :nothing,
}

// A node's place among those of its siblings that are of its kind, counted from 1.
pub type Position = Finding<Size>

// For each node that the listener is in, the child of each kind that was last counted there.
pub type Counts = Map<(NodeId, Kind), Count>

pub data Count { node: NodeId, position: Position }

const counted_kinds: [Kind; 3] = [:list_item, :row, :cell]

pub spec fn are_unbroken(counts: Counts) -> Bool {
  every _, count in counts { count.position is not :blocked(_) }
}

// Each node's parent comes before it, and is the next on the path.
pub spec fn goes_up(path: [Node]) -> Bool {
  every at, node in path {
    node.links.parent is some(parent)
      and parent < node.id
      and (path.get(at + 1)?.id else parent) == parent
  }
}

// The outer lists and tables are only counted for later, so their damage is no part of this.
pub fn Nesting.broken_link(self) -> NodeId? {
  @item.broken_link() else @row.broken_link() else @column.broken_link()
}

// The nesting of the first node on a path up, and the counts to keep for the next one.
pub fn find_nesting(path: [Node], known: Counts) -> (Nesting, Counts) {
  spec is_whole = are_unbroken(known)
    and every node in path { is_sound(node.book) and node.is_as_read() }
  claim succeeds
  claim if is_whole { succeeds and are_unbroken(result.1) }
  claim if goes_up(path) and succeeds and are_unbroken(result.1) { result.0.broken_link() is none }

  var nesting = Nesting {}, counts: Counts = Map()
  for at, node in reverse path {
    invariant if goes_up(path) {
      every key, _ in counts { at < path.size and key.0 < path[at].id }
    }

    kind = node.kind()
    if kind.is_escapable { nesting.inside = kind }
    position = count_in(edit counts, node, known)
    match kind {
      :list => (nesting.list_depth, nesting.item) = (nesting.list_depth + 1, :nothing)
      :list_item => nesting.item = position
      :table => {
        nesting.table_depth += 1
        (nesting.row, nesting.column) = (:nothing, :nothing)
      }
      :row => (nesting.row, nesting.column) = (position, :nothing)
      :cell => nesting.column = position
      else => {}
    }
  }

  (nesting, counts)
}

// Counts the node if it's an item, a row or a cell. What's known of its siblings of other kinds is
// kept, so that a page number between two items doesn't make the list be counted again.
fn count_in(edit counts: Counts, node: Node, known: Counts) -> Position {
  claim succeeds
  claim if is_sound(node.book)
      and node.is_as_read()
      and are_unbroken(known)
      and are_unbroken(old counts) {
    are_unbroken(counts)
  }

  // It only adds counts among the node's siblings, and the result is one of them.
  claim every key, _ in counts { (old counts).has(key) or key.0 == node.links.parent }
  claim every key, count in old counts { key.0 == node.links.parent or counts.get(key) == count }
  claim if succeeds and are_unbroken(counts) { result is not :blocked(_) }

  parent = node.links.parent else return :nothing
  for other in counted_kinds {
    if known.get((parent, other)) is some(count) { counts[(parent, other)] = count }
  }

  kind = node.kind()
  if not counted_kinds.has(kind) { return :nothing }
  position = position_of(node, parent, known.get((parent, kind)))
  counts[(parent, kind)] = Count { node: node.id, position }
  position
}

// After a step back, the last count was of a later sibling, and the position follows from that
// one's.
fn position_of(node: Node, parent: NodeId, last: Count?) -> Position {
  claim succeeds
  claim if is_sound(node.book) and node.is_as_read() and last?.position is not some(:blocked(_)) {
    succeeds and result is not :blocked(_)
  }

  later = last else return count_back(node, none)
  match later.position {
    :blocked(damage) if damage.reached <= node.id <= later.node => return later.position
    :found(position) if node.id < later.node => {
      // The later count came to no damage, so only links that are wrong to match can fail this.
      // That's then taken to cut off every earlier sibling too.
      between = distance(node, later.node) catch :broken_link(broken_link) {
        return :blocked(Damage { reached: parent, broken_link })
      }

      if between is some(count) { return position_at(position - count) }
    }
    else => {}
  }

  count_back(node, last)
}

// Counts back to the first sibling, or to the one that was last counted.
fn count_back(node: Node, last: Count?) -> Position {
  claim terminates
  claim succeeds
  claim if is_sound(node.book) and node.is_as_read() and last?.position is not some(:blocked(_)) {
    succeeds and result is not :blocked(_)
  }

  kind = node.kind()
  var count: i128 = 0, sibling = node
  loop {
    invariant if node.is_as_read() { sibling.book == node.book and sibling.is_as_read() }
    decreases sibling.id

    if last is some(earlier) and earlier.node == sibling.id {
      :found(position) = earlier.position else return earlier.position
      return position_at(position + count)
    }

    if sibling.kind() == kind { count += 1 }
    previous = checked_previous(sibling) catch :broken_link(broken_link) {
      return :blocked(Damage { reached: sibling.id, broken_link })
    }

    sibling = previous else return position_at(count)
  }
}

// A lost link would cut a count short, so the parent has to agree that there's no previous sibling.
inline fn checked_previous(node: Node) -> Node? {
  previous = node.previous()
  if previous is none { _ = node.parent_of_first() }
  previous
}

// There's no position if it's more than a Size holds.
fn position_at(count: i128) -> Position { :found(Size.of(count) else return :nothing) }

// How many siblings of the node's kind there are from it up to a later one, which isn't counted.
fn distance(node: Node, later: NodeId) -> Size? {
  claim terminates
  claim if is_sound(node.book) and node.is_as_read() { succeeds }

  kind = node.kind()
  var count: i128 = 0, sibling = node
  while sibling.id != later {
    invariant if node.is_as_read() { sibling.book == node.book and sibling.is_as_read() }
    decreases u64.max_value() - sibling.id

    if sibling.kind() == kind { count += 1 }
    sibling = try sibling.next()
  }

  Size.of(count)
}
