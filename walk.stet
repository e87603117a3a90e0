// Walks forward and backward through the part of a book that a listener can hear.

part proofs/walk

import ./document { BookId, Kind, NodeId, Problem }
import ./landings { first_target, last_target }
import ./moves
import ./nodes { Node }
import ./parents { believed_parent }
import ./rules {
  is_node, is_shown, is_sound, is_target, is_under, is_way_up, links_of, parent_of, past_all,
  time_before,
}

const kind_count = Kind.all.size

// The nodes from `top` down, less those of a kind that's turned off and all that's inside them.
// `top` itself is always shown, so that a note can be heard on request while notes are off.
pub data View { book: BookId, top: NodeId, off: [Bool; kind_count] = [false; kind_count] }

pub fn View.with_kind(self, kind: Kind, is_on: Bool) -> View {
  var view = self
  view.off[Int(kind)] = not is_on
  view
}

pub fn View.under(self, top: NodeId) -> View {
  claim result.book == @book and result.top == top and result.off == @off

  View { ..self, top }
}

// The view in which to look for headings. They divide the book even if they aren't read out.
pub fn View.for_headings(self) -> View {
  claim result.book == @book and result.top == @top
  claim every kind: Kind {
    result.off[Int(kind)] == (@off[Int(kind)] and kind != :heading)
  }

  @with_kind(:heading, is_on: true)
}

// The view in which to look for pages. A printed page may turn anywhere, even in a sidebar that's
// off.
pub fn View.for_pages(self) -> View {
  claim result.book == @book and result.top == @top
  claim every kind: Kind { not result.off[Int(kind)] }

  View { book: @book, top: @top }
}

// The view of just one structure's own text, without the structures inside it.
pub fn View.own_text(self, structure: NodeId) -> View {
  claim result.book == @book and result.top == structure
  claim every kind: Kind {
    result.off[Int(kind)] == (@off[Int(kind)] or kind.is_escapable)
  }

  var view = @under(structure)
  for kind in Kind.all {
    if kind.is_escapable { view.off[Int(kind)] = true }
  }

  view
}

// What a search is for. A phrase is any node that has a clip.
pub type Target =
  | phrase
  | of_kind(Kind)
  | phrase_or(Kind)
  | heading_down_to(u8)
  | page_numbered(u32)

fn Target.matches(self, node: Node) -> Bool {
  match self {
    :phrase => node.clip() is not none
    :of_kind(kind) => node.kind() == kind
    :phrase_or(kind) => node.clip() is not none or node.kind() == kind
    :heading_down_to(level) => node.kind() == :heading and node.heading_level() <= level
    :page_numbered(number) => node.kind() == :page and node.page_number() == number
  }
}

// Whether the node is shown, and is such a target.
pub fn View.has(self, target: Target, id: NodeId) -> Bool {
  claim if succeeds { result == is_target(self, target, id) }
  claim if is_under(@book, @top, id) { succeeds }

  node = @surface(id)
  @is_on(node) and target.matches(node)
}

// The first target that comes after the node, which may itself be hidden.
pub fn View.first_after(self, target: Target, id: NodeId) -> NodeId? {
  claim terminates
  claim if succeeds and result is some(found) { found > id and is_target(self, target, found) }
  claim if is_sound(@book) and is_under(@book, @top, id) { succeeds }
  claim if is_sound(@book) and succeeds {
    every other: NodeId {
      if other > id and is_target(self, target, other) { result is some(found) and found <= other }
    }
  }

  claim if is_sound(@book) and succeeds { result == first_target(self, target, id + 1) }

  var node = @surface(id)
  loop {
    invariant if is_sound(@book) {
      every other: NodeId {
        if id < other <= node.id { not is_target(self, target, other) }
      }
    }

    decreases u64.max_value() - node.id

    node = try @step_forward(node)
    if node.id > id and @is_on(node) and target.matches(node) { return node.id }
  }
}

// The last target that comes before the node, which may itself be hidden. The search goes back
// no further than `earliest`.
pub fn View.last_before(self, target: Target, id: NodeId, earliest: NodeId = 0) -> NodeId? {
  var reached = id
  @trace_back(target, id, earliest, edit reached)
}

// The same search, which leaves in `reached` how far back it got, even if a broken link stopped it.
pub fn View.trace_back(
  self,
  target: Target,
  id: NodeId,
  earliest: NodeId,
  edit reached: NodeId,
) -> NodeId? {
  claim terminates
  claim if is_under(@book, @top, id) and fails { fails :broken_link(_) }
  claim if succeeds and result is some(found) {
    earliest <= found < id and is_target(self, target, found)
  }

  claim if is_sound(@book) and is_under(@book, @top, id) { succeeds }
  claim if is_sound(@book) and succeeds {
    every other: NodeId {
      if earliest <= other < id and is_target(self, target, other) {
        result is some(found) and found >= other
      }
    }
  }

  claim if is_sound(@book) and succeeds and earliest == 0 {
    result == last_target(self, target, id - 1)
  }

  var node = @surface(id)
  loop {
    invariant @reaches(node) and node.id <= id
    invariant if is_sound(@book) {
      every other: NodeId {
        if node.id <= other < id { not is_target(self, target, other) }
      }
    }

    decreases node.id

    reached = node.id
    node = try @step_back(node)
    if node.id < earliest { return none }
    if @is_on(node) and target.matches(node) { return node.id }
  }
}

pub fn View.first_from(self, target: Target, id: NodeId) -> NodeId? {
  claim if is_sound(@book) and succeeds { result == first_target(self, target, id) }

  if @has(target, id) { id } else { @first_after(target, id) }
}

pub fn View.last_up_to(self, target: Target, id: NodeId, earliest: NodeId = 0) -> NodeId? {
  claim if is_sound(@book) and succeeds and earliest == 0 {
    result == last_target(self, target, id)
  }

  if id >= earliest and @has(target, id) { id } else { @last_before(target, id, earliest) }
}

pub fn View.last(self, target: Target) -> NodeId? {
  claim if succeeds and result is some(found) { is_target(self, target, found) }
  claim if is_sound(@book) and is_node(@book, @top) { succeeds }
  claim if is_sound(@book) and succeeds {
    every other: NodeId {
      if is_target(self, target, other) { result is some(found) and found >= other }
    }
  }

  claim if is_sound(@book) and succeeds { result == last_target(self, target, past_all()) }

  end = @last_inside(Node.read(@book, @top))
  proof closed_shows_none(self, end.id, past_all())
  @last_up_to(target, end.id)
}

// The first target that comes after the node and all that's inside it, which may be damaged.
pub fn View.first_past(self, target: Target, outer: Node) -> NodeId? {
  claim if succeeds and result is some(found) { is_target(self, target, found) }
  claim if is_sound(@book)
      and outer.book == @book
      and outer.is_as_read()
      and is_shown(self, outer.id) {
    succeeds
      and (if result is some(found) { found > outer.id and not is_under(@book, outer.id, found) })
      and every other: NodeId {
        if other >= outer.id and is_target(self, target, other) {
          if is_under(@book, outer.id, other) {
            if result is some(found) { other < found }
          } else {
            result is some(found) and found <= other
          }
        }
      }
  }

  found = @step_past(outer)
  spec end = if found is some(to) { Int(to.id) } else { past_all() }
  prove every id: NodeId {
    if is_sound(@book) and @reaches(outer) and id >= outer.id and is_shown(self, id) {
      is_under(@book, outer.id, id) == (id < end)
    }
  } by {
    enclosed_is_under(@book, outer.id, end, id)
    between_is_under(@book, outer.id, found?.id else 0, id)
    rightmost_has_the_rest(@book, @top, outer.id, id)
  }

  next = try found
  @first_from(target, next.id)
}

// Milliseconds of enabled material. This holds the longest clip for every id that there is.
pub type Total = i128 where 0 <= it <= 1 << 96

// A walk forward, which heard `ms` from the start of its first node until it stopped.
pub data Run { from: NodeId, ms: Total, stop: Stop }

pub type Stop =
  // It came to the start of the node that it was told to stop at.
  | arrived
  | found(NodeId)
  | ended
  | blocked(Damage)

// A walk in either direction got as far as `reached`, and a broken link kept it from going on.
pub data Damage { reached: NodeId, broken_link: NodeId }

// In a sound book, a run from this node finds the next target. With no target, it hears all the
// rest.
pub spec fn Run.is_from(self, view: View, id: NodeId, target: Target?) -> Bool {
  if not is_sound(view.book) { return true }
  wanted = target
    else return @stop is :ended and @ms == time_before(view, past_all()) - time_before(view, id)
  if first_target(view, wanted, id + 1) is some(next) {
    @stop == :found(next)
  } else {
    @stop is :ended
  }
}

pub spec fn Run.fits(self, view: View, target: Target?) -> Bool {
  is_under(view.book, view.top, @from)
    and (if @stop is :found(next) { is_under(view.book, view.top, next) })
    and @is_from(view, @from, target)
}

// The walk from the node, which may itself be hidden, to the view's end, a broken link or the first
// target after it. Given another such walk, it only goes over the nodes between their starts.
pub fn View.run_from(self, id: NodeId, known: Run?, target: Target? = none) -> Run {
  claim terminates
  claim if is_under(@book, @top, id) and (if known is some(other) { other.fits(self, target) }) {
    succeeds and result.fits(self, target) and result.is_from(self, id, target)
  }

  from = if known?.from == id { id } else { @surface(id).id }
  proof moves.silence(self, from, id)
  if known is some(other) {
    if other.from == from { return other }

    leg = @walk(min(from, other.from), target, until: max(from, other.from))
    if leg.stop is :arrived {
      ms = if from < other.from { other.ms + leg.ms } else { other.ms - leg.ms }
      if Total.of(ms) is some(total) { return Run { from, ms: total, stop: other.stop } }
    } else if from < other.from {
      return leg
    }
  }

  @walk(from, target, until: none)
}

fn View.walk(self, from: NodeId, target: Target?, until: NodeId?) -> Run {
  claim terminates
  claim if is_under(@book, @top, from) {
    succeeds
      and result.from == from
      and if result.stop is :arrived {
        until is some(last) and @has_walked(target, from, last, result.ms)
      } else {
        result.fits(self, target)
      }
  }

  start = @surface(from)
  proof moves.silence(self, start.id, from)
  var node = start, ms: i128 = 0
  loop {
    invariant @reaches(node) and node.id >= start.id and 0 <= ms <= (node.id - start.id) * (1 << 32)
    invariant @has_walked(target, start.id, node.id, ms)
    decreases u64.max_value() - node.id

    if @is_on(node) and node.clip() is some(clip) { ms += clip.length_ms }
    next = @step_forward(node) catch :broken_link(at) {
      return Run { from, ms, stop: :blocked(Damage { reached: node.id, broken_link: at }) }
    }

    proof moves.silence(self, node.id + 1, if next is some(to) { to.id } else { past_all() })
    node = next else return Run { from, ms, stop: :ended }
    proof can_match(self, target, node)
    if target is some(wanted) and @is_on(node) and wanted.matches(node) {
      return Run { from, ms, stop: :found(node.id) }
    }

    if node.id == until { return Run { from, ms, stop: :arrived } }
  }
}

// The node and then its ancestors, up to `top` but without it.
pub fn View.path_up(self, id: NodeId) -> List<Node> {
  claim terminates
  claim if succeeds {
    every node in result { node.book == @book and node.is_as_read() and node.id != @top }
  }

  claim if is_under(@book, @top, id) { succeeds }
  claim if succeeds { is_way_up(id, result, @top) and is_under(@book, @top, id) }

  var path = List<Node>(), node = Node.read(@book, id)
  while node.id != @top {
    invariant node.book == @book and node.is_as_read()
    invariant is_under(@book, @top, id) == is_under(@book, @top, node.id)
    invariant is_way_up(id, path, node.id) and every inner in path { inner.id != @top }
    decreases node.id

    path.push(node)
    node = node.parent() else fail Problem.unknown_node(id)
  }

  path
}

// Refuses an id from the player, unless the links above it are right and lead to `top`. Any other
// id has come from a walk, which checked them on its way down.
pub fn View.check_way_up(self, id: NodeId) {
  claim terminates
  claim if is_sound(@book) and is_node(@book, @top) {
    if is_under(@book, @top, id) { succeeds } else { fails :unknown_node(id) }
  }

  var node = Node.read(@book, id)
  while node.id != @top {
    invariant node.book == @book and node.is_as_read()
    invariant is_under(@book, @top, id) == is_under(@book, @top, node.id)
    decreases node.id

    node = believed_parent(node) else {
      // The way up has ended at another part's root, or else at a node that has lost its parent.
      fail if @spans(node.id) { Problem.broken_link(node.id) } else { Problem.unknown_node(id) }
    }
  }
}

// Whether the id's place in reading order is inside `top`, whatever is turned off.
fn View.spans(self, id: NodeId) -> Bool {
  id > @top and id <= View { book: @book, top: @top }.last_inside(Node.read(@book, @top)).id
}

pub fn View.is_on(self, node: Node) -> Bool { node.id == @top or not @off[Int(node.kind())] }

// The outermost node that's turned off and hides this one, or else this one. A walk starts there,
// and never goes inside a node that's off, so it needn't look at any node's ancestors again.
fn View.surface(self, id: NodeId) -> Node {
  claim terminates
  claim if succeeds { @reaches(result) and result.id <= id }
  claim if succeeds {
    if @is_on(result) { result.id == id } else { not is_shown(self, id) }
  }

  claim if is_under(@book, @top, id) { succeeds }
  claim if is_sound(@book) and not is_under(@book, @top, id) { fails :unknown_node(id) }
  claim if is_sound(@book) and succeeds { @shows_none(result.id, id) } by {
    if succeeds { closed_shows_none(self, result.id, id) }
  }

  var node = Node.read(@book, id)
  var surface = node
  while node.id != @top {
    invariant node.book == @book and node.is_as_read()
    invariant if is_shown(self, node.id) { @reaches(surface) }
    invariant if is_shown(self, id) { is_shown(self, node.id) }
    invariant is_under(@book, @top, id) == is_under(@book, @top, node.id)
    invariant if is_sound(@book) {
      encloses(@book, node.id, id) and encloses(@book, surface.id, id)
    }

    decreases node.id

    if not @is_on(node) { surface = node }
    node = node.parent() else fail Problem.unknown_node(id)
  }

  surface
}

fn View.step_forward(self, from: Node) -> Node? {
  claim terminates
  claim if fails { fails :broken_link(_) }
  claim if succeeds and result is some(to) {
    to.id > from.id and if @reaches(from) { @reaches(to) }
  }

  claim if @reaches(from) and is_sound(@book) {
    succeeds and @shows_none(from.id, if result is some(to) { to.id } else { past_all() })
  }

  proof enters(self, from.id, from.links.first_child else 0)
  if @is_on(from) and from.first_child() is some(child) { return child }

  next = @step_past(from)
  proof closed_shows_none(self, from.id, if next is some(to) { to.id } else { past_all() })
  next
}

// The first node after this one and all that's inside it.
fn View.step_past(self, from: Node) -> Node? {
  claim terminates
  claim if fails { fails :broken_link(_) }
  claim if succeeds and result is some(to) {
    to.id > from.id and if @reaches(from) { @reaches(to) }
  }

  claim if @reaches(from) and is_sound(@book) {
    succeeds
      and if result is some(to) {
        encloses(@book, from.id, to.id) and to.links.parent is some(parent) and parent < from.id
      } else {
        is_rightmost(@book, @top, from.id)
      }
  }

  var node = from
  while node.id != @top {
    invariant if @reaches(from) { @reaches(node) }
    invariant if @reaches(from) and is_sound(@book) {
      encloses(@book, node.id, from.id + 1) and is_rightmost(@book, node.id, from.id)
    }

    decreases node.id

    proof can_follow(node)
    if node.next() is some(next) {
      if next.id <= from.id { fail Problem.broken_link(node.id) }
      return next
    }

    proof climbs(@book, node.id, node.links.parent else 0)
    node = node.parent_of_last() else fail Problem.broken_link(node.id)
  }

  none
}

fn View.step_back(self, from: Node) -> Node? {
  claim if fails { fails :broken_link(_) }
  claim if @reaches(from) and succeeds and result is some(to) { @reaches(to) and to.id < from.id }
  claim if @reaches(from) and is_sound(@book) {
    succeeds and if result is some(to) { @shows_none(to.id, from.id) } else { from.id == @top }
  }

  // Nothing that's shown lies between a first child and its parent.
  proof enters(self, from.links.parent else 0, from.id)
  if from.id == @top { return none }

  previous = from.previous() else return from.parent_of_first()
  last = @last_inside(previous)
  proof closed_shows_none(self, last.id, from.id)
  if last.id >= from.id { fail Problem.broken_link(from.id) }
  last
}

// The last node that a walk through this one comes to.
fn View.last_inside(self, outer: Node) -> Node {
  claim terminates
  claim if fails { fails :broken_link(_) }
  claim if succeeds and @reaches(outer) { @reaches(result) }
  claim if @reaches(outer) and is_sound(@book) {
    succeeds
      and result.id >= outer.id
      and encloses(@book, outer.id, result.id + 1)
      and @is_closed(outer.id, result.id, past_all())
  }

  var node = outer
  while @is_on(node) and node.last_child() is some(child) {
    invariant if @reaches(outer) { @reaches(node) and node.id >= outer.id }
    invariant if @reaches(outer) and is_sound(@book) {
      encloses(@book, outer.id, node.id + 1)
        and is_rightmost(@book, outer.id, node.id)
        and node.last_child() succeeds
    }

    decreases u64.max_value() - node.id

    node = child
  }

  node
}
