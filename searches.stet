// Searches back for the latest heading or page. Given the last such search, it doesn't go over the
// same nodes again.

import ./document { NodeId }
import ./landings { last_target }
import ./nodes { Node }
import ./rules { is_sound, is_under }
import ./walk { Damage, Target, View }

// A node that has lost both its child links is hollow: it looks empty, so a walk from outside
// passes over all that's in it, and only a bookmark leads in. What a search found in one region
// therefore says nothing about another.
pub type Region = whole_book | in_hollow(NodeId)

// The region of the first node on a path up.
pub fn Region.along(path: [Node]) -> Region {
  inner = path.first() else return :whole_book
  hollow =
    path.first_where(node => node.id != inner.id and node.is_childless()) else return :whole_book
  :in_hollow(hollow.id)
}

// Where a search starts.
pub data Origin { node: NodeId, region: Region }

// How a search or a count ended.
pub type Finding<T: Plain> = found(T) | nothing | blocked(Damage)

pub fn Finding.value(self) -> T? {
  if self is :found(value) { value } else { none }
}

pub fn Finding.broken_link(self) -> NodeId? {
  if self is :blocked(damage) { damage.broken_link } else { none }
}

// The last target up to a node.
pub data Search { from: Origin, finding: Finding<NodeId> }

// The search came to no damage, and found just this.
pub spec fn has_found(finding: Finding<NodeId>, expected: NodeId?) -> Bool {
  if expected is some(id) { finding == :found(id) } else { finding is :nothing }
}

pub spec fn is_up_to_date(view: View, target: Target, last: Search?) -> Bool {
  known = last else return true
  (if known.finding is :found(id) { is_under(view.book, view.top, id) })
    and if is_sound(view.book) {
      has_found(known.finding, last_target(view, target, known.from.node))
    }
}

pub fn search(view: View, target: Target, from: Origin, last: Search?) -> Search {
  claim if is_under(view.book, view.top, from.node) {
    succeeds and if is_up_to_date(view, target, last) { is_up_to_date(view, target, result) }
  }

  claim if succeeds and is_sound(view.book) and is_up_to_date(view, target, result) {
    has_found(result.finding, last_target(view, target, from.node))
  }

  var earliest: NodeId = 0, otherwise: Finding<NodeId> = :nothing
  if last is some(known) and known.from.region == from.region and known.got_back_to(from.node) {
    if from.node <= known.from.node { return known }
    (earliest, otherwise) = (known.from.node, known.finding)
  }

  var reached = from.node
  {
    if view.has(target, from.node) { return Search { from, finding: :found(from.node) } }
    found = view.trace_back(target, from.node, earliest, edit reached)
      else return Search { from, finding: otherwise }
    Search { from, finding: :found(found) }
  } catch :broken_link(broken_link) {
    Search { from, finding: :blocked(Damage { reached, broken_link }) }
  }
}

// Whether the search ended at the id or before it.
fn Search.got_back_to(self, id: NodeId) -> Bool {
  match @finding {
    :found(target) => target <= id
    :nothing => true
    :blocked(damage) => damage.reached <= id
  }
}
