// How much work the moves take, counted in the questions that the player is asked.

import random
import ./document { Document, Kind, NodeId }
import ./listening { place_of, reader_jumped_to, reader_played_to }
import ./sample_books { Book, Link, boxes }
import ./talkbook { Reader }
import ./times { Span }

test "a step in a long list doesn't count its items all over again" {
  with Document = Book.parse(
    "list\n" + "  list_item 100ms\n".repeat(500) + """
        page turn 100ms
        list_item before_last 100ms
        list_item last 100ms
      """
  ) {
    is_forward = each(true, false)
    var reader = reader_played_to(if is_forward { "turn" } else { "last" })
    asked = Document.neighbors.calls.size
    answer = if is_forward { reader.next_phrase() } else { reader.previous_phrase() }
    expect place_of(answer).item == 501
    expect Document.neighbors.calls.size - asked < 40
  }
}

test "a step in a long note doesn't measure it again, even after a note inside it" {
  with Document = Book.parse(
    "note_reference ref 100ms ->long\nnote short 100ms\nnote long\n"
      + "  phrase 100ms\n    note_reference ->short\n".repeat(200)
  ) {
    var reader = reader_jumped_to("ref")
    _ = reader.follow_note()
    _ = reader.skip_ahead(10_000)
    _ = reader.times(1)
    _ = reader.follow_note()
    expect reader.times(1).note == Span { behind_ms: 0, ahead_ms: 100 }
    _ = reader.escape()

    is_forward = each(true, false)
    _ = if is_forward { reader.next_phrase() } else { reader.previous_phrase() }
    asked = Document.neighbors.calls.size
    behind_ms: u64 = if is_forward { 10_100 } else { 9900 }
    expect reader.times(1).note == Span { behind_ms, ahead_ms: 20_000 - behind_ms }
    expect Document.neighbors.calls.size - asked < 40
  }
}

test "a step back doesn't search all the way to a lost link again" {
  var damaged = Book.parse("list\n" + "  list_item 100ms\n".repeat(500))
  lost = damaged.ids[10]
  damaged.set_link(10, :previous, none)
  with Document = damaged {
    var reader = Reader.open(1, 0)
    _ = reader.go_to(damaged.ids[500], 0)
    asked = Document.neighbors.calls.size
    place = place_of(reader.previous_phrase())
    expect (place.item, place.broken_link) == (none, lost)
    expect Document.neighbors.calls.size - asked < 40
  }
}

test "a bookmark in a node that has lost its parent doesn't go over all the siblings before it" {
  var damaged = Book.parse("heading 100ms\npage 100ms\nphrase 100ms\n".repeat(100))
  for at in [298, 299] { damaged.set_link(at, :parent, none) }
  with Document = damaged {
    var reader = Reader.open(1, 0)
    _ = reader.go_to(damaged.ids[297], 0)
    asked = Document.neighbors.calls.size
    expect reader.go_to(damaged.ids[298], 0) is :play(cue) and cue.node == damaged.ids[298]
    expect Document.neighbors.calls.size - asked < 60
  }
}

fn Reader.ask(edit self) {
  for level in 1..=2 { _ = @times(u8(level)) }
}

// How often the player is asked for neighbors, in stepping to the end and back through such a book.
fn work_of_stepping(pattern: Book, times: Int, off: Kind, is_asking: Bool) -> Int {
  with Document = pattern.repeated(times) {
    asked = Document.neighbors.calls.size
    var reader = Reader.open(1, 0), answer = reader.set_enabled(off, false), steps = 0
    while answer is :play(_) {
      answer = reader.next_phrase()
      if is_asking { reader.ask() }
      steps += 1
    }

    for _ in 0..steps {
      _ = reader.previous_phrase()
      if is_asking { reader.ask() }
    }

    Document.neighbors.calls.size - asked
  }
}

test "each further stretch of a book adds the same work, in either direction" (seed: u64) {
  var rng = random.new(seed)
  pattern = if each(true, false) {
    Book.generate(edit rng)
  } else {
    Book.generate_of(edit rng, boxes)
  }

  off = pattern.entries[rng.below(pattern.entries.size)].kind
  is_asking = each(false, true)
  work = [2, 3, 4].map(times => work_of_stepping(pattern, times, off, is_asking))
  expect work[2] - work[1] == work[1] - work[0]
}

// Which of a pattern's copies have lost a link.
type Loss = early | late | everywhere

// The same work, with questions, in a book where some of the pattern's nodes have lost these
// links. Where a step is refused, the listener goes past the damage by a bookmark.
fn work_past_damage(pattern: Book, times: Int, off: Kind, loss: Loss, lost: [(Int, Link)]) -> Int {
  book = pattern.repeated(times)
  var damaged = copy book
  for nth in 0..times {
    if loss == :everywhere or nth == (if loss == :early { 1 } else { times - 2 }) {
      for (at, link) in lost {
        damaged.set_link(at + nth * (pattern.entries.size - 1), link, none)
      }
    }
  }

  var phrases = List<NodeId>()
  opened = with Document = book {
    var reader = Reader.open(1, 0), answer = reader.set_enabled(off, false)
    first = copy reader
    while answer is :play(cue) {
      phrases.push(cue.node)
      answer = reader.next_phrase()
    }

    first
  }

  with Document = damaged {
    asked = Document.neighbors.calls.size
    var reader = opened
    for step, id in phrases + phrases.reversed() {
      if step == 0 or step == phrases.size { continue }
      _ = (if step < phrases.size {
        reader.next_phrase()
      } else {
        reader.previous_phrase()
      }) catch _ {
        reader.go_to(id, 0) catch :broken_link(_) { continue }
      }

      reader.ask()
    }

    Document.neighbors.calls.size - asked
  }
}

test "each further stretch adds the same work in a damaged book too" (seed: u64) {
  var rng = random.new(seed)
  pattern = if rng.below(2) == 0 {
    Book.generate(edit rng)
  } else {
    Book.generate_of(edit rng, boxes)
  }

  if pattern.entries.size == 1 { return }

  off = pattern.entries[rng.below(pattern.entries.size)].kind
  loss = Loss.all[rng.below(3)]
  var lost = List<(Int, Link)>()
  for _ in 0..=rng.below(4) {
    lost.push((1 + rng.below(pattern.entries.size - 1), Link.all[rng.below(5)]))
  }

  work = [5, 6, 7].map(times => work_past_damage(pattern, times, off, loss, lost))
  expect work[2] - work[1] == work[1] - work[0]
}
