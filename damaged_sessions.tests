// Random listening sessions in books with random damage.

import random
import ./document { Document, Kind }
import ./place { Place }
import ./sample_books { Book, Entry, boxes, lists_and_tables }
import ./steps { Outcome, Step, jumps }
import ./talkbook { Bookmark, Cue, Playback, Reader }
import ./times { Span, Times }

test "in a damaged book, a refusal changes nothing and play never goes back" (seed: u64) {
  var rng = random.new(seed)
  var book = Book.generate(edit rng)
  size = book.links.size
  for _ in 0..=rng.below(4) { book.damage(rng.below(size), edit rng) }

  with Document = book {
    var reader = Reader.open(1, book.ids[0]) catch _ { return }
    for _ in 0..100 {
      step = Step.generate(edit rng, book)
      before = copy reader
      answer = step.attempt(edit reader)
      if answer is :refused(_) { expect reader == before }
      expect answer is not :refused(:changed_clip(_))
      expect_damage_named(reader.times(step.small))
      if step.move == :next_phrase and answer is :moved(:play(cue)) {
        if (before.current() catch _ { continue }) is :play(last) and last.place.open_notes == 0 {
          expect cue.node > last.node
        }
      }
    }
  }
}

fn Times.figures(self) -> List<u64?> {
  var figures: List<u64?> = [@book.behind_ms, @book.ahead_ms, @percent.map(n => u64(n))]
  for part in [@chapter, @note] {
    if part is some(span) { figures.extend([span.behind_ms, span.ahead_ms]) }
  }

  figures
}

fn expect_damage_named(times: Times) {
  expect (times.broken_link is not none) == times.figures().any(figure => figure is none)
}

// The answer is the sound book's, except that a place which reports damage may leave out the parts
// that have to be searched for. It has to lack one of them.
fn expect_same(answer: Outcome, sound: Outcome) {
  if answer is :moved(:play(cue)) and cue.place.broken_link is not none {
    :moved(:play(expected)) = sound else panic("the sound book has no cue here")
    expect cue.place.heading is none
      or cue.place.page is none
      or expected.place != Place { ..cue.place, broken_link: none }
    expect expected == Cue {
      ..cue,
      place: Place {
        ..cue.place,
        heading: cue.place.heading else expected.place.heading,
        page: cue.place.page else expected.place.page,
        item: cue.place.item else expected.place.item,
        row: cue.place.row else expected.place.row,
        column: cue.place.column else expected.place.column,
        broken_link: none,
      },
    }
  } else {
    expect answer == sound
  }
}

// A reader of a damaged book, and one that keeps up with it in the sound book.
data Readers { damaged_book: Book, sound_book: Book, damaged: Reader, sound: Reader }

// Expects both to start at the same place. Returns none if damage keeps the book from opening.
fn Readers.open(damaged_book: Book, sound_book: Book) -> Readers? {
  root = sound_book.ids[0]
  damaged = with Document = damaged_book {
    Reader.open(1, root) catch :broken_link(_) { return none }
  }

  sound = with Document = sound_book { Reader.open(1, root) }
  first = with Document = damaged_book { damaged.current() }
  expect_same(:moved(first), :moved(with Document = sound_book { sound.current() }))
  Readers { damaged_book, sound_book, damaged, sound }
}

// Both take the step and give the same answer, unless it's refused for the damage.
fn Readers.expect_same_step(edit self, step: Step) {
  answer = with Document = @damaged_book { step.attempt(edit @damaged) }
  if step.move == :go_to and @damaged_book.missing.has(step.node) {
    expect answer == :refused(:unknown_node(step.node))
  } else if answer is not :refused(:broken_link(_)) {
    expect_same(answer, with Document = @sound_book { step.attempt(edit @sound) })
  }
}

// A link that's lost must not silently take a chapter with it, in either direction.
test "one damaged link is reported, or else makes no difference" (seed: u64) {
  var rng = random.new(seed)
  book = Book.generate(edit rng)
  size = book.links.size
  for _ in 0..20 {
    var damaged = copy book
    damaged.damage(rng.below(size), edit rng)
    var readers = Readers.open(damaged, book) else continue
    for _ in 0..20 { readers.expect_same_step(Step.generate(edit rng, book)) }
  }
}

// Each figure is the sound book's, or else is left out with the damage named.
fn expect_same_times(times: Times, sound: Times) {
  expect_damage_named(times)
  expect times.figures().size == sound.figures().size
  for at, figure in times.figures() { expect figure is none or figure == sound.figures()[at] }
}

test "however much is lost, an answer is the sound book's or tells of the damage" (seed: u64) {
  var rng = random.new(seed)
  for _ in 0..20 {
    var book = Book.generate_any(edit rng)
    var damaged = copy book
    damaged.wear(edit rng)

    // The exceptions are a node without either child link, and a reference without its note.
    for at, links in copy book.links {
      if damaged.is_hollow(at) { damaged.links[at].first_child = links.first_child }
      if links.note is some(note) and damaged.missing.has(note) { book.links[at].note = none }
    }

    var readers = Readers.open(damaged, book) else continue
    for _ in 0..30 {
      step = Step.generate(edit rng, book)
      readers.expect_same_step(step)

      times = with Document = damaged { readers.damaged.times(step.small) }
      var expected = with Document = book { readers.sound.times(step.small) }

      // In a followed note, damage can hide that the book's own text has nothing enabled.
      nothing = Span { behind_ms: 0, ahead_ms: 0 }
      if expected.book == nothing and expected.note is not none and times.book != nothing {
        expected.chapter = nothing
      }

      expect_same_times(times, expected)
    }
  }
}

// How long it takes to listen on to the end of the book. Returns none if damage stops play.
fn time_to_listen(take reader: Reader) -> u64? {
  var total: u64 = 0, answer = reader.current()
  while answer is :play(cue) {
    total += cue.clip.length_ms - cue.offset_ms
    answer = reader.next_phrase() catch :broken_link(_) { return none }
  }

  total
}

// What the listener would hear next in the book's own text. At the end of a clip that's the next
// one, which damage may keep them from.
fn next_moment(take reader: Reader) -> Outcome {
  {
    if reader.bookmark() is some(bookmark) { _ = reader.go_to(bookmark.node, bookmark.offset_ms) }
    :moved(reader.skip_ahead(0))
  } catch problem {
    :refused(problem)
  }
}

test "with one damaged link, a time is right or left out, whatever was asked before" (seed: u64) {
  var rng = random.new(seed)
  book = if each(true, false) { Book.generate(edit rng) } else { Book.generate_of(edit rng, boxes) }
  var damaged = copy book
  damaged.damage(rng.below(book.links.size), edit rng)

  var sound = with Document = book { Reader.open(1, book.ids[0]) }
  with Document = damaged {
    var reader = Reader.open(1, book.ids[0]) catch :broken_link(_) { return }
    var never_asked = copy reader
    for _ in 0..60 {
      step = Step.generate(edit rng, book)
      answer = step.attempt(edit reader)
      expect step.attempt(edit never_asked) == answer
      if answer is :refused(:broken_link(_)) { continue }

      expected = with Document = book {
        _ = step.attempt(edit sound)
        sound.times(step.small)
      }

      var afresh = copy never_asked
      times = reader.times(step.small)
      expect times == afresh.times(step.small)
      expect_same_times(times, expected)
      if reader.current() is :play(cue) and cue.place.open_notes == 0 {
        expect times.book.ahead_ms == time_to_listen(reader)
      }

      if times.book.behind_ms is some(ms) {
        expect Step { ..step, move: :go_to_time, ms }.attempt(edit afresh) == next_moment(reader)
      }
    }
  }
}

test "damage before or after a section leaves its chapter's times alone" (seed: u64) {
  var rng = random.new(seed)
  pattern = Book.generate_of(edit rng, boxes)
  heading = Entry { kind: :heading, depth: 2, length_ms: 5, number: 1 }
  inside = pattern.entries[1..].map(entry => Entry { ..entry, depth: entry.depth + 1, number: 2 })
  section = [Entry { kind: :section, depth: 1 }, heading] + inside
  book = Book { ..pattern, entries: [pattern.entries[0]] + section }.repeated(3)
  if inside.is_empty() { return }

  var damaged = copy book
  for nth in [0, 2] {
    damaged.damage(nth * section.size + 3 + rng.below(inside.size), edit rng)
  }

  var sound = with Document = book { Reader.open(1, 0) }
  var reader = with Document = damaged { Reader.open(1, 0) }
  for id in book.ids[1 + section.size..1 + 2 * section.size] {
    expected = with Document = book {
      if sound.go_to(id, 0) is :play(cue) and cue.node > 2 * section.size { continue }
      sound.times(1)
    }

    with Document = damaged {
      _ = reader.go_to(id, 0)
      expect reader.times(1).chapter == expected.chapter
    }
  }
}

test "a heading doesn't depend on the way to its place, even with a damaged link" (seed: u64) {
  var rng = random.new(seed)
  var book = Book.generate_of(edit rng, boxes)
  book.damage(rng.below(book.links.size), edit rng)

  with Document = book {
    opened = Reader.open(1, book.ids[0]) catch :broken_link(_) { return }
    var reader = copy opened
    for _ in 0..100 {
      step = Step.generate(edit rng, book)
      if step.move == :set_enabled { continue }
      :moved(:play(cue)) = step.attempt(edit reader) else continue
      bookmark = reader.bookmark() else panic("a cue has no bookmark")

      var direct = copy opened
      answer = direct.go_to(bookmark.node, 0) catch :broken_link(_) { continue }
      expect answer is :play(other) and other.place.heading == cue.place.heading
    }
  }
}

// The reader at the same place, with nothing left of how it got there. Turning a kind off and on
// has it find everything again.
fn Reader.afresh(take self, book: Book) -> Reader {
  unused = Kind.all.first_where(kind => book.entries.all(entry => entry.kind != kind))
  for is_on in [false, true] {
    _ = @set_enabled(unused else panic("every kind is used"), is_on)
  }

  self
}

test "a place and its times report the same damage, however the listener got there" (seed: u64) {
  var rng = random.new(seed)
  is_worn = each(true, false)
  for _ in 0..10 {
    book = Book.generate_any(edit rng)
    var damaged = copy book
    if is_worn {
      damaged.wear(edit rng)
    } else {
      damaged.damage(rng.below(book.ids.size), edit rng)
    }

    with Document = damaged {
      var reader = Reader.open(1, book.ids[0]) catch :broken_link(_) { continue }
      for _ in 0..40 {
        var step = Step.generate(edit rng, book)
        if rng.below(2) == 0 { (step.move, step.offset_ms) = (:go_to, 0) }
        :moved(answer) = step.attempt(edit reader) else continue

        var fresh = reader.afresh(book)
        expect answer == fresh.current()
        expect reader.times(step.small) == fresh.times(step.small)
      }
    }
  }
}

test "a jump that's undone, or two undos, make no difference, even in a damaged book" (seed: u64) {
  var rng = random.new(seed)
  var book = match each(0..3) {
    0 => Book.generate(edit rng)
    1 => Book.generate_of(edit rng, boxes)
    else => Book.generate_of(edit rng, lists_and_tables)
  }

  for _ in 0..each(0..3) { book.damage(rng.below(book.links.size), edit rng) }

  with Document = book {
    var reader = Reader.open(1, book.ids[0]) catch _ { return }
    var undisturbed = copy reader
    for _ in 0..40 {
      step = Step.generate(edit rng, book)
      if step.move != :undo_jump {
        expect step.attempt(edit reader) == step.attempt(edit undisturbed)
      }

      detour = Step {
        ..Step.generate(edit rng, book),
        move: rng.choice(jumps + [:undo_jump]) else :go_to,
      }

      if detour.attempt(edit reader) is :moved(_) {
        expect reader.undo_jump() == undisturbed.current()
      }

      expect reader.times(step.small) == undisturbed.times(step.small)
    }
  }
}

test "all that comes after a damaged node can still be heard" (seed: u64) {
  var rng = random.new(seed)
  book = Book.generate(edit rng)
  for at in 0..book.entries.size {
    var damaged = copy book
    damaged.damage(at, edit rng)
    phrases = book.ids[book.end_of(at)..].filter(id => book.has_clip(book.index_of(id)))

    with Document = damaged {
      // A book doesn't open if the way to its first phrase is broken.
      var reader = Reader.open(1, book.ids[0]) catch :broken_link(_) { continue }
      for id in reverse phrases { expect reader.go_to(id, 0) is :play(cue) and cue.node == id }
      for id in phrases {
        expect reader.current() is :play(cue) and cue.node == id
        if id != phrases.last() { _ = reader.next_phrase() }
      }
    }
  }
}

test "whatever else is damaged, a whole part can be reached and heard both ways" (seed: u64) {
  var rng = random.new(seed)
  is_worn = each(true, false)
  for _ in 0..20 {
    book = Book.generate(edit rng)
    var damaged = copy book
    if is_worn { damaged.wear(edit rng) } else { damaged.mix_up_parents(edit rng) }
    indexes = List.filled_by(book.ids.size, at => at)
    whole = indexes.filter(at => {
      indexes.all(outer => not (outer <= at < book.end_of(outer)) or damaged.is_whole(outer, book))
    })

    with Document = damaged {
      var reader = Reader.open(1, book.ids[0]) catch :broken_link(_) { continue }
      for at in whole {
        id = book.ids[at]
        if book.has_clip(at) { expect reader.go_to(id, 1) is :play(cue) and cue.node == id }

        inside = indexes[at..book.end_of(at)]
        phrases = inside.filter(inner => book.has_clip(inner)).map(inner => book.ids[inner])
        if phrases.is_empty() or not inside.all(inner => whole.has(inner)) { continue }
        expect reader.go_to(id, 0) is :play(cue) and cue.node == phrases[0]
        for next in phrases[1..] {
          expect reader.next_phrase() is :play(cue) and cue.node == next
        }

        for previous in reverse phrases[..phrases.size - 1] {
          expect reader.previous_phrase() is :play(cue) and cue.node == previous
        }
      }
    }
  }
}

fn Playback.moment(self) -> Bookmark? {
  :play(cue) = self else return none
  Bookmark { node: cue.node, offset_ms: cue.offset_ms }
}

test "nothing that's lost inside a structure hinders escaping it" (seed: u64) {
  var rng = random.new(seed)
  book = Book.generate_any(edit rng)
  for at in 1..book.entries.size {
    if not book.entries[at].kind.is_escapable { continue }
    var worn = copy book, damaged = copy book
    worn.wear(edit rng)
    damaged.links[at].first_child = worn.links[at].first_child
    damaged.links[at].last_child = worn.links[at].last_child
    for inner in at + 1..book.end_of(at) {
      damaged.links[inner] = worn.links[inner]
      if rng.below(6) == 0 { damaged.remove(inner) }
    }

    has_hollow = List.filled_by(book.ids.size, n => n).any(n => damaged.is_hollow(n))

    // The listener is in the structure's own text, and not in another one inside it.
    for inner in at..book.end_of(at) {
      is_nested = List
        .filled_by(inner - at, n => at + 1 + n)
        .any(outer => book.entries[outer].kind.is_escapable and inner < book.end_of(outer))
      if is_nested or not book.has_clip(inner) { continue }

      answer = with Document = damaged {
        var reader = Reader.open(1, book.ids[0]) catch :broken_link(_) { break }
        _ = reader.go_to(book.ids[inner], 0) catch _ { continue }
        reader.escape()
      }

      with Document = book {
        var sound = Reader.open(1, book.ids[0])
        _ = sound.go_to(book.ids[inner], 0)
        expected = sound.escape()
        expect answer.moment() == expected.moment()

        // A node without either child link may hide a page from the description.
        if not has_hollow { expect_same(:moved(answer), :moved(expected)) }
      }
    }
  }
}
