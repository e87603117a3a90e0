// Random listening sessions in random books.

import random
import ./document { Document, Kind, NodeId, Problem }
import ./model { Model }
import ./place { Place }
import ./sample_books { Book, Entry, Link }
import ./talkbook { Bookmark, Cue, Playback, Reader }
import ./times { Span, Times }

type Move =
  | played_to
  | next_phrase
  | previous_phrase
  | rewind
  | skip_ahead
  | follow_note
  | escape
  | next_heading
  | previous_heading
  | next_page
  | previous_page
  | go_to_page
  | go_to
  | go_to_time
  | go_to_percent
  | undo_jump
  | set_enabled

const jumps: List<Move> = [
  :next_heading,
  :previous_heading,
  :next_page,
  :previous_page,
  :go_to_page,
  :go_to,
  :go_to_time,
  :go_to_percent,
]

// A move uses whichever of the arguments it needs.
data Step {
  move: Move,
  small: u8,
  offset_ms: u32,
  ms: u64,
  percent: u32,
  node: NodeId,
  kind: Kind,
  is_enabled: Bool,
}

fn Step.generate(edit rng: random.Rng, book: Book) -> Step {
  length_ms = Int(book.entries[rng.below(book.entries.size)].length_ms else 0)
  Step {
    move: if rng.below(4) == 0 { :follow_note } else { Move.all[rng.below(Move.all.size)] },
    small: u8(rng.below(4)),
    offset_ms: u32([rng.below(4), rng.below(length_ms + 1), length_ms][rng.below(3)]),
    ms: if rng.below(16) == 0 { u64.max_value() } else { u64(rng.below(4 * length_ms + 16)) },
    percent: u32([rng.below(101), 0, 100, 101, 256 + rng.below(101)][max(0, rng.below(10) - 5)]),
    node: book.random_id(edit rng),
    kind: book.entries[rng.below(book.entries.size)].kind,
    is_enabled: rng.below(3) > 0,
  }
}

// Among long clips, a random time would never come within a millisecond of a phrase's edge.
fn Step.aim_at_edge(edit self, edit rng: random.Rng, model: Model) {
  var from = copy model
  if @move == :go_to_time { from.go_to_time(0) }
  edges = from.edges(is_past: @move == :rewind)
  @ms = u64(max(0, edges[rng.below(edges.size)] + rng.below(3) - 1))
}

fn Step.on_reader(self, edit reader: Reader) -> Playback {
  match @move {
    :played_to => {
      reader.played_to(@offset_ms)
      reader.current()
    }
    :next_phrase => reader.next_phrase()
    :previous_phrase => reader.previous_phrase()
    :rewind => reader.rewind(@ms)
    :skip_ahead => reader.skip_ahead(@ms)
    :follow_note => reader.follow_note()
    :escape => reader.escape()
    :next_heading => reader.next_heading(@small)
    :previous_heading => reader.previous_heading(@small)
    :next_page => reader.next_page()
    :previous_page => reader.previous_page()
    :go_to_page => reader.go_to_page(@small)
    :go_to => reader.go_to(@node, @offset_ms)
    :go_to_time => reader.go_to_time(@ms)
    :go_to_percent => reader.go_to_percent(@percent)
    :undo_jump => reader.undo_jump()
    :set_enabled => reader.set_enabled(@kind, @is_enabled)
  }
}

fn Step.on_model(self, edit model: Model) {
  left = model.stack
  match @move {
    :played_to => model.played_to(@offset_ms)
    :next_phrase => model.next_phrase()
    :previous_phrase => model.previous_phrase()
    :rewind => model.rewind(@ms)
    :skip_ahead => model.skip_ahead(@ms)
    :follow_note => model.follow_note()
    :escape => model.escape()
    :next_heading => model.jump_ahead(model.headings(@small))
    :previous_heading => model.jump_back(model.headings(@small))
    :next_page => model.jump_ahead(model.pages())
    :previous_page => model.jump_back(model.pages())
    :go_to_page => {
      page = model.pages().first_where(node => model.book.entries[node].number == @small)
      model.jump(page)
    }
    :go_to => model.go_to(@node, @offset_ms)
    :go_to_time => model.go_to_time(@ms)
    :go_to_percent => model.go_to_percent(@percent)
    :undo_jump => model.undo_jump()
    :set_enabled => model.set_enabled(@kind, @is_enabled)
  }

  if jumps.has(@move) { model.remembered = left }
}

type Outcome = moved(Playback) | refused(Problem)

fn Step.attempt(self, edit reader: Reader) -> Outcome {
  answer = @on_reader(edit reader) catch problem { return :refused(problem) }
  :moved(answer)
}

fn Step.refusal(self, edit model: Model) -> Problem? {
  @on_model(edit model) catch problem { return problem }
  none
}

test "a reader agrees with a plain model" (seed: u64) {
  var rng = random.new(seed)
  compare_with_model(Book.generate(edit rng), edit rng)
}

// Among all the kinds, a table is too seldom inside a cell, or an item beside many others.
const lists_and_tables: List<Kind> = [
  :list,
  :list_item,
  :table,
  :table,
  :row,
  :row,
  :cell,
  :cell,
  :note_reference,
]

test "a reader agrees with the model in a book of nested lists and tables" (seed: u64) {
  var rng = random.new(seed)
  compare_with_model(Book.generate_of(edit rng, lists_and_tables), edit rng)
}

// Among all the kinds, several silent references too seldom follow one phrase.
test "a reader agrees with the model in running text that's mostly silent" (seed: u64) {
  var rng = random.new(seed)
  kinds: List<Kind> = [:paragraph, :phrase, :phrase, :page, :note_reference, :note_reference]
  compare_with_model(Book.generate_of(edit rng, kinds, silent: 2), edit rng)
}

// Among all the kinds, a heading is too seldom in one structure inside another.
const boxes: List<Kind> = [:heading, :heading, :sidebar, :list, :note, :paragraph, :note_reference]

test "a reader agrees with the model in a book of headings in nested structures" (seed: u64) {
  var rng = random.new(seed)
  compare_with_model(Book.generate_of(edit rng, boxes), edit rng)
}

fn any_book(edit rng: random.Rng) -> Book {
  match rng.below(4) {
    0 => Book.generate(edit rng)
    1 => Book.generate_of(edit rng, boxes)
    2 => Book.generate_of(edit rng, lists_and_tables)
    else =>
      Book.generate_of(edit rng, [:list, :list_item, :list_item, :row, :cell, :heading, :page])
  }
}

test "a reader agrees with the model where a sibling can tell each lost parent" (seed: u64) {
  var rng = random.new(seed)
  var book = any_book(edit rng)
  book.lose_parents(edit rng)
  compare_with_model(book, edit rng)
}

fn compare_with_model(book: Book, edit rng: random.Rng) {
  // A player may open just one part of its document, whose notes may be outside that part.
  parents = book.links.filter_map(links => links.parent)
  root = if rng.below(3) == 0 { rng.choice(parents) else book.ids[0] } else { book.ids[0] }

  with Document = book {
    var reader = Reader.open(1, root), model = Model { book, root: book.index_of(root) }
    model.go_to(root, 0)
    for _ in 0..100 {
      var step = Step.generate(edit rng, book)
      if step.move is :rewind | :skip_ahead | :go_to_time and rng.below(2) == 0 {
        step.aim_at_edge(edit rng, model)
      }

      answer = step.attempt(edit reader)
      if step.refusal(edit model) is some(problem) {
        expect answer == :refused(problem)
      } else {
        expect answer == :moved(reader.current())
      }

      // Not every move is followed by a question, so that the last one may have been far away.
      level = u8(rng.below(4))
      if rng.below(3) > 0 { expect reader.times(level) == model.times(level) }

      expect reader.bookmark() == model.stack.first()
        .map(at => Bookmark { node: book.ids[at.node], offset_ms: u32(at.offset) })

      if model.stack.last() is some(at) {
        :play(cue) = reader.current() else panic("the book ended early")
        expect (cue.node, Int(cue.offset_ms)) == (book.ids[at.node], at.offset)
        expect cue.clip == Document.clip(1, cue.node)
        expect cue.place == model.place()
      } else {
        expect reader.current() is :end_of_book
      }
    }
  }
}

fn Book.damage(edit self, at: Int, edit rng: random.Rng) {
  wrong: NodeId? = if rng.below(5) == 0 { none } else { @random_id(edit rng) }
  @set_link(at, Link.all[rng.below(5)], wrong)
}

test "in a damaged book, a refusal changes nothing and play never goes back" (seed: u64) {
  var rng = random.new(seed)
  var book = Book.generate(edit rng)
  size = book.links.size
  for _ in 0..=rng.below(4) { book.damage(rng.below(size), edit rng) }

  with Document = book {
    var reader = Reader.open(1, book.ids[0]) catch _ { return }
    for _ in 0..100 {
      step = Step.generate(edit rng, book)
      before = copy reader
      answer = step.attempt(edit reader)
      if answer is :refused(_) { expect reader == before }
      expect answer is not :refused(:changed_clip(_))
      expect_damage_named(reader.times(step.small))
      if step.move == :next_phrase and answer is :moved(:play(cue)) {
        if (before.current() catch _ { continue }) is :play(last) and last.place.open_notes == 0 {
          expect cue.node > last.node
        }
      }
    }
  }
}

fn Times.figures(self) -> List<u64?> {
  var figures: List<u64?> = [@book.behind_ms, @book.ahead_ms, @percent.map(n => u64(n))]
  for part in [@chapter, @note] {
    if part is some(span) { figures.extend([span.behind_ms, span.ahead_ms]) }
  }

  figures
}

fn expect_damage_named(times: Times) {
  expect (times.broken_link is not none) == times.figures().any(figure => figure is none)
}

// The answer is the sound book's, except that a place which reports damage may leave out the parts
// that have to be searched for. It has to lack one of them.
fn expect_same(answer: Outcome, sound: Outcome) {
  if answer is :moved(:play(cue)) and cue.place.broken_link is not none {
    :moved(:play(expected)) = sound else panic("the sound book has no cue here")
    expect cue.place.heading is none
      or cue.place.page is none
      or expected.place != Place { ..cue.place, broken_link: none }
    expect expected == Cue {
      ..cue,
      place: Place {
        ..cue.place,
        heading: cue.place.heading else expected.place.heading,
        page: cue.place.page else expected.place.page,
        item: cue.place.item else expected.place.item,
        row: cue.place.row else expected.place.row,
        column: cue.place.column else expected.place.column,
        broken_link: none,
      },
    }
  } else {
    expect answer == sound
  }
}

// A link that's lost must not silently take a chapter with it, in either direction.
test "one damaged link is reported, or else makes no difference" (seed: u64) {
  var rng = random.new(seed)
  book = Book.generate(edit rng)
  size = book.links.size
  for _ in 0..20 {
    var damaged = copy book
    damaged.damage(rng.below(size), edit rng)

    var reader = with Document = damaged {
      Reader.open(1, book.ids[0]) catch :broken_link(_) { continue }
    }

    var sound = with Document = book { Reader.open(1, book.ids[0]) }
    first = with Document = damaged { reader.current() }
    expect_same(:moved(first), :moved(with Document = book { sound.current() }))
    for _ in 0..20 {
      step = Step.generate(edit rng, book)
      answer = with Document = damaged { step.attempt(edit reader) }
      if answer is :refused(:broken_link(_)) { continue }
      expect_same(answer, with Document = book { step.attempt(edit sound) })
    }
  }
}

// Each figure is the sound book's, or else is left out with the damage named.
fn expect_same_times(times: Times, sound: Times) {
  expect_damage_named(times)
  expect times.figures().size == sound.figures().size
  for at, figure in times.figures() { expect figure is none or figure == sound.figures()[at] }
}

test "however much is lost, an answer is the sound book's or tells of the damage" (seed: u64) {
  var rng = random.new(seed)
  for _ in 0..20 {
    var book = any_book(edit rng)
    var damaged = copy book
    damaged.wear(edit rng)

    // The exceptions are a node without either child link, and a reference without its note.
    for at, links in copy book.links {
      if damaged.is_hollow(at) { damaged.links[at].first_child = links.first_child }
      if links.note is some(note) and damaged.missing.has(note) { book.links[at].note = none }
    }

    var reader = with Document = damaged {
      Reader.open(1, book.ids[0]) catch :broken_link(_) { continue }
    }

    var sound = with Document = book { Reader.open(1, book.ids[0]) }
    first = with Document = damaged { reader.current() }
    expect_same(:moved(first), :moved(with Document = book { sound.current() }))
    for _ in 0..30 {
      step = Step.generate(edit rng, book)
      answer = with Document = damaged { step.attempt(edit reader) }
      if step.move == :go_to and damaged.missing.has(step.node) {
        expect answer == :refused(:unknown_node(step.node))
      } else if answer is not :refused(:broken_link(_)) {
        expect_same(answer, with Document = book { step.attempt(edit sound) })
      }

      times = with Document = damaged { reader.times(step.small) }
      var expected = with Document = book { sound.times(step.small) }

      // In a followed note, damage can hide that the book's own text has nothing enabled.
      nothing = Span { behind_ms: 0, ahead_ms: 0 }
      if expected.book == nothing and expected.note is not none and times.book != nothing {
        expected.chapter = nothing
      }

      expect_same_times(times, expected)
    }
  }
}

// How long it takes to listen on to the end of the book. Returns none if damage stops play.
fn time_to_listen(take reader: Reader) -> u64? {
  var total: u64 = 0, answer = reader.current()
  while answer is :play(cue) {
    total += cue.clip.length_ms - cue.offset_ms
    answer = reader.next_phrase() catch :broken_link(_) { return none }
  }

  total
}

// What the listener would hear next in the book's own text. At the end of a clip that's the next
// one, which damage may keep them from.
fn next_moment(take reader: Reader) -> Outcome {
  {
    if reader.bookmark() is some(bookmark) { _ = reader.go_to(bookmark.node, bookmark.offset_ms) }
    :moved(reader.skip_ahead(0))
  } catch problem {
    :refused(problem)
  }
}

test "with one damaged link, a time is right or left out, whatever was asked before" (seed: u64) {
  var rng = random.new(seed)
  book = if each(true, false) { Book.generate(edit rng) } else { Book.generate_of(edit rng, boxes) }
  var damaged = copy book
  damaged.damage(rng.below(book.links.size), edit rng)

  var sound = with Document = book { Reader.open(1, book.ids[0]) }
  with Document = damaged {
    var reader = Reader.open(1, book.ids[0]) catch :broken_link(_) { return }
    var never_asked = copy reader
    for _ in 0..60 {
      step = Step.generate(edit rng, book)
      answer = step.attempt(edit reader)
      expect step.attempt(edit never_asked) == answer
      if answer is :refused(:broken_link(_)) { continue }

      expected = with Document = book {
        _ = step.attempt(edit sound)
        sound.times(step.small)
      }

      var afresh = copy never_asked
      times = reader.times(step.small)
      expect times == afresh.times(step.small)
      expect_same_times(times, expected)
      if reader.current() is :play(cue) and cue.place.open_notes == 0 {
        expect times.book.ahead_ms == time_to_listen(reader)
      }

      if times.book.behind_ms is some(ms) {
        expect Step { ..step, move: :go_to_time, ms }.attempt(edit afresh) == next_moment(reader)
      }
    }
  }
}

test "damage before or after a section leaves its chapter's times alone" (seed: u64) {
  var rng = random.new(seed)
  pattern = Book.generate_of(edit rng, boxes)
  heading = Entry { kind: :heading, depth: 2, length_ms: 5, number: 1 }
  inside = pattern.entries[1..].map(entry => Entry { ..entry, depth: entry.depth + 1, number: 2 })
  section = [Entry { kind: :section, depth: 1 }, heading] + inside
  book = Book { ..pattern, entries: [pattern.entries[0]] + section }.repeated(3)
  if inside.is_empty() { return }

  var damaged = copy book
  for nth in [0, 2] {
    damaged.damage(nth * section.size + 3 + rng.below(inside.size), edit rng)
  }

  var sound = with Document = book { Reader.open(1, 0) }
  var reader = with Document = damaged { Reader.open(1, 0) }
  for id in book.ids[1 + section.size..1 + 2 * section.size] {
    expected = with Document = book {
      if sound.go_to(id, 0) is :play(cue) and cue.node > 2 * section.size { continue }
      sound.times(1)
    }

    with Document = damaged {
      _ = reader.go_to(id, 0)
      expect reader.times(1).chapter == expected.chapter
    }
  }
}

test "a heading doesn't depend on the way to its place, even with a damaged link" (seed: u64) {
  var rng = random.new(seed)
  var book = Book.generate_of(edit rng, boxes)
  book.damage(rng.below(book.links.size), edit rng)

  with Document = book {
    opened = Reader.open(1, book.ids[0]) catch :broken_link(_) { return }
    var reader = copy opened
    for _ in 0..100 {
      step = Step.generate(edit rng, book)
      if step.move == :set_enabled { continue }
      :moved(:play(cue)) = step.attempt(edit reader) else continue
      bookmark = reader.bookmark() else panic("a cue has no bookmark")

      var direct = copy opened
      answer = direct.go_to(bookmark.node, 0) catch :broken_link(_) { continue }
      expect answer is :play(other) and other.place.heading == cue.place.heading
    }
  }
}

// The reader at the same place, with nothing left of how it got there. Turning a kind off and on
// has it find everything again.
fn Reader.afresh(take self, book: Book) -> Reader {
  unused = Kind.all.first_where(kind => book.entries.all(entry => entry.kind != kind))
  for is_on in [false, true] {
    _ = @set_enabled(unused else panic("every kind is used"), is_on)
  }

  self
}

test "a place and its times report the same damage, however the listener got there" (seed: u64) {
  var rng = random.new(seed)
  is_worn = each(true, false)
  for _ in 0..10 {
    book = any_book(edit rng)
    var damaged = copy book
    if is_worn {
      damaged.wear(edit rng)
    } else {
      damaged.damage(rng.below(book.ids.size), edit rng)
    }

    with Document = damaged {
      var reader = Reader.open(1, book.ids[0]) catch :broken_link(_) { continue }
      for _ in 0..40 {
        var step = Step.generate(edit rng, book)
        if rng.below(2) == 0 { (step.move, step.offset_ms) = (:go_to, 0) }
        :moved(answer) = step.attempt(edit reader) else continue

        var fresh = reader.afresh(book)
        expect answer == fresh.current()
        expect reader.times(step.small) == fresh.times(step.small)
      }
    }
  }
}

test "a jump that's undone, or two undos, make no difference, even in a damaged book" (seed: u64) {
  var rng = random.new(seed)
  var book = match each(0..3) {
    0 => Book.generate(edit rng)
    1 => Book.generate_of(edit rng, boxes)
    else => Book.generate_of(edit rng, lists_and_tables)
  }

  for _ in 0..each(0..3) { book.damage(rng.below(book.links.size), edit rng) }

  with Document = book {
    var reader = Reader.open(1, book.ids[0]) catch _ { return }
    var undisturbed = copy reader
    for _ in 0..40 {
      step = Step.generate(edit rng, book)
      if step.move != :undo_jump {
        expect step.attempt(edit reader) == step.attempt(edit undisturbed)
      }

      detour = Step {
        ..Step.generate(edit rng, book),
        move: rng.choice(jumps + [:undo_jump]) else :go_to,
      }

      if detour.attempt(edit reader) is :moved(_) {
        expect reader.undo_jump() == undisturbed.current()
      }

      expect reader.times(step.small) == undisturbed.times(step.small)
    }
  }
}

fn Book.has_clip(self, at: Int) -> Bool { (@entries[at].length_ms else 0) > 0 }

test "all that comes after a damaged node can still be heard" (seed: u64) {
  var rng = random.new(seed)
  book = Book.generate(edit rng)
  for at in 0..book.entries.size {
    var damaged = copy book
    damaged.damage(at, edit rng)
    phrases = book.ids[book.end_of(at)..].filter(id => book.has_clip(book.index_of(id)))

    with Document = damaged {
      // A book doesn't open if the way to its first phrase is broken.
      var reader = Reader.open(1, book.ids[0]) catch :broken_link(_) { continue }
      for id in reverse phrases { expect reader.go_to(id, 0) is :play(cue) and cue.node == id }
      for id in phrases {
        expect reader.current() is :play(cue) and cue.node == id
        if id != phrases.last() { _ = reader.next_phrase() }
      }
    }
  }
}

// The node has all its own links, or has lost only a parent that a sibling can tell.
fn Book.is_whole(self, at: Int, sound: Book) -> Bool {
  var links = @links[at]
  if links.parent is none and @has_witness(at) { links.parent = sound.links[at].parent }
  links == sound.links[at] and not @missing.has(@ids[at])
}

test "whatever else is damaged, a whole part can be reached and heard both ways" (seed: u64) {
  var rng = random.new(seed)
  is_worn = each(true, false)
  for _ in 0..20 {
    book = Book.generate(edit rng)
    var damaged = copy book
    if is_worn { damaged.wear(edit rng) } else { damaged.mix_up_parents(edit rng) }
    indexes = List.filled_by(book.ids.size, at => at)
    whole = indexes.filter(at => {
      indexes.all(outer => not (outer <= at < book.end_of(outer)) or damaged.is_whole(outer, book))
    })

    with Document = damaged {
      var reader = Reader.open(1, book.ids[0]) catch :broken_link(_) { continue }
      for at in whole {
        id = book.ids[at]
        if book.has_clip(at) { expect reader.go_to(id, 1) is :play(cue) and cue.node == id }

        inside = indexes[at..book.end_of(at)]
        phrases = inside.filter(inner => book.has_clip(inner)).map(inner => book.ids[inner])
        if phrases.is_empty() or not inside.all(inner => whole.has(inner)) { continue }
        expect reader.go_to(id, 0) is :play(cue) and cue.node == phrases[0]
        for next in phrases[1..] {
          expect reader.next_phrase() is :play(cue) and cue.node == next
        }

        for previous in reverse phrases[..phrases.size - 1] {
          expect reader.previous_phrase() is :play(cue) and cue.node == previous
        }
      }
    }
  }
}

fn Playback.moment(self) -> Bookmark? {
  :play(cue) = self else return none
  Bookmark { node: cue.node, offset_ms: cue.offset_ms }
}

test "nothing that's lost inside a structure hinders escaping it" (seed: u64) {
  var rng = random.new(seed)
  book = any_book(edit rng)
  for at in 1..book.entries.size {
    if not book.entries[at].kind.is_escapable { continue }
    var worn = copy book, damaged = copy book
    worn.wear(edit rng)
    damaged.links[at].first_child = worn.links[at].first_child
    damaged.links[at].last_child = worn.links[at].last_child
    for inner in at + 1..book.end_of(at) {
      damaged.links[inner] = worn.links[inner]
      if rng.below(6) == 0 { damaged.remove(inner) }
    }

    has_hollow = List.filled_by(book.ids.size, n => n).any(n => damaged.is_hollow(n))

    // The listener is in the structure's own text, and not in another one inside it.
    for inner in at..book.end_of(at) {
      is_nested = List
        .filled_by(inner - at, n => at + 1 + n)
        .any(outer => book.entries[outer].kind.is_escapable and inner < book.end_of(outer))
      if is_nested or not book.has_clip(inner) { continue }

      answer = with Document = damaged {
        var reader = Reader.open(1, book.ids[0]) catch :broken_link(_) { break }
        _ = reader.go_to(book.ids[inner], 0) catch _ { continue }
        reader.escape()
      }

      with Document = book {
        var sound = Reader.open(1, book.ids[0])
        _ = sound.go_to(book.ids[inner], 0)
        expected = sound.escape()
        expect answer.moment() == expected.moment()

        // A node without either child link may hide a page from the description.
        if not has_hollow { expect_same(:moved(answer), :moved(expected)) }
      }
    }
  }
}

// A book that has all that's under this one's root several times over.
fn Book.repeated(self, times: Int) -> Book {
  var entries = copy @entries[..1]
  for _ in 0..times { entries.extend(@entries[1..]) }
  Book.new(entries, List.filled_by(entries.size, index => u64(index)))
}

fn Reader.ask(edit self) {
  for level in 1..=2 { _ = @times(u8(level)) }
}

// How often the player is asked for neighbors, in stepping to the end and back through such a book.
fn work_of_stepping(pattern: Book, times: Int, off: Kind, is_asking: Bool) -> Int {
  with Document = pattern.repeated(times) {
    asked = Document.neighbors.calls.size
    var reader = Reader.open(1, 0), answer = reader.set_enabled(off, false), steps = 0
    while answer is :play(_) {
      answer = reader.next_phrase()
      if is_asking { reader.ask() }
      steps += 1
    }

    for _ in 0..steps {
      _ = reader.previous_phrase()
      if is_asking { reader.ask() }
    }

    Document.neighbors.calls.size - asked
  }
}

test "each further stretch of a book adds the same work, in either direction" (seed: u64) {
  var rng = random.new(seed)
  pattern = if each(true, false) {
    Book.generate(edit rng)
  } else {
    Book.generate_of(edit rng, boxes)
  }

  off = pattern.entries[rng.below(pattern.entries.size)].kind
  is_asking = each(false, true)
  work = [2, 3, 4].map(times => work_of_stepping(pattern, times, off, is_asking))
  expect work[2] - work[1] == work[1] - work[0]
}

// Which of a pattern's copies have lost a link.
type Loss = early | late | everywhere

// The same work, with questions, in a book where some of the pattern's nodes have lost these
// links. Where a step is refused, the listener goes past the damage by a bookmark.
fn work_past_damage(pattern: Book, times: Int, off: Kind, loss: Loss, lost: [(Int, Link)]) -> Int {
  book = pattern.repeated(times)
  var damaged = copy book
  for nth in 0..times {
    if loss == :everywhere or nth == (if loss == :early { 1 } else { times - 2 }) {
      for (at, link) in lost {
        damaged.set_link(at + nth * (pattern.entries.size - 1), link, none)
      }
    }
  }

  var phrases = List<NodeId>()
  opened = with Document = book {
    var reader = Reader.open(1, 0), answer = reader.set_enabled(off, false)
    first = copy reader
    while answer is :play(cue) {
      phrases.push(cue.node)
      answer = reader.next_phrase()
    }

    first
  }

  with Document = damaged {
    asked = Document.neighbors.calls.size
    var reader = opened
    for step, id in phrases + phrases.reversed() {
      if step == 0 or step == phrases.size { continue }
      _ = (if step < phrases.size {
        reader.next_phrase()
      } else {
        reader.previous_phrase()
      }) catch _ {
        reader.go_to(id, 0) catch :broken_link(_) { continue }
      }

      reader.ask()
    }

    Document.neighbors.calls.size - asked
  }
}

test "each further stretch adds the same work in a damaged book too" (seed: u64) {
  var rng = random.new(seed)
  pattern = if rng.below(2) == 0 {
    Book.generate(edit rng)
  } else {
    Book.generate_of(edit rng, boxes)
  }

  if pattern.entries.size == 1 { return }

  off = pattern.entries[rng.below(pattern.entries.size)].kind
  loss = Loss.all[rng.below(3)]
  var lost = List<(Int, Link)>()
  for _ in 0..=rng.below(4) {
    lost.push((1 + rng.below(pattern.entries.size - 1), Link.all[rng.below(5)]))
  }

  work = [5, 6, 7].map(times => work_past_damage(pattern, times, off, loss, lost))
  expect work[2] - work[1] == work[1] - work[0]
}
