// Random listening sessions in random books, compared with the model.

import random
import ./document { Document, Kind, Problem }
import ./model { Model }
import ./sample_books { Book, boxes, lists_and_tables }
import ./steps { Step, jumps }
import ./talkbook { Bookmark, Reader }

// Among long clips, a random time would never come within a millisecond of a phrase's edge.
fn Step.aim_at_edge(edit self, edit rng: random.Rng, model: Model) {
  var from = copy model
  if @move == :go_to_time { from.go_to_time(0) }
  edges = from.edges(is_past: @move == :rewind)
  @ms = u64(max(0, edges[rng.below(edges.size)] + rng.below(3) - 1))
}

fn Step.on_model(self, edit model: Model) {
  left = model.stack
  match @move {
    :played_to => model.played_to(@offset_ms)
    :next_phrase => model.next_phrase()
    :previous_phrase => model.previous_phrase()
    :rewind => model.rewind(@ms)
    :skip_ahead => model.skip_ahead(@ms)
    :follow_note => model.follow_note()
    :escape => model.escape()
    :next_heading => model.jump_ahead(model.headings(@small))
    :previous_heading => model.jump_back(model.headings(@small))
    :next_page => model.jump_ahead(model.pages())
    :previous_page => model.jump_back(model.pages())
    :go_to_page => {
      page = model.pages().first_where(node => model.book.entries[node].number == @small)
      model.jump(page)
    }
    :go_to => model.go_to(@node, @offset_ms)
    :go_to_time => model.go_to_time(@ms)
    :go_to_percent => model.go_to_percent(@percent)
    :undo_jump => model.undo_jump()
    :set_enabled => model.set_enabled(@kind, @is_enabled)
  }

  if jumps.has(@move) { model.remembered = left }
}

fn Step.refusal(self, edit model: Model) -> Problem? {
  @on_model(edit model) catch problem { return problem }
  none
}

test "a reader agrees with a plain model" (seed: u64) {
  var rng = random.new(seed)
  compare_with_model(Book.generate(edit rng), edit rng)
}

test "a reader agrees with the model in a book of nested lists and tables" (seed: u64) {
  var rng = random.new(seed)
  compare_with_model(Book.generate_of(edit rng, lists_and_tables), edit rng)
}

// Among all the kinds, several silent references too seldom follow one phrase.
test "a reader agrees with the model in running text that's mostly silent" (seed: u64) {
  var rng = random.new(seed)
  kinds: List<Kind> = [:paragraph, :phrase, :phrase, :page, :note_reference, :note_reference]
  compare_with_model(Book.generate_of(edit rng, kinds, silent: 2), edit rng)
}

test "a reader agrees with the model in a book of headings in nested structures" (seed: u64) {
  var rng = random.new(seed)
  compare_with_model(Book.generate_of(edit rng, boxes), edit rng)
}

test "a reader agrees with the model where a sibling can tell each lost parent" (seed: u64) {
  var rng = random.new(seed)
  var book = Book.generate_any(edit rng)
  book.lose_parents(edit rng)
  compare_with_model(book, edit rng)
}

fn compare_with_model(book: Book, edit rng: random.Rng) {
  // A player may open just one part of its document, whose notes may be outside that part.
  parents = book.links.filter_map(links => links.parent)
  root = if rng.below(3) == 0 { rng.choice(parents) else book.ids[0] } else { book.ids[0] }

  with Document = book {
    var reader = Reader.open(1, root), model = Model { book, root: book.index_of(root) }
    model.go_to(root, 0)
    for _ in 0..100 {
      var step = Step.generate(edit rng, book)
      if step.move is :rewind | :skip_ahead | :go_to_time and rng.below(2) == 0 {
        step.aim_at_edge(edit rng, model)
      }

      answer = step.attempt(edit reader)
      if step.refusal(edit model) is some(problem) {
        expect answer == :refused(problem)
      } else {
        expect answer == :moved(reader.current())
      }

      // Not every move is followed by a question, so that the last one may have been far away.
      level = u8(rng.below(4))
      if rng.below(3) > 0 { expect reader.times(level) == model.times(level) }

      expect reader.bookmark() == model.stack.first()
        .map(at => Bookmark { node: book.ids[at.node], offset_ms: u32(at.offset) })

      if model.stack.last() is some(at) {
        :play(cue) = reader.current() else panic("the book ended early")
        expect (cue.node, Int(cue.offset_ms)) == (book.ids[at.node], at.offset)
        expect cue.clip == Document.clip(1, cue.node)
        expect cue.place == model.place()
      } else {
        expect reader.current() is :end_of_book
      }
    }
  }
}
