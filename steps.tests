// The random steps that a session is made of, and how a reader takes them.

import random
import ./document { Kind, NodeId, Problem }
import ./sample_books { Book }
import ./talkbook { Playback, Reader }

pub type Move =
  | played_to
  | next_phrase
  | previous_phrase
  | rewind
  | skip_ahead
  | follow_note
  | escape
  | next_heading
  | previous_heading
  | next_page
  | previous_page
  | go_to_page
  | go_to
  | go_to_time
  | go_to_percent
  | undo_jump
  | set_enabled

pub const jumps: List<Move> = [
  :next_heading,
  :previous_heading,
  :next_page,
  :previous_page,
  :go_to_page,
  :go_to,
  :go_to_time,
  :go_to_percent,
]

// A move uses whichever of the arguments it needs.
pub data Step {
  move: Move,
  small: u8,
  offset_ms: u32,
  ms: u64,
  percent: u32,
  node: NodeId,
  kind: Kind,
  is_enabled: Bool,
}

pub fn Step.generate(edit rng: random.Rng, book: Book) -> Step {
  length_ms = Int(book.entries[rng.below(book.entries.size)].length_ms else 0)
  Step {
    move: if rng.below(4) == 0 { :follow_note } else { Move.all[rng.below(Move.all.size)] },
    small: u8(rng.below(4)),
    offset_ms: u32([rng.below(4), rng.below(length_ms + 1), length_ms][rng.below(3)]),
    ms: if rng.below(16) == 0 { u64.max_value() } else { u64(rng.below(4 * length_ms + 16)) },
    percent: u32([rng.below(101), 0, 100, 101, 256 + rng.below(101)][max(0, rng.below(10) - 5)]),
    node: book.random_id(edit rng),
    kind: book.entries[rng.below(book.entries.size)].kind,
    is_enabled: rng.below(3) > 0,
  }
}

fn Step.on_reader(self, edit reader: Reader) -> Playback {
  match @move {
    :played_to => {
      reader.played_to(@offset_ms)
      reader.current()
    }
    :next_phrase => reader.next_phrase()
    :previous_phrase => reader.previous_phrase()
    :rewind => reader.rewind(@ms)
    :skip_ahead => reader.skip_ahead(@ms)
    :follow_note => reader.follow_note()
    :escape => reader.escape()
    :next_heading => reader.next_heading(@small)
    :previous_heading => reader.previous_heading(@small)
    :next_page => reader.next_page()
    :previous_page => reader.previous_page()
    :go_to_page => reader.go_to_page(@small)
    :go_to => reader.go_to(@node, @offset_ms)
    :go_to_time => reader.go_to_time(@ms)
    :go_to_percent => reader.go_to_percent(@percent)
    :undo_jump => reader.undo_jump()
    :set_enabled => reader.set_enabled(@kind, @is_enabled)
  }
}

pub type Outcome = moved(Playback) | refused(Problem)

pub fn Step.attempt(self, edit reader: Reader) -> Outcome {
  answer = @on_reader(edit reader) catch problem { return :refused(problem) }
  :moved(answer)
}
