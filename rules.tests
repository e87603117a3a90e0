import random
import ./sample_books { Book }

// The claims about sound books would say nothing if ordinary books didn't count as sound.
test "every generated book is sound" (seed: u64) {
  var rng = random.new(seed)
  book = Book.generate(edit rng)
  ids = book.ids + [book.ids[0] ^ 1, book.ids[book.ids.size - 1] +% 1]
  with Document = book {
    for a in ids {
      expect is_linked(1, a)
      for b in ids { expect are_in_order(1, a, b) }
    }
  }
}
