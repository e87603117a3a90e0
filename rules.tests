import random
import ./sample_books { Book, id_at }

// The claims about sound books would say nothing if ordinary books didn't count as sound.
test "every generated book is sound" (seed: u64) {
  var rng = random.new(seed)
  book = Book.generate(edit rng)
  with Document = book {
    for a in 0..=book.links.size {
      expect is_linked(1, id_at(a))
      for b in 0..=book.links.size { expect are_in_order(1, id_at(a), id_at(b)) }
    }
  }
}
