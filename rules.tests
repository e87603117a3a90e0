import random
import ./sample_books { Book }

// The claims about sound books would say nothing if ordinary books didn't count as sound.
test "every generated book is sound, even with lost parents that siblings can tell" (seed: u64) {
  var rng = random.new(seed)
  whole = Book.generate(edit rng)
  var book = copy whole
  if each(true, false) { book.lose_parents(edit rng) }
  ids = book.ids + [book.ids[0] ^ 1, book.ids[book.ids.size - 1] +% 1]
  with Document = book {
    for a in ids {
      expect is_linked(1, a)
      if whole.ids.find(a) is some(at) { expect links_of(1, a) == whole.links[at] }
      for b in ids { expect are_in_order(1, a, b) }
    }
  }
}
