// The player's side of the library: a document in memory, and the callbacks that reveal it.
#ifndef BOOK_H
#define BOOK_H
#include "talkbook.h"

// A node's id is its index in the book, so the nodes are listed in reading order, root first.
typedef struct {
  int depth;
  talkbook_Kind kind;
  uint32_t length_ms;  // Zero if the node has no clip.
  const char *text;
  uint32_t number;  // A heading's level, or a page's number.

  // book_link fills these in, apart from a reference's note.
  talkbook_Neighbors neighbors;
  uint32_t begin_ms;
} Node;

typedef struct {
  Node *nodes;
  size_t size;
  uint64_t questions;  // How often the library has asked for a node's neighbors.
} Book;

// Works out each node's neighbors from the depths, and lays the clips end to end in one audio file.
// Returns the number that names this book to the library.
uint64_t book_link(Book *book);

#endif
