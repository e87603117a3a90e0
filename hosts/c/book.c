#include "book.h"

static talkbook_U64OrNone some(uint64_t value) { return (talkbook_U64OrNone){true, value}; }
static Book *book_at(uint64_t book) { return (Book *)(uintptr_t)book; }

uint64_t book_link(Book *book) {
  Node *nodes = book->nodes;
  for (size_t id = 1; id < book->size; id++) {
    size_t parent = id - 1;
    while (nodes[parent].depth >= nodes[id].depth) parent = nodes[parent].neighbors.parent.value;

    talkbook_Neighbors *family = &nodes[parent].neighbors;
    nodes[id].neighbors.parent = some(parent);
    nodes[id].neighbors.previous = family->last_child;
    if (family->last_child.is_some) nodes[family->last_child.value].neighbors.next = some(id);
    else family->first_child = some(id);
    family->last_child = some(id);

    nodes[id].begin_ms = nodes[id - 1].begin_ms + nodes[id - 1].length_ms;
  }
  return (uintptr_t)book;
}

talkbook_NeighborsOrNone talkbook_Document_neighbors(uint64_t book, uint64_t node) {
  book_at(book)->questions++;
  if (node >= book_at(book)->size) return (talkbook_NeighborsOrNone){.is_some = false};
  return (talkbook_NeighborsOrNone){true, book_at(book)->nodes[node].neighbors};
}

talkbook_Kind talkbook_Document_kind(uint64_t book, uint64_t node) {
  return book_at(book)->nodes[node].kind;
}

talkbook_ClipOrNone talkbook_Document_clip(uint64_t book, uint64_t node) {
  const Node *found = &book_at(book)->nodes[node];
  talkbook_Clip clip = {.audio = 1, .begin_ms = found->begin_ms, .length_ms = found->length_ms};
  return (talkbook_ClipOrNone){found->length_ms > 0, clip};
}

uint8_t talkbook_Document_heading_level(uint64_t book, uint64_t node) {
  return (uint8_t)book_at(book)->nodes[node].number;
}

talkbook_U32OrNone talkbook_Document_page_number(uint64_t book, uint64_t node) {
  uint32_t number = book_at(book)->nodes[node].number;
  return (talkbook_U32OrNone){number > 0, number};
}
