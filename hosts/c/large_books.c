// Plays books of a million nodes through the built library, and counts the questions that it asks.
#include <pthread.h>
#include <stdio.h>
#include <stdlib.h>
#include "book.h"

#define CHECK(condition) \
  do { \
    if (!(condition)) { \
      fprintf(stderr, "%s:%d: failed: %s\n", __FILE__, __LINE__, #condition); \
      exit(1); \
    } \
  } while (0)

enum { SIZE = 1000000, PHRASE_MS = 5000 };

static Book new_book(void) {
  Book book = {.nodes = calloc(SIZE + 100, sizeof(Node)), .size = 1};
  CHECK(book.nodes);
  return book;
}

static Node *add(Book *book, int depth, talkbook_Kind kind, uint32_t length_ms) {
  book->nodes[book->size] = (Node){.depth = depth, .kind = kind, .length_ms = length_ms, .number = 1};
  return &book->nodes[book->size++];
}

static talkbook_Reader open_book(Book *book) {
  talkbook_ReaderOrProblem opened = talkbook_Reader_open(book_link(book), 0);
  CHECK(opened.kind == talkbook_ReaderOrProblem_ok);
  return opened.ok;
}

static talkbook_Cue cue(talkbook_PlaybackOrProblem answer) {
  CHECK(answer.kind == talkbook_PlaybackOrProblem_ok && answer.ok.kind == talkbook_Playback_play);
  return answer.ok.play;
}

static bool is_end(talkbook_PlaybackOrProblem answer) {
  return answer.kind == talkbook_PlaybackOrProblem_ok && answer.ok.kind == talkbook_Playback_end_of_book;
}

static talkbook_Times times(talkbook_Reader *reader, uint8_t level) {
  talkbook_TimesOrProblem answer = talkbook_Reader_times(reader, level);
  CHECK(answer.kind == talkbook_TimesOrProblem_ok);
  return answer.ok;
}

// A time that has to be left out is given as -1.
static bool is_span(talkbook_Span span, int64_t behind_ms, int64_t ahead_ms) {
  return (span.behind_ms.is_some ? (int64_t)span.behind_ms.value : -1) == behind_ms
    && (span.ahead_ms.is_some ? (int64_t)span.ahead_ms.value : -1) == ahead_ms;
}

// Listens from the first phrase to the end with notes off, and then rewinds through all of it.
static void play_and_rewind(Book *book, talkbook_Reader *reader) {
  talkbook_PlaybackOrProblem answer = talkbook_Reader_set_enabled(reader, talkbook_Kind_note, false);
  uint64_t first = cue(answer).node, total_ms = 0;
  book->questions = 0;
  for (size_t id = 0; id < book->size; id++) {
    if (book->nodes[id].length_ms == 0 || book->nodes[id].kind == talkbook_Kind_note) continue;
    CHECK(cue(answer).node == id);
    total_ms += book->nodes[id].length_ms;
    answer = talkbook_Reader_next_phrase(reader);
  }
  CHECK(is_end(answer));
  CHECK(book->questions < 40 * book->size);

  talkbook_Cue start = cue(talkbook_Reader_rewind(reader, total_ms - 1));
  CHECK(start.node == first && start.offset_ms == 1);
  CHECK(is_end(talkbook_Reader_skip_ahead(reader, total_ms - 1)));

  uint64_t half_ms = (total_ms + 1) / 2;
  cue(talkbook_Reader_go_to_percent(reader, 50));
  CHECK(is_span(times(reader, 1).book, half_ms, total_ms - half_ms));
  CHECK(is_end(talkbook_Reader_go_to_time(reader, total_ms)));

  start = cue(talkbook_Reader_rewind(reader, UINT64_MAX));
  CHECK(start.node == first && start.offset_ms == 0);
}

static void *textbook(void *unused) {
  Book book = new_book();
  uint32_t pages = 0;
  while (book.size < SIZE) {
    add(&book, 1, talkbook_Kind_section, 0);
    add(&book, 2, talkbook_Kind_page, 800)->number = ++pages;
    add(&book, 2, talkbook_Kind_heading, 1500);
    add(&book, 2, talkbook_Kind_paragraph, 0);
    for (int i = 0; i < 30; i++) add(&book, 3, talkbook_Kind_phrase, PHRASE_MS + i);
    add(&book, 2, talkbook_Kind_note, 4000);
  }

  talkbook_Reader reader = open_book(&book);
  play_and_rewind(&book, &reader);
  CHECK(cue(talkbook_Reader_go_to_page(&reader, pages)).place.page.value.number.value == pages);
  CHECK(cue(talkbook_Reader_previous_heading(&reader, 1)).place.page.value.number.value == pages - 1);
  talkbook_drop_Reader(&reader);

  // A section that has lost its first child is reported, and the listener keeps their place.
  uint64_t last_section = book.nodes[0].neighbors.last_child.value;
  book.nodes[last_section].neighbors.first_child.is_some = false;
  talkbook_ReaderOrProblem opened = talkbook_Reader_open((uintptr_t)&book, 0);
  CHECK(opened.kind == talkbook_ReaderOrProblem_ok);
  reader = opened.ok;
  uint64_t first = cue(talkbook_Reader_current(&reader)).node;
  talkbook_PlaybackOrProblem answer = talkbook_Reader_skip_ahead(&reader, UINT64_MAX);
  CHECK(answer.kind == talkbook_PlaybackOrProblem_failed && answer.failed.kind == talkbook_Problem_broken_link);
  CHECK(answer.failed.broken_link == last_section);
  CHECK(cue(talkbook_Reader_current(&reader)).node == first);
  talkbook_drop_Reader(&reader);
  free(book.nodes);
  return unused;
}

// There's no page or heading here for a description to stop its search at.
static void *one_long_list(void *unused) {
  Book book = new_book();
  add(&book, 1, talkbook_Kind_list, 0);
  for (int i = 0; i < SIZE; i++) add(&book, 2, talkbook_Kind_list_item, PHRASE_MS);

  talkbook_Reader reader = open_book(&book);
  play_and_rewind(&book, &reader);
  CHECK(talkbook_Reader_next_page(&reader).failed.kind == talkbook_Problem_not_found);
  CHECK(cue(talkbook_Reader_go_to(&reader, book.size - 1, 0)).place.item.value == SIZE);

  // Going to and fro between the ends doesn't count the items in between again.
  book.questions = 0;
  for (int i = 0; i < 1000; i++) {
    CHECK(cue(talkbook_Reader_undo_jump(&reader)).place.item.value == 1);
    CHECK(cue(talkbook_Reader_undo_jump(&reader)).place.item.value == SIZE);
    CHECK(book.questions < 80 * 1000);
  }

  book.questions = 0;
  for (int item = SIZE - 1; item > 0; item--) {
    CHECK(cue(talkbook_Reader_previous_phrase(&reader)).place.item.value == item);
    CHECK(book.questions < 40 * book.size);
  }
  CHECK(is_end(talkbook_Reader_escape(&reader)));
  talkbook_drop_Reader(&reader);

  // The items after a lost link can all be heard, and their descriptions don't each go back to it.
  size_t broken = SIZE - 10000;
  book.nodes[broken].neighbors.previous.is_some = false;
  talkbook_ReaderOrProblem opened = talkbook_Reader_open((uintptr_t)&book, 0);
  CHECK(opened.kind == talkbook_ReaderOrProblem_ok);
  reader = opened.ok;
  book.questions = 0;
  talkbook_PlaybackOrProblem answer = talkbook_Reader_go_to(&reader, broken, 0);
  for (size_t id = broken; id < book.size; id++) {
    talkbook_Place place = cue(answer).place;
    CHECK(cue(answer).node == id && !place.item.is_some);
    CHECK(place.broken_link.is_some && place.broken_link.value == broken);
    answer = talkbook_Reader_next_phrase(&reader);
  }
  CHECK(is_end(answer) && book.questions < 40 * (book.size - broken));
  talkbook_drop_Reader(&reader);
  free(book.nodes);
  return unused;
}

static void *deep_lists(void *unused) {
  Book book = new_book();
  for (int depth = 1; depth < SIZE; depth++) add(&book, depth, talkbook_Kind_list, 0);
  add(&book, SIZE, talkbook_Kind_note_reference, 500)->neighbors.note = (talkbook_U64OrNone){true, SIZE + 1};
  add(&book, 1, talkbook_Kind_note, 4000);

  talkbook_Reader reader = open_book(&book);
  play_and_rewind(&book, &reader);
  CHECK(talkbook_Reader_played_to(&reader, 123).kind == talkbook_NothingOrProblem_ok);
  CHECK(cue(talkbook_Reader_follow_note(&reader)).node == SIZE + 1);
  CHECK(is_end(talkbook_Reader_go_to_percent(&reader, 100)));
  CHECK(cue(talkbook_Reader_undo_jump(&reader)).place.open_notes == 1);
  talkbook_Cue back = cue(talkbook_Reader_next_phrase(&reader));
  CHECK(back.node == SIZE && back.offset_ms == 123 && back.place.list_depth == SIZE - 1);
  talkbook_drop_Reader(&reader);
  free(book.nodes);
  return unused;
}

// Steps to the end and back through one chapter, which is a sidebar with a heading and a sentence,
// and a sentence after it, so many times over. Returns how many questions that took.
static uint64_t step_past_sidebars(int sidebars) {
  Book book = new_book();
  add(&book, 1, talkbook_Kind_heading, 3000);
  for (int i = 0; i < sidebars; i++) {
    add(&book, 1, talkbook_Kind_sidebar, 0);
    add(&book, 2, talkbook_Kind_heading, 3000)->number = 2;
    add(&book, 2, talkbook_Kind_phrase, 3000);
    add(&book, 1, talkbook_Kind_phrase, 3000);
  }

  talkbook_Reader reader = open_book(&book);
  for (int step = 0; step < 6 * sidebars; step++) {
    bool is_forward = step < 3 * sidebars;
    talkbook_Cue now = cue(is_forward ? talkbook_Reader_next_phrase(&reader) : talkbook_Reader_previous_phrase(&reader));
    const Node *node = &book.nodes[now.node];
    uint64_t heading = node->depth == 1 ? 1 : node->neighbors.parent.value + 1;
    CHECK(now.place.heading.is_some && now.place.heading.value.node == heading);
    CHECK(book.questions < 80 * book.size);
    if (step == 3 * sidebars - 1) CHECK(now.node == book.size - 1);
  }
  CHECK(cue(talkbook_Reader_current(&reader)).node == 1);
  talkbook_drop_Reader(&reader);
  free(book.nodes);
  return book.questions;
}

static void *many_sidebars(void *unused) {
  CHECK(step_past_sidebars(20000) < 2.01 * step_past_sidebars(10000));
  step_past_sidebars(SIZE / 4);
  return unused;
}

// One paragraph, each of whose sentences has a silent reference to a note of its own.
static void *many_references(void *unused) {
  enum { SENTENCES = SIZE / 3, FIRST_NOTE = 2 + 2 * SENTENCES };
  Book book = new_book();
  add(&book, 1, talkbook_Kind_paragraph, 0);
  for (int i = 0; i < SENTENCES; i++) {
    add(&book, 2, talkbook_Kind_phrase, PHRASE_MS);
    add(&book, 3, talkbook_Kind_note_reference, 0)->neighbors.note = (talkbook_U64OrNone){true, FIRST_NOTE + i};
  }
  for (int i = 0; i < SENTENCES; i++) add(&book, 1, talkbook_Kind_note, 4000);

  talkbook_Reader reader = open_book(&book);
  for (uint64_t i = 0; i < SENTENCES; i++) {
    CHECK(cue(talkbook_Reader_follow_note(&reader)).node == FIRST_NOTE + i);
    CHECK(cue(talkbook_Reader_next_phrase(&reader)).node == 2 + 2 * i);
    cue(talkbook_Reader_next_phrase(&reader));
    CHECK(book.questions < 40 * book.size);
  }
  talkbook_drop_Reader(&reader);
  free(book.nodes);
  return unused;
}

typedef enum { SOUND, BEFORE_DAMAGE, AFTER_DAMAGE, IN_NOTE } Stretch;

// Steps forward and back through a heading of level 1, and then a heading of level 2 and two sentences
// so many times over, and asks for the times at both levels after every step. Returns how many
// questions that took.
static uint64_t step_with_times(int parts, Stretch stretch) {
  Book book = new_book();
  int depth = stretch == IN_NOTE ? 2 : 1;
  if (stretch == IN_NOTE) {
    add(&book, 1, talkbook_Kind_note_reference, PHRASE_MS)->neighbors.note = (talkbook_U64OrNone){true, 2};
    add(&book, 1, talkbook_Kind_note, 0);
  }
  int64_t title = book.size;
  add(&book, depth, talkbook_Kind_heading, PHRASE_MS);
  for (int i = 0; i < parts; i++) {
    add(&book, depth, talkbook_Kind_heading, PHRASE_MS)->number = 2;
    add(&book, depth, talkbook_Kind_phrase, PHRASE_MS);
    add(&book, depth, talkbook_Kind_phrase, PHRASE_MS);
  }

  // The link that may be lost is between the two sentences of the middle part.
  talkbook_Reader reader = open_book(&book);
  int64_t size = book.size, lost = title + 3 * (parts / 2) + 2;
  int64_t first = stretch == AFTER_DAMAGE ? lost + 1 : title, last = stretch == BEFORE_DAMAGE ? lost : size - 1;
  bool is_damaged = stretch == BEFORE_DAMAGE || stretch == AFTER_DAMAGE;
  if (is_damaged) book.nodes[lost].neighbors.next.is_some = false;
  cue(stretch == IN_NOTE ? talkbook_Reader_follow_note(&reader) : talkbook_Reader_go_to(&reader, first, 0));

  for (int64_t step = 1; step <= 2 * (last - first); step++) {
    bool is_forward = step <= last - first;
    int64_t id = cue(is_forward ? talkbook_Reader_next_phrase(&reader) : talkbook_Reader_previous_phrase(&reader)).node;
    CHECK(id == (is_forward ? first + step : 2 * last - first - step));

    talkbook_Times whole = times(&reader, 1), part = times(&reader, 2);
    int64_t behind = stretch == AFTER_DAMAGE ? -1 : (id - title) * PHRASE_MS;
    int64_t ahead = stretch == BEFORE_DAMAGE ? -1 : (size - id) * PHRASE_MS;
    CHECK(whole.broken_link.is_some == is_damaged && whole.percent.is_some == !is_damaged);
    CHECK(book.questions < 100 * book.size);
    if (stretch == IN_NOTE) {
      CHECK(whole.note.is_some && is_span(whole.note.value, behind, ahead));
      continue;
    }

    CHECK(is_span(whole.book, behind, ahead) && is_span(whole.chapter.value, behind, ahead));
    if (id == title || (is_damaged && llabs(id - lost) <= 1)) continue;
    int64_t heard = (id - title - 1) % 3;
    CHECK(is_span(part.chapter.value, heard * PHRASE_MS, (3 - heard) * PHRASE_MS));
  }
  talkbook_drop_Reader(&reader);
  free(book.nodes);
  return book.questions;
}

static void *many_chapters(void *unused) {
  for (Stretch stretch = SOUND; stretch <= IN_NOTE; stretch++) {
    CHECK(step_with_times(20000, stretch) < 2.01 * step_with_times(10000, stretch));
  }
  step_with_times(SIZE / 3, SOUND);
  return unused;
}

// A body that has lost its parent, between a title and a last sentence. It holds tables, each of
// which has lost its last child.
static void *damaged_tables(void *unused) {
  enum { TABLES = 1000, ROWS = SIZE / TABLES / 2, BODY = 2 };
  Book book = new_book();
  add(&book, 1, talkbook_Kind_heading, 3000);
  add(&book, 1, talkbook_Kind_section, 0);
  for (int table = 0; table < TABLES; table++) {
    add(&book, 2, talkbook_Kind_table, PHRASE_MS);
    for (int row = 1; row < ROWS; row++) {
      add(&book, 3, talkbook_Kind_row, 0);
      add(&book, 4, talkbook_Kind_cell, 500);
    }
  }
  add(&book, 1, talkbook_Kind_phrase, PHRASE_MS);

  book_link(&book);
  book.nodes[BODY].neighbors.parent.is_some = false;
  for (size_t id = 0; id < book.size; id++) {
    if (book.nodes[id].kind == talkbook_Kind_table) book.nodes[id].neighbors.last_child.is_some = false;
  }

  talkbook_ReaderOrProblem opened = talkbook_Reader_open((uintptr_t)&book, 0);
  CHECK(opened.kind == talkbook_ReaderOrProblem_ok);
  talkbook_Reader reader = opened.ok;
  uint64_t table = cue(talkbook_Reader_go_to(&reader, BODY, 0)).node;
  for (int nth = 0; nth < TABLES; nth++) {
    for (int row = 1; row < ROWS; row++) {
      CHECK(cue(talkbook_Reader_next_phrase(&reader)).place.row.value == row);
      CHECK(is_span(times(&reader, 1).book, nth == 0 ? 3000 + PHRASE_MS + (row - 1) * 500 : -1, -1));
    }
    talkbook_PlaybackOrProblem answer = talkbook_Reader_next_phrase(&reader);
    CHECK(answer.kind == talkbook_PlaybackOrProblem_failed && answer.failed.kind == talkbook_Problem_broken_link);
    CHECK(answer.failed.broken_link == table);

    table += 2 * ROWS - 1;
    CHECK(cue(talkbook_Reader_escape(&reader)).node == table);
    CHECK(book.questions < 100 * book.size);
  }
  CHECK(is_end(talkbook_Reader_next_phrase(&reader)));
  talkbook_drop_Reader(&reader);
  free(book.nodes);
  return unused;
}

// The books are read at the same time, on threads with small stacks.
int main(void) {
  void *(*checks[])(void *) = {textbook, one_long_list, deep_lists, many_sidebars, many_references, many_chapters, damaged_tables};
  enum { COUNT = sizeof checks / sizeof *checks };
  pthread_t threads[COUNT];
  pthread_attr_t attributes;
  pthread_attr_init(&attributes);
  CHECK(pthread_attr_setstacksize(&attributes, 256 * 1024) == 0);
  for (int i = 0; i < COUNT; i++) CHECK(pthread_create(&threads[i], &attributes, checks[i], NULL) == 0);
  for (int i = 0; i < COUNT; i++) pthread_join(threads[i], NULL);
}
