// A player with no sound. It reads a command from each line of its input, and prints what would play.
#include <inttypes.h>
#include <stdio.h>
#include <string.h>
#include "book.h"

#define NODE(level, name, ...) {.depth = level, .kind = talkbook_Kind_##name, __VA_ARGS__}
#define SAYS(ms, words) .length_ms = ms, .text = words

static Node nodes[] = {
  NODE(0, section),
  NODE(1, page, SAYS(800, "Sidan 1"), .number = 1),
  NODE(1, heading, SAYS(1500, "Fåglar vid sjön"), .number = 1),
  NODE(1, paragraph),
  NODE(2, phrase, SAYS(2400, "Tranorna kommer i mars.")),
  NODE(2, note_reference, SAYS(500, "Not 1"), .neighbors.note = {true, 7}),
  NODE(2, phrase, SAYS(2600, "De dansar på stranden.")),
  NODE(1, note),
  NODE(2, phrase, SAYS(1900, "Vissa år redan i februari.")),
  NODE(1, page, SAYS(800, "Sidan 2"), .number = 2),
  NODE(1, heading, SAYS(1200, "Räkningen"), .number = 2),
  NODE(1, table),
  NODE(2, row),
  NODE(3, cell, SAYS(700, "Trana")),
  NODE(3, cell, SAYS(1100, "Tolv tusen")),
  NODE(2, row),
  NODE(3, cell, SAYS(700, "Änder")),
  NODE(3, cell),
  NODE(4, list),
  NODE(5, list_item, SAYS(900, "Gräsand")),
  NODE(5, list_item, SAYS(800, "Kricka")),
  NODE(2, row),
  NODE(3, cell, SAYS(700, "Sångsvan")),
  NODE(3, cell, SAYS(900, "Åttio")),
  NODE(1, paragraph, SAYS(2100, "I april flyger de norrut.")),
};

static const char *problem_text(talkbook_Problem problem) {
  switch (problem.kind) {
    case talkbook_Problem_past_end_of_clip: return "Så långt är inte klippet.";
    case talkbook_Problem_no_reference: return "Här finns ingen notreferens.";
    case talkbook_Problem_no_note: return "Noten saknas.";
    case talkbook_Problem_nothing_to_escape: return "Här finns inget att lämna.";
    case talkbook_Problem_not_found: return "Det finns ingen sådan rubrik eller sida.";
    case talkbook_Problem_unknown_node: return "Det stället finns inte i boken.";
    default: return "Boken är skadad.";
  }
}

static void describe(talkbook_Place place) {
  if (place.heading.is_some) printf(", %s", nodes[place.heading.value.node].text);
  if (place.page.is_some && place.page.value.number.is_some) {
    printf(", sidan %" PRIu32, place.page.value.number.value);
  }
  if (place.open_notes > 0) printf(", i en not");
  if (place.row.is_some) printf(", rad %" PRId64, place.row.value);
  if (place.column.is_some) printf(", kolumn %" PRId64, place.column.value);
  if (place.item.is_some) printf(", punkt %" PRId64, place.item.value);
  if (place.broken_link.is_some) printf(", boken är skadad");
  putchar('\n');
}

static void show(talkbook_PlaybackOrProblem answer) {
  if (answer.kind == talkbook_PlaybackOrProblem_failed) {
    puts(problem_text(answer.failed));
  } else if (answer.ok.kind == talkbook_Playback_end_of_book) {
    puts("Boken är slut.");
  } else {
    talkbook_Cue cue = answer.ok.play;
    printf("\"%s\" %" PRIu32 "+%" PRIu32 " ms", nodes[cue.node].text, cue.clip.begin_ms, cue.offset_ms);
    describe(cue.place);
  }
}

static void played_to(talkbook_Reader *reader, uint32_t offset_ms) {
  talkbook_NothingOrProblem answer = talkbook_Reader_played_to(reader, offset_ms);
  if (answer.kind == talkbook_NothingOrProblem_failed) puts(problem_text(answer.failed));
  else show(talkbook_Reader_current(reader));
}

// For a move whose `not_found` isn't about a heading or a page.
static void show_or_say(talkbook_PlaybackOrProblem answer, const char *not_found) {
  if (answer.kind == talkbook_PlaybackOrProblem_failed && answer.failed.kind == talkbook_Problem_not_found) puts(not_found);
  else show(answer);
}

static void show_jump_by_time(talkbook_PlaybackOrProblem answer) { show_or_say(answer, "Så lång är inte boken."); }

static void print_ms(talkbook_U64OrNone ms) {
  if (ms.is_some) printf("%" PRIu64, ms.value);
  else putchar('?');
}

static void print_span(const char *name, talkbook_Span span) {
  printf("%s ", name);
  print_ms(span.behind_ms);
  putchar('/');
  print_ms(span.ahead_ms);
  printf(" ms");
}

// Prints the time behind and the time ahead in the book, the chapter and the note.
static void show_times(talkbook_TimesOrProblem answer) {
  if (answer.kind == talkbook_TimesOrProblem_failed) {
    puts(problem_text(answer.failed));
    return;
  }

  talkbook_Times times = answer.ok;
  print_span("Boken", times.book);
  if (times.percent.is_some) printf(", %d %%", times.percent.value);
  if (times.chapter.is_some) print_span(", kapitlet", times.chapter.value);
  if (times.note.is_some) print_span(", noten", times.note.value);
  if (times.broken_link.is_some) printf(", boken är skadad");
  putchar('\n');
}

static void obey(talkbook_Reader *reader, const char *line) {
  char word[32] = "";
  uint32_t n = 0;
  sscanf(line, "%31s %9" SCNu32, word, &n);

  if (!strcmp(word, "played")) played_to(reader, n);
  else if (!strcmp(word, "next")) show(talkbook_Reader_next_phrase(reader));
  else if (!strcmp(word, "previous")) show(talkbook_Reader_previous_phrase(reader));
  else if (!strcmp(word, "rewind")) show(talkbook_Reader_rewind(reader, n));
  else if (!strcmp(word, "ahead")) show(talkbook_Reader_skip_ahead(reader, n));
  else if (!strcmp(word, "follow")) show(talkbook_Reader_follow_note(reader));
  else if (!strcmp(word, "escape")) show(talkbook_Reader_escape(reader));
  else if (!strcmp(word, "next-heading")) show(talkbook_Reader_next_heading(reader, UINT8_MAX));
  else if (!strcmp(word, "previous-heading")) show(talkbook_Reader_previous_heading(reader, UINT8_MAX));
  else if (!strcmp(word, "next-page")) show(talkbook_Reader_next_page(reader));
  else if (!strcmp(word, "previous-page")) show(talkbook_Reader_previous_page(reader));
  else if (!strcmp(word, "page")) show(talkbook_Reader_go_to_page(reader, n));
  else if (!strcmp(word, "node")) show(talkbook_Reader_go_to(reader, n, 0));
  else if (!strcmp(word, "times")) show_times(talkbook_Reader_times(reader, n == 0 ? 1 : n > UINT8_MAX ? UINT8_MAX : n));
  else if (!strcmp(word, "time")) show_jump_by_time(talkbook_Reader_go_to_time(reader, n));
  else if (!strcmp(word, "percent")) show_jump_by_time(talkbook_Reader_go_to_percent(reader, n));
  else if (!strcmp(word, "undo")) show_or_say(talkbook_Reader_undo_jump(reader), "Det finns inget hopp att ångra.");
  else if (!strcmp(word, "notes")) show(talkbook_Reader_set_enabled(reader, talkbook_Kind_note, n));
  else if (!strcmp(word, "pages")) show(talkbook_Reader_set_enabled(reader, talkbook_Kind_page, n));
  else puts("Okänt kommando.");
}

int main(void) {
  Book book = {.nodes = nodes, .size = sizeof nodes / sizeof *nodes};
  talkbook_ReaderOrProblem opened = talkbook_Reader_open(book_link(&book), 0);
  if (opened.kind == talkbook_ReaderOrProblem_failed) {
    puts(problem_text(opened.failed));
    return 1;
  }

  show(talkbook_Reader_current(&opened.ok));
  for (char line[100]; fgets(line, sizeof line, stdin);) obey(&opened.ok, line);
  talkbook_drop_Reader(&opened.ok);
}
