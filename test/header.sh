#!/bin/sh
# Checks what a release's C header says is proved. It runs in the package's folder.
set -eu

stet release --lib c talkbook.stet -o tmp/header
header=tmp/header/talkbook.h

if grep -n -A3 'not proved' "$header"; then
  echo "The header calls a claim unproved, and README.md says that they're all proved." >&2
  exit 1
fi

# Every export that edits a reader, including a new one, has to claim the rules that they share. Its
# claims are in the comment above it, and a blank line comes before that.
#
# `ending` is the claim on where it may end up, which is `is_move_from` unless it may enter a note,
# change the kinds or undo. `memory` is the claim on the place to undo to, which only a jump or an
# undo replaces.
awk '
  /^$/ { keeps_place = 0; ending = ""; memory = "" }
  /^\/\/ - `if fails \{ identical\(self, old self\) \}`/ { keeps_place = 1 }
  /^\/\/ - `@is_move_from\(old self\)`/ { ending = "is_move_from" }
  /^\/\/ - `@may_follow\(old self\) and / { ending = "may_follow" }
  /^\/\/ - `if succeeds \{ @is_undo_from\(old self\) \}`/ { ending = "is_undo_from" }
  /^\/\/ - `@remembers_the_same\(old self\)`/ { memory = "remembers_the_same" }
  /^\/\/ - `if succeeds \{ @remembers\(old @trail\) \}`/ { memory = "remembers" }
  /^static inline .*[(,] ?talkbook_Reader \*/ && !/talkbook_drop_/ {
    edits++
    is_undo = /_undo_jump\(/
    is_jump = /_((next|previous)_(heading|page)|go_to[a-z_]*)\(/
    changes_what_is_heard = /_(follow_note|set_enabled)\(/

    needed_ending = is_undo ? "is_undo_from" : changes_what_is_heard ? "may_follow" : "is_move_from"
    needed_memory = is_jump || is_undo ? "remembers" : "remembers_the_same"
    if (!keeps_place || ending != needed_ending || memory != needed_memory) {
      print "This export has to claim that a refusal changes nothing, " needed_ending " and " \
        needed_memory ": " $0
      bad = 1
    }
  }
  END { exit bad || edits == 0 }
' "$header" >&2
