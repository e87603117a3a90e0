#!/bin/sh
# Checks what a release's C header says is proved. It runs in the package's folder.
set -eu

stet release --lib c talkbook.stet -o tmp/header
header=tmp/header/talkbook.h

if grep -n -A3 'not proved' "$header"; then
  echo "The header calls a claim unproved, and README.md says that they're all proved." >&2
  exit 1
fi

# Every export that edits a reader, including a new one, has to claim the rules that they share.
awk '
  /^$/ { keeps_place = 0; follows = 0; remembers = 0 }
  /^\/\/ - `if fails \{ identical\(self, old self\) \}`/ { keeps_place = 1 }
  /^\/\/ - `@is_move_from\(old self\)`/ { follows = 1 }
  /^\/\/ - `@may_follow\(old self\) and / { follows = 2 }
  /^\/\/ - `if succeeds \{ @is_undo_from\(old self\) \}`/ { follows = 3 }
  /^\/\/ - `@remembers_the_same\(old self\)`/ { remembers = 1 }
  /^\/\/ - `if succeeds \{ @remembers\(old @trail\) \}`/ { remembers = 2 }
  /^static inline .*[(,] ?talkbook_Reader \*/ && !/talkbook_drop_/ {
    edits++
    must_follow = /_undo_jump\(/ ? 3 : /_(follow_note|set_enabled)\(/ ? 2 : 1
    must_remember = /_((next|previous)_(heading|page)|go_to[a-z_]*|undo_jump)\(/ ? 2 : 1
    if (!keeps_place || follows != must_follow || remembers != must_remember) {
      print "This export lacks a claim that the others have: " $0
      bad = 1
    }
  }
  END { exit bad || edits == 0 }
' "$header" >&2
