#!/bin/sh
# Builds the library for C, and runs its callers. It runs in the package's folder.
set -eu

# This stays out of dist/, since the header of a plain build calls every claim unproved.
stet build --lib c talkbook.stet -o tmp/hosts/c

compile() {
  cc -O2 -Wall -Wextra -Werror -iquote tmp/hosts/c "hosts/c/$1.c" hosts/c/book.c \
    tmp/hosts/c/talkbook_rt.c tmp/hosts/c/libtalkbook.a -pthread -o "tmp/hosts/$1"
}

# Each line of the session is a command, and then the answer that the player has to give.
compile player
sed -n 's/ *| .*//p' test/session.txt | sed 1d | tmp/hosts/player > tmp/hosts/heard.txt
sed -n 's/^[^|]*| //p' test/session.txt | diff - tmp/hosts/heard.txt

compile large_books
tmp/hosts/large_books
