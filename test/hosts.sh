#!/bin/sh
# Builds the library for C, and runs its callers. It runs in the package's folder.
set -eu

stet build --lib c talkbook.stet -o dist/c

compile() {
  cc -O2 -Wall -Wextra -Werror -iquote dist/c "hosts/c/$1.c" hosts/c/book.c dist/c/talkbook_rt.c \
    dist/c/libtalkbook.a -pthread -o "dist/$1"
}

# Each line of the session is a command, and then the answer that the player has to give.
compile player
sed -n 's/ *| .*//p' test/session.txt | sed 1d | dist/player > dist/heard.txt
sed -n 's/^[^|]*| //p' test/session.txt | diff - dist/heard.txt

compile large_books
dist/large_books
