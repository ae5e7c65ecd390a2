#!/bin/sh
# Builds the library and its C++ callers, and runs them. It runs in the project's folder.
set -eu

stet build --lib c hoist.stet -o dist/c
compile() {
  c++ -std=c++20 -O2 -Wall -Wextra -Werror -isystem dist/c -I hosts/cpp "$1" dist/c/libhoist.a \
    -pthread -o "dist/$(basename "$1" .cpp)"
}

compile hosts/cpp/tests.cpp
dist/tests

compile hosts/cpp/demo.cpp
dist/demo > dist/demo.txt
tail -n 1 dist/demo.txt | grep -Fx 'Completed: 6. Rinsed: 2. Unrinsed: 0. Overstays: 1.'
grep -F 'SC-1 #3 is HANDED OVER (racks: 5)' dist/demo.txt

# The README's first block of C++ is a whole program, and the README says what it prints.
awk '/^```$/ { exit } is_code; /^```cpp$/ { is_code = 1 }' README.md > dist/example.cpp
compile dist/example.cpp
grep -Fx "It prints \`$(dist/example)\`." README.md
