#!/bin/sh
# Builds the library and its C++ callers, and runs them. It runs in the project's folder.
set -eu

stet build --lib c hoist.stet -o dist/c
compile() {
  c++ -std=c++20 -O2 -Wall -Wextra -Werror -isystem dist/c "hosts/cpp/$1.cpp" dist/c/libhoist.a \
    -pthread -o "dist/$1"
}

compile tests
dist/tests

compile demo
dist/demo > dist/demo.txt
tail -n 1 dist/demo.txt | grep -Fx 'Completed: 6. Rinsed: 2. Unrinsed: 0. Overstays: 1.'
grep -F 'SC-1 #3 is HANDED OVER (racks: 5)' dist/demo.txt
