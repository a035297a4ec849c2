#!/bin/sh
# Builds the library, and runs README.md's example and the C++ demo and tests against it. It runs in
# the package's folder.
set -eu

# Saves the block of README.md whose opening fence gives this file name.
from_readme() {
  awk -v name="$1" '/^```/ { is_inside = ($2 == name); next } is_inside' README.md > "dist/readme/$1"
}

run() {
  c++ -std=c++20 -O2 -Wall -Wextra -Werror -I dist/c -I hosts/cpp -I dist/readme \
    "$1/$2.cpp" dist/c/libpathtiming.a -pthread -o "dist/$2"
  "dist/$2"
}

stet build --lib c pathtiming.stet -o dist/c
mkdir -p dist/readme
for name in example.cpp example.txt time_together.hpp; do from_readme $name; done

run dist/readme example > dist/readme/printed.txt
diff dist/readme/example.txt dist/readme/printed.txt
run hosts/cpp demo
run hosts/cpp tests
