#!/bin/sh
# Builds the library, and runs the C++ demo and tests against it. It runs in the package's folder.
set -eu

# Saves the block of README.md whose opening fence gives this file name.
from_readme() {
  awk -v name="$1" '/^```/ { is_inside = ($2 == name); next } is_inside' README.md > "dist/readme/$1"
}

stet build --lib c pathtiming.stet -o dist/c
mkdir -p dist/readme
from_readme time_together.hpp

for program in demo tests; do
  c++ -std=c++20 -O2 -Wall -Wextra -Werror -I dist/c -I hosts/cpp -I dist/readme \
    hosts/cpp/$program.cpp dist/c/libpathtiming.a -pthread -o dist/$program
  dist/$program
done
