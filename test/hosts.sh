#!/bin/sh
# Builds the library, and runs the C++ demo and tests against it. It runs in the package's folder.
set -eu

stet build --lib c pathtiming.stet -o dist/c
for program in demo tests; do
  c++ -std=c++20 -O2 -Wall -Wextra -Werror -I dist/c hosts/cpp/$program.cpp dist/c/libpathtiming.a \
    -pthread -o dist/$program
  dist/$program
done
