#!/bin/sh
set -e
# Counts the questions that are asked about cameras which can't make some moves, from C++.

. test/cpp/build.sh
run optimized test/cpp/waits.cpp impossible_moves
