#!/bin/sh
set -e
# Swaps single shots of full-size plans, from C++.

. test/cpp/build.sh
run sanitized test/cpp/full_size.cpp swapped_shots
