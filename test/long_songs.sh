#!/bin/sh
set -e
# Plans shows of real size and beyond, from C++.

. test/cpp/build.sh
run sanitized test/cpp/full_size.cpp long_songs
