#!/bin/sh
set -e
# Replaces every shot of a very long song, from C++.

. test/cpp/build.sh
run sanitized test/cpp/full_size.cpp long_revision
