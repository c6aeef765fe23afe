#!/bin/sh
set -e
# Renumbers plans of real size and beyond, from C++.

. test/cpp/build.sh
run sanitized test/cpp/full_size.cpp renumbering
