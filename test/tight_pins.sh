#!/bin/sh
set -e
# Plans full-size shows whose pins leave little slack, from C++.

. test/cpp/build.sh
run sanitized test/cpp/full_size.cpp tight_pins
