#!/bin/sh
set -e
# Plans full-size shows with pins and very slow cameras, from C++.

. test/cpp/build.sh
run sanitized test/cpp/full_size.cpp slow_cameras
