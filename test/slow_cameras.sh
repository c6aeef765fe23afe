#!/bin/sh
set -e
# Plans full-size shows with pins and very slow cameras, from C++.

out=tmp/slow_cameras
. hosts/cpp/build_for_tests.sh

build full_size
$out/full_size slow_cameras
