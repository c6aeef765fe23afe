#!/bin/sh
set -e
# Revises long songs with some of their beats opened, from C++.

. test/cpp/build.sh
run optimized test/cpp/opened.cpp
