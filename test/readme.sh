#!/bin/sh
set -e
# Runs README.md's example, and compares what it prints with the output that's given there.

. test/cpp/build.sh

# Prints every block of code in this language.
blocks() { sed -n "/^\`\`\`$1\$/,/^\`\`\`\$/p" README.md | grep -v '^```'; }

# The blocks that follow the program go at the end of its `try`.
blocks cpp | awk '
  /^  } catch/ { in_ending = 1 }
  in_ending { ending = ending $0 "\n"; if ($0 == "}") in_ending = 0; next }
  { print }
  END { printf "%s", ending }
' > $out/readme.cpp

run sanitized $out/readme.cpp > $out/readme.txt
blocks text | diff - $out/readme.txt
