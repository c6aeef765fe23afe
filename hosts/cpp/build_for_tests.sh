# The scripts in test/ source this, with `out` set to a folder of their own. It builds the library
# for C, with sanitizers to catch leaks unless the script sets `flags` too.

stet build --lib c cuts.stet -o $out
flags=${flags:-"-O1 -fsanitize=address,undefined -fno-sanitize-recover=all"}
for name in cuts_rt cuts_try; do cc $flags -fexceptions -c $out/$name.c -o $out/$name.o; done

# Builds hosts/cpp/NAME.cpp as $out/NAME.
build() {
  c++ -std=c++20 $flags -Wall -Wextra -Werror -I$out hosts/cpp/$1.cpp hosts/cpp/cuts.cpp \
    $out/cuts_rt.o $out/cuts_try.o $out/libcuts.a -pthread -o $out/$1
}
