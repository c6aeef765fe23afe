# The scripts in test/ source this. They share their builds, and may run side by side.

out=tmp/cpp
mkdir -p $out

# A build is redone if any of this has changed.
sources=$({
  stet --version
  c++ --version
  cat ./*.stet proofs/*.stet hosts/cpp/* test/cpp/* README.md
} | cksum)

# once NAME COMMAND... runs the command, unless a script already has for these sources.
once() (
  stamp=$out/$1.built
  shift
  exec 9>> $stamp
  flock 9
  if [ "$(cat $stamp)" = "$sources" ]; then return; fi
  : > $stamp
  "$@"
  echo "$sources" > $stamp
)

build_bindings() {
  mkdir -p $dir
  for name in cuts_rt cuts_try; do cc $flags -fexceptions -c $out/lib/$name.c -o $dir/$name.o; done
  $cxx -c hosts/cpp/cuts.cpp -o $dir/cuts.o
}

# run KIND FILE ARGUMENT... builds a C++ program and runs it. The kind is `sanitized`, which catches
# leaks, or `optimized`, for a test that's timed or heavy.
run() (
  case $1 in
    sanitized) flags="-O1 -fsanitize=address,undefined -fno-sanitize-recover=all" ;;
    optimized) flags=-O2 ;;
    *) exit 2 ;;
  esac

  dir=$out/$1
  program=$(basename $2 .cpp)
  cxx="c++ -std=c++20 $flags -Wall -Wextra -Werror -I$out/lib -Ihosts/cpp"
  once lib stet build --lib c cuts.stet -o $out/lib >&2
  once $1 build_bindings
  once $1/$program $cxx $2 $dir/*.o $out/lib/libcuts.a -pthread -o $dir/$program

  shift 2
  $dir/$program "$@"
)
