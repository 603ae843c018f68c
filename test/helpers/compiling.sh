# Helpers for the scripts that show that a misuse of the package doesn't compile. Each reads a whole
# program from standard input, and ends the script if the compiler's answer is the wrong one.

# The program has to be inside the project, to import the package by its name.
mkdir -p tmp
work=$(mktemp -d tmp/compiling.XXXXXX)
trap 'rm -rf "$work"' EXIT

check_program() {
  cat > "$work/main.stet"
  stet check "$work/main.stet" > "$work/printed" 2>&1
}

fail_because() {
  echo "$1"
  cat "$work/main.stet" "$work/printed"
  exit 1
}

expect_compiles() {
  check_program || fail_because "this program should compile:"
}

# Takes a pattern for the start of the error.
expect_error() {
  if check_program; then fail_because "this program shouldn't compile:"; fi
  grep "error: $1" "$work/printed" || fail_because "this program's error should match $1:"
}
