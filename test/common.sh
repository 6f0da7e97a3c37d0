# What the scripts here share. It has no #! line, so stet doesn't run it as a test.
set -e

out=$(mktemp -d)
trap 'rm -rf "$out"' EXIT

# Builds a source file as $program.
program="$out/program"
build() { stet build "$1" -o "$program"; }

# Runs a command, which has to succeed and to print just what's on standard input.
expect_output() {
  "$@" < /dev/null > "$out/printed"
  diff - "$out/printed"
}
