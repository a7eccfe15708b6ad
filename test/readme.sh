#!/bin/sh
# Follows README.md as a new user would: adds the package to an empty program, releases each example
# and runs it.
set -eu

package=$PWD
app=$(mktemp -d)
trap 'rm -rf "$app"' EXIT
cd "$app"

stet new . tool empty
stet add "$package" p2p/kbuckets

run_example() {
  awk -v wanted="$1" '/^```/ { inside = /stet/ && ++count == wanted; next } inside' \
    "$package/README.md" > src/main.stet
  stet release
  out/main > printed
}

run_example 1
printf 'dee\nbob\n' | diff - printed

run_example 2
printf 'bob\n' | diff - printed
