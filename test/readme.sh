#!/bin/sh
# Follows README.md as a new user would: adds the package to an empty program, releases the example
# and runs it.
set -eu

package=$PWD
app=$(mktemp -d)
trap 'rm -rf "$app"' EXIT
cd "$app"

stet new . tool empty
stet add "$package" p2p/kbuckets
sed -n '/^```stet$/,/^```$/{/^```/!p;}' "$package/README.md" > src/main.stet
stet release

out/main > printed
printf 'dee\nbob\n' | diff - printed
