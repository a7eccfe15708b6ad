# Each script sources this. It leaves the script in an empty program that has added the package, and
# removes that program when the script ends. $package is the package's folder.
package=$PWD
app=$(mktemp -d)
trap 'rm -rf "$app"' EXIT
cd "$app"

stet new . tool empty
stet add "$package" p2p/kbuckets

# Releases the program and runs it. It has to print just these lines, one for each argument.
expect_release_to_print() {
  stet release
  out/main > printed
  printf '%s\n' "$@" | diff - printed
}
