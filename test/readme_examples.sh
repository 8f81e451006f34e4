#!/bin/sh
# Follows README.md as a new user would. It runs each of the Stet examples in a new program, and
# checks that it prints what the comments after its `Console.print` calls say.
set -eu

package=$PWD
folder=$(mktemp -d)
trap 'rm -rf "$folder"' EXIT
cd "$folder"
stet new birds tool empty
cd birds

# The program gets just the permissions that README.md tells its reader to add.
grep '^  may ' "$package/README.md" >> package.stet
stet add "$package" local/cuckoo

awk '
  /^```/ { file = ($0 == "```stet") ? "../example_" ++count : ""; next }
  file != "" { print > file }
' "$package/README.md"

for example in ../example_*; do
  cp "$example" src/main.stet
  sed -n 's|^ *Console.print(.*)  // ||p' "$example" > ../expected
  stet run > ../printed
  diff ../expected ../printed
done
