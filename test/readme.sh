#!/bin/sh
# Runs each example in README.md as another program, which is how a site uses the package. Each has
# to print what the comments on its `Console.print` lines say.
set -eu

package=$PWD
site=$(mktemp -d)
trap 'rm -rf "$site"' EXIT
cd "$site"
cp "$package/package.stet" .
stet add "$package" plant/permit > log 2>&1 || { cat log; exit 1; }

count=$(grep -c '^```stet$' "$package/README.md")
for number in $(seq "$count"); do
  awk -v number="$number" '/^```/ { inside = $0 == "```stet" && ++seen == number; next } inside' \
    "$package/README.md" > main.stet
  sed -n 's|.*Console\.print(.*)  // ||p' main.stet > expected
  stet build main.stet --dev -o main > log 2>&1 || { cat main.stet log; exit 1; }
  ./main > printed
  diff expected printed
done
