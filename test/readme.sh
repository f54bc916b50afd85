#!/bin/sh
# Runs each example in README.md as another program, which is how a site uses the package. Each has
# to print what the comments on its `Console.print` lines say.
. test/site.sh

count=$(grep -c '^```stet$' "$package/README.md")
for number in $(seq "$count"); do
  awk -v number="$number" '/^```/ { inside = $0 == "```stet" && ++seen == number; next } inside' \
    "$package/README.md" > src/main.stet
  sed -n 's|.*Console\.print(.*)  // ||p' src/main.stet > expected
  run stet build src/main.stet --dev -o main
  ./main > printed
  diff expected printed
done
