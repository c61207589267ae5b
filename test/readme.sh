#!/bin/sh
# Runs README.md's program as it's shown, and tries the misuses that it says the compiler refuses.
set -e

package=$PWD
project=$(mktemp -d)
trap 'rm -rf "$project"' EXIT
cp demo/package.stet "$project"
cd "$project"
stet add "$package" acme/segment_tree

# Prints the README's block of code in a language.
block() { sed -n "/^\`\`\`$1\$/,/^\`\`\`\$/p" "$package/README.md" | sed '1d;$d'; }

block stet > example.stet
stet run example.stet > example.out
block text | diff - example.out

# Adds a line to the end of that program's main, and expects an error with the given code.
expect_refused() {
  block stet | sed '$d' > misuse.stet
  printf '  _ = %s\n}\n\ndata Full {}\n' "$2" >> misuse.stet
  if stet check misuse.stet > misuse.out 2>&1 || ! grep -q "error: $1:" misuse.out; then
    cat misuse.out
    echo "this wasn't refused with $1: $2"
    exit 1
  fi
}

expect_refused edit-overlap 'days.rewrite(0, 5, (_, _) => :put(days.size()))'
expect_refused undeclared-error 'days.rewrite(0, 5, (_, _) => fail Full {})'
for search in find_first find_last; do
  expect_refused edit-overlap "days.$search(0, 5, _ => { days.set(0, 1) catch _ {}; true })"
  expect_refused undeclared-error "days.$search(0, 5, _ => fail Full {})"
done
