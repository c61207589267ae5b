#!/bin/sh
# An importer whose functions can overflow has to be able to prove simple claims. This fails if they
# come to depend on the proofs that need the laws. Run it from the project's top.
set -e

package=$PWD
project=$(mktemp -d)
trap 'rm -rf "$project"' EXIT
cp demo/package.stet demo/ledger.stet "$project"
cd "$project"
stet add "$package" acme/segment_tree
stet prove --thorough ledger.stet
