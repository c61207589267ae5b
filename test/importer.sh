#!/bin/sh
# A claim that rests on the package's is proved all over again, for the importer's own types and
# functions, and without the package's saved proofs. So this fails if a claim stops saying what an
# importer needs, names something private, or has a proof that only just passes here.
set -e

package=$PWD
project=$(mktemp -d)
trap 'rm -rf "$project"' EXIT
cp demo/package.stet demo/dike.stet "$project"
cd "$project"
stet add "$package" acme/segment_tree
stet prove --thorough dike.stet
