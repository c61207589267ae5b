#!/bin/sh
# The limits on calls count the helpers in algebra.stet. So this checks that the tree's code has no
# other way to the caller's functions.
set -e

# Leaves out the comments, the algebra's fields, the five helpers, each parameter for a caller's
# function, and a `decide` that's passed to its helper.
without_declarations() {
  sed -E 's|//.*||
    /\|   (combine|compose|apply): fn\(/d
    /\| fn Algebra\.call_(combine|compose|apply)\([^{]*\{ @[a-z]+\([a-z, ]*\) \}$/d
    /\| inline fn call_test</ { N; /\|   is_reached\(folded\)$/d; }
    /\| inline fn call_decide</,/\| \}$/ s/\|   decide\(index, item\)$//
    s/decide: fn\(Int, (S|Summary)\) -> Verdict<(S|Summary)>//
    s/call_decide\(decide,//
    s/is_reached: fn\(Summary\) -> Bool//'
}

# Leaves a # for each use of a search's test, unless it's passed to call_test or a method of self.
mark_stray_tests() {
  tr '\n#' '  ' | sed -E 's/is_reached/#/g
    :again
    s/\([^()#]*\)//g
    s/(@[a-z_]+|call_test)\([^()]*\)//g
    t again'
}

# The functions themselves, the checker's methods, and a function that goes by another name.
routes='\b(combine|compose|apply|decide)\b|\bis_reached\(|[.@]check_|\bfn\('

for file in *.stet proofs/*.stet; do
  case $file in checker.stet) continue ;; esac
  listing=$(stet doc "$file" --code)
  code=$(printf '%s\n' "$listing" | without_declarations)
  if echo "$code" | grep -E "$routes" || echo "$code" | mark_stray_tests | grep -oE '.{0,40}#'; then
    echo "$file goes round the helpers that count calls"
    exit 1
  fi
done
