#!/bin/sh
# The limits on calls count the helpers in algebra.stet. So this checks that the tree's code has no
# other way to the caller's functions: it names none of them, and calls no search's test itself.
set -e

for file in *.stet proofs/*.stet; do
  case $file in algebra.stet | checker.stet) continue ;; esac
  code=$(stet doc "$file" --code)
  if echo "$code" | sed 's|//.*||' | grep -E '\b(combine|compose|apply)\b|\bis_reached\('; then
    echo "$file goes round the helpers that count calls"
    exit 1
  fi
done
