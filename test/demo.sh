#!/bin/sh
# Adds the package to a copy of demo/, as a user would, and then builds and runs each program.
set -e

package=$PWD
project=$(mktemp -d)
trap 'rm -rf "$project"' EXIT
cp demo/*.stet "$project"
cd "$project"
stet add "$package" acme/segment_tree
for name in bookings table_view large calendar_load table_load measure_load; do
  stet build "$name.stet" -o "$name"
done

./bookings > bookings.out
diff - bookings.out <<'END'
booked 4 on days 3..10
booked 5 on days 8..15
no room for 3 on days 5..12: day 8 would be over capacity
booked 5 on days 10..20
the busiest day has 10 guests
with the owner, day 10 is over capacity
END

./table_view > table_view.out
diff - table_view.out <<'END'
layout: no counterexample in these samples
mistake: apply(compose(set_to(40), grow_by(5)), Rows { count: 1, height: 20 }) is Rows { count: 1, height: 25 }, but apply(grow_by(5), apply(set_to(40), Rows { count: 1, height: 20 })) is Rows { count: 1, height: 45 }
offset 0 is in row 0, which starts at 0
offset 2000 is in row 100, which starts at 2000
offset 5000 is in row 172, which starts at 4990
offset 22749 is in row 999, which starts at 22730
offset 22750 is past the end
after measuring, rows 99..106 are [20, 30, 26, 44, 26, 61, 40]
the table's height is 22737
with rows 400..500 dragged to 30:
  the table's height would be 23737, and row 500 would start at 13737
with rows 400..500 dragged to 50:
  the table's height would be 25737, and row 500 would start at 15737
during the drag, the table's height is still 22737
after the drop, it's 25737
END

# This fails if the tree ever disagrees with a plain array.
./large

# These add up every answer under a heavy load, so tuning mustn't change them.
./calendar_load > loads.out
./table_load >> loads.out
diff - loads.out <<'END'
refused 1439779, full days 2621938958, peaks 36134857615
rows 500378861873, tops 18729637490835, heights 40778845
END

./measure_load > measure.out
diff - measure.out <<'END'
1000000 rows, from [25, 11, 12] to [15, 16, 25]
measured: 13000027
rewritten: 16000018
put back one by one: 13000027
END
