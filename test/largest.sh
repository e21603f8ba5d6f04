#!/bin/sh
# Runs each command on the largest ship that six digits can number.
set -eu

cat > ship <<END
hold bays 01-99 rows 00-99 tiers 02-48
deck bays 01-99 rows 00-99 tiers 50-98
cover bays 01-49 from row 98 to row 99
END

# Prints a code for every row and tier, in each bay from 01 to 99 by the given step.
fill() {
  awk -v step="$1" 'BEGIN {
    for (bay = 1; bay <= 99; bay += step)
      for (row = 0; row <= 99; row++)
        for (tier = 2; tier <= 98; tier += 2) printf "%02d%02d%02d\n", bay, row, tier
  }'
}

# Runs the program, and checks its exit code and how many lines it prints.
expect_lines() {
  expected="exit $1, $2 lines"
  shift 2
  code=0
  "$PROGRAM" "$@" > out 2> err || code=$?
  actual="exit $code, $(($(wc -l < out))) lines"
  [ "$actual" = "$expected" ] || { echo "$*: expected $expected, but got $actual"; exit 1; }
}

fill 2 > full
expect_lines 0 245000 describe ship full
expect_lines 0 1 check ship full
expect_lines 0 $((23 + 25 * 100 * 25)) lift ship full 010002
expect_lines 1 48 lift ship full 999902  # No cover is over it.

# With every long box as well, each row and tier has 98 long-short and 48 long-long overlaps.
fill 1 > crowded
expect_lines 0 485100 describe ship crowded
expect_lines 1 $((146 * 100 * 49)) check ship crowded

# The boxes in the way spread two bay numbers aft with each tier. That's 2, 4 … 46 in the hold's
# one row, and 50, 52 … 98 in each row on deck.
expect_lines 1 $((23 * 24 + 100 * 25 * 74)) lift ship crowded 010002

# The same ship with every bulkhead, and a cover under each pair of neighboring rows in each bay.
grep -v cover ship > divided
awk 'BEGIN {
  for (bay = 1; bay <= 99; bay += 2) {
    if (bay < 99) printf "bulkhead bay %02d\n", bay + 1
    for (row = 1; row <= 99; row++)
      printf "cover bays %02d from row %02d to row %02d\n", bay, row, (row > 1 ? row - 2 : 0)
  }
}' >> divided
expect_lines 0 1 check divided full
expect_lines 0 $((23 + 2 * 25)) lift divided full 999902
expect_lines 2 0 check divided crowded

# There are 127,500 covers that are one row wide. Those in a single bay come first and fill the
# ship, so all the rest are refused.
grep -v cover ship > doubled
awk 'BEGIN {
  for (reach = 0; reach <= 98; reach += 2)
    for (fore = 1; fore + reach <= 99; fore += 2)
      for (row = 0; row <= 99; row++)
        printf "cover bays %02d-%02d from row %02d to row %02d\n", fore, fore + reach, row, row
}' >> doubled
expect_lines 2 0 lift doubled full 999902
[ "$(grep -c overlaps err)" -eq $((127500 - 5000)) ]

# The longest of them fill it too.
grep 'bays 01-99' doubled > lengthwise
expect_lines 0 $((23 + 50 * 25)) lift lengthwise full 999902

# The first 5,000 are the most covers that a ship can have.
head -n $((2 + 5000)) doubled > narrow
expect_lines 0 $((23 + 25)) lift narrow full 999902

# Without the last of them, just the last row of the last bay is exposed.
sed '$d' narrow > exposed
expect_lines 1 $((23 + 25)) lift exposed full 990002
grep -q 'no cover is over row 99 in bay 99' err

# Port calls that move every box. The first discharges them all.
sed 's/$/:NLRTM/' full > all
expect_lines 0 $((245000 + 2 * 4950 + 1)) discharge divided all NLRTM
expect_lines 0 0 sail narrow all NLRTM

# The second discharges the lowest tier of the hold, and sets all the rest aside.
sed 's/02$/02:NLRTM/; /:/!s/$/:DEHAM/' full > lowest
expect_lines 1 $((5000 + 2 * 240000 + 2 + 1)) discharge ship lowest NLRTM
expect_lines 0 $((5000 + 2 * 240000 + 2 * 5000 + 1)) discharge narrow lowest NLRTM
expect_lines 0 240000 sail divided lowest NLRTM
grep -v '48$' full | sed 's/$/:DEHAM/' | cmp - out

# Prints stacks of long boxes, in each row from 01 to 99 by the given step. Each stands on two short
# boxes, of which one is discharged, so all the long ones have to wait.
fill_uneven() {
  awk -v step="$1" 'BEGIN {
    for (bay = 2; bay <= 98; bay += 4)
      for (row = 1; row <= 99; row += step)
        for (tier = 2; tier <= 98; tier += 2)
          if (tier == 2 || tier == 50)
            printf "%02d%02d%02d:NLRTM %02d%02d%02d\n", bay - 1, row, tier, bay + 1, row, tier
          else
            printf "%02d%02d%02d\n", bay, row, tier
  }'
}

# With the port side empty, they all find a place.
sed 's/01-49/01-99/' ship > covered
fill_uneven 2 > starboard
expect_lines 0 $((25 * 50 * 49)) sail covered starboard NLRTM
mv out sailed
expect_lines 0 1 check covered sailed

# With only the center row empty, they fill that, and the rest find no place in any row.
fill_uneven 1 > uneven
expect_lines 1 $((25 * 99 * 49)) sail covered uneven NLRTM
[ "$(grep -c '^no place' out)" -eq $((25 * (99 * 47 - 49))) ]
