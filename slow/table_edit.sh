#!/bin/sh
# Starts loads on one build, edits the cooling table, and reads the book back on the new build.
# The table is compiled in, so this runs the scenes in slow/table_edit.scenes on a copy of the project.
# Like the other tests, they quote the figures that the table has today.
set -eu
cd "$(dirname "$0")/.."
. slow/two_builds.inc

# The last commit whose loads were saved with only their cycle's letter.
letters_only=da9f9d9

longer_e='s/^(  e +\| "E" +\| 38 +)\|.*/\1| 7 | 18 | 15/'

# Every letter, thickness, step and temperature changes, apart from the last row's 100 mm.
all_new='s/^(  [a-h] +\| "[A-H])" +\| ([0-9]+) +\| ([0-9]+) +\| ([0-9]+) +\| ([0-9]+)$/\12" | \2 | \30 | \40 | \50/
  s/(2" \| )([0-9]{1,2}) /\1\2 + 1 /
  s/(annealing_point|strain_point|room_heat)(:| =) [0-9]+/& - 10/g'

for first_build in HEAD $letters_only; do
  run_scenes table_edit "$first_build" "made longer" "$longer_e"
  run_scenes table_edit "$first_build" "every figure" "$all_new"
done
