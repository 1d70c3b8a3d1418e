#!/bin/sh
# Tries the built program, $PROGRAM, on real files and pipes. It runs in an empty folder.
set -eu

printf 'id,sire,dam,sex\nram,,,M\newe,ram,,F\nlamb,ram,ewe,F\n' > pedigree.csv
"$PROGRAM" inbreeding pedigree.csv > from_file
cat pedigree.csv | "$PROGRAM" inbreeding - > from_pipe
cmp from_file from_pipe
grep -q '^lamb,0.250000' from_file

# Output that's lost mustn't look like success.
if [ -w /dev/full ] && "$PROGRAM" inbreeding pedigree.csv > /dev/full 2> err; then
  echo "writing to a full disk succeeded"
  exit 1
fi
