#!/bin/sh
# The limits in package.stet also decide which links are followed, and only the built program has
# them. There's no terminal here, so a faulty chart shows which files were read.
set -eu
mkdir lib other
printf 'Title: Here\n| H |\n' > lib/a.chart
printf 'Title: There\n| H |\n' > other/b.chart
ln -s ../other lib/basie
ln -s ../other lib/.old
ln -s ../other/b.chart lib/c.chart

link="it's a link that wasn't followed, but you can name it on the command line"
here="lib/a.chart:2: H isn't a chord (in Here)"
there="lib/basie/b.chart:2: H isn't a chord (in There)"

# Runs the program on the paths in $1. It has to report just the lines that follow.
check() {
  paths=$1
  shift
  printf '%s\n' "$@" "changes: found no charts to search" > expected
  "$PROGRAM" $paths 2>&1 > /dev/null | diff expected -
}

check "lib" "lib/basie: $link" "lib/c.chart: $link" "$here"
check "lib lib/basie" "lib/c.chart: $link" "$here" "$there"
check "lib/basie/ lib" "lib/c.chart: $link" "$there" "$here"

rm lib/basie
ln -s "$PWD/other" lib/basie
check "lib" "lib/basie: $link" "lib/c.chart: $link" "$here"

# The program may save medleys in the working folder, and still follows a link that is named there.
rm lib/basie lib/c.chart
mkdir work
ln -s ../lib work/book
cd work
check "book" "book/a.chart:2: H isn't a chord (in Here)"
