#!/bin/sh
# Asks for a hint that's nearly the slowest known. The slowest like it took 2.6 s and 85 MB.
#
#     time bench/slow_hint.sh tmp/main
#
# The volume has no free inode, and one file that has many names and its blocks out of order, so the
# search's estimate is far too low.
set -e

setup='create /f; create /t; append /t X; append /f A; unlink /t; append /f B; mkdir -p /a/a/a/a/a/a'
directory=
for depth in 1 2 3 4 5 6; do
  directory=$directory/a
  for name in m n o p; do setup="$setup; link /f $directory/$name"; done
done

set_file=$(mktemp)
trap 'rm "$set_file"' EXIT
echo "explain $setup => link /f /z" > "$set_file"
printf 'link /f /z; truncate /f\nhint\n' | "$1" play "$set_file" 1 | grep -A 1 'From here'
