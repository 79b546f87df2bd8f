#!/bin/sh
# However a command is given the table's file, --out is refused just when it names that file.
set -eu

# The blank line is there for the shell to read first.
printf '\nvolume,density,grade,phase\n1000,2.5,0.5,F1\n' > original
mkdir folder
cp original table
ln -s table soft
ln table hard

by_name() { "$@" table; }
by_link() { "$@" soft; }
by_device() { "$@" /dev/stdin < table; }
redirected() { "$@" - < table; }
open_both_ways() { "$@" - <> table; }
partly_read() { { read -r _; "$@" -; } < table; }

for command in sweep 'chart --mill 1' 'plan --mill 1'; do
  "$PROGRAM" $command original > expected
  for way in by_name by_link by_device redirected open_both_ways partly_read; do
    for out in table folder/../table soft hard; do
      code=0
      $way "$PROGRAM" $command -o $out 2> err || code=$?
      if [ $code != 2 ] || ! grep -q 'would overwrite the table' err || ! cmp -s original $out; then
        echo "$command -o $out, $way: the table wasn't spared (exit code $code)"
        exit 1
      fi
    done

    cp original other
    $way "$PROGRAM" $command -o other
    cmp expected other
  done

  cp original other
  cat table | "$PROGRAM" $command - -o other
  cmp expected other
done
