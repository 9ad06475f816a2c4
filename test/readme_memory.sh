#!/bin/sh
# Importers set their limits by README.md, so no job may take more memory than it says to allow.
set -eu

folder=$(mktemp -d)
trap 'rm -rf "$folder"' EXIT
stet build bench/memory.stet -o "$folder/memory"

status=0
for job in encode center decode same compare search group2 group6; do
  allowed=$(sed -n "s/^| $job |.*| \([0-9]*\) |\$/\1/p" README.md)
  for row in 500 2000; do
    took=$("$folder/memory" $job $row)
    if ! [ "$took" -le "$allowed" ]; then
      echo "$job took $took bytes for each of $row x $row cartons, and README.md allows $allowed"
      status=1
    fi
  done
done
exit $status
