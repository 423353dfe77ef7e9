#!/bin/sh
# Checks how much cloth whole garments take with the default options, which needs the built
# program, $PROGRAM. It runs in an empty folder.
set -e
examples=$(dirname "$0")/../examples

# Takes a length and a job's file.
takes_at_most() {
  "$PROGRAM" "$2" plan.svg > out
  awk -v most="$1" -v job="$2" 'NR == 1 { print job, $3, "of", most; exit $3 > most }' out
}

# Takes a length, and the flaws to add to the jacket.
flawed_jacket_takes_at_most() {
  most=$1
  shift
  { cat "$examples/jacket.txt"; printf 'flaw %s\n' "$@"; } > flawed.txt
  takes_at_most "$most" flawed.txt
}

takes_at_most 160.3 "$examples/jacket.txt"
takes_at_most 163.75 "$examples/placed-jacket.txt"
takes_at_most 60 "$examples/skirt.txt"

flawed_jacket_takes_at_most 185.7 '116 117' '187 190'
flawed_jacket_takes_at_most 185.7 '116 117' '187 10000'
flawed_jacket_takes_at_most 186.36 '150 151' '188 190'
