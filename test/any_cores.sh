#!/bin/sh
# Checks that $PROGRAM writes and prints the same on any number of cores.
set -eu
samples=$(dirname "$0")/../samples

for sample in "$samples"/*.json; do
  for elements in 700 40000; do
    for cores in 1 3 4; do
      STET_CORES=$cores "$PROGRAM" "$sample" --out made --elements $elements > printed
      cat printed made/cut.svg made/cut.dxf made/preview.svg > "on-$cores"
      cmp on-1 "on-$cores" || { echo "$sample differs at $elements elements"; exit 1; }
    done
  done
done
