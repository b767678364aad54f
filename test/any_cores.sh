#!/bin/sh
# Checks that $PROGRAM writes and prints the same on any number of cores.
set -eu
samples=$(dirname "$0")/../samples

for sample in "$samples"/*.json; do
  # A search makes a dozen brackets. Its smaller grid is still shared among the cores.
  if grep -q max_sag "$sample"; then large=2500; else large=40000; fi
  for elements in 700 $large; do
    for cores in 1 3 4; do
      STET_CORES=$cores "$PROGRAM" "$sample" --out made --elements $elements > printed
      cat printed made/cut.svg made/cut.dxf made/preview.svg > "on-$cores"
      cmp on-1 "on-$cores" || { echo "$sample differs at $elements elements"; exit 1; }
    done
  done
done
