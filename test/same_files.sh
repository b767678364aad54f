#!/bin/sh
# Notices any change in what $PROGRAM writes for the samples. It doesn't say which is right, so a
# change of method replaces these sums.
set -eu
samples=$(dirname "$0")/../samples

expect_sum() {
  "$PROGRAM" "$samples/$1.json" --out made --elements "$2" > printed
  sum=$(cat printed made/cut.svg made/cut.dxf made/preview.svg | cksum)
  [ "$sum" = "$3" ] || { echo "$1 at $2 elements: expected the sum $3, but got $sum"; exit 1; }
}

expect_sum around-a-pipe 700 '2598198170 29817'
expect_sum bookshelf 700 '3229634256 31158'
expect_sum closet-rod 700 '2834173575 33622'
expect_sum around-a-pipe 10000 '2918457729 137512'
expect_sum bookshelf 10000 '2820679707 132790'
expect_sum closet-rod 10000 '1962748752 162977'
expect_sum around-a-pipe 40000 '1722675113 280286'
expect_sum bookshelf 40000 '399303456 272571'
expect_sum closet-rod 40000 '4085503992 317598'
