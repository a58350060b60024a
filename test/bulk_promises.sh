#!/bin/sh
# Taking over or withdrawing a million pages' promises has to take under 10 seconds. It takes about
# one at most, and would take minutes if each call searched or shifted the other requests.
set -eu

work=$(mktemp -d)
trap 'rm -rf "$work"' EXIT
stet build bench/bulk.stet -o "$work/bulk"

for case in takeovers withdrawals $(seq 24); do
  timeout 10 "$work/bulk" "$case" || { echo "case $case was wrong or too slow (status $?)"; exit 1; }
done
