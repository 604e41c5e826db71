#!/bin/sh
# Times only mean something in an optimized build, which a script in Stet doesn't get.
set -eu

folder=$(mktemp -d)
trap 'rm -rf "$folder"' EXIT
stet build bench/speeds.stet -o "$folder/speeds"
"$folder/speeds"
