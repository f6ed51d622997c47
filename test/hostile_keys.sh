#!/bin/sh
# A script in Stet isn't optimized, and these limits are for the code that users run.
set -e
folder=$(mktemp -d)
trap 'rm -rf "$folder"' EXIT
stet build hostile_logs/keys.stet -o "$folder/hostile_keys"
"$folder/hostile_keys"
