#!/bin/sh
# A script in Stet isn't optimized, and these limits are for the code that users run.
set -e
folder=$(mktemp -d)
trap 'rm -rf "$folder"' EXIT
stet build hostile_logs/main.stet -o "$folder/hostile_logs"
"$folder/hostile_logs"
