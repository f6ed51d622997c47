#!/bin/sh
# Runs each program in README.md as a user would, and compares what it prints with the text after it.
set -e
package=$PWD
project=$(mktemp -d)
trap 'rm -rf "$project"' EXIT
cd "$project"
stet new . tool empty
stet add "$package" logs/loglayout
rm -f src/*.tests

# Prints the block that has this language and number.
block() {
  awk -v fence="\`\`\`$1" -v number="$2" '
    /^```/ { is_inside = ($0 == fence && ++count == number); next }
    is_inside
  ' "$package/README.md"
}

count=$(grep -c '^```stet$' "$package/README.md")
for number in $(seq "$count"); do
  block stet "$number" > src/main.stet
  block text "$number" > expected.txt
  stet run src/main.stet > printed.txt
  diff expected.txt printed.txt
done
