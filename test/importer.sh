#!/bin/sh
# A program that adds the package has to be able to prove claims of its own about it. Its proofs of
# the package's claims get less help than ours do, so `stet prove` here doesn't show that.
set -e
package=$PWD
project=$(mktemp -d)
trap 'rm -rf "$project"' EXIT
cd "$project"
stet new . tool empty
stet add "$package" logs/loglayout
rm -f src/*.tests
cat > src/main.stet <<'END'
must only panic explicitly

import logs/loglayout { Layout, Reader }

fn first_number(layout: Layout, line: Str) -> Int {
  claim result == 1

  var reader = Reader(layout)
  match reader.push(line) {
    some(:unmatched(unmatched)) => unmatched.number
    some(:entry(entry)) => entry.line_number
    none => 1
  }
}

fn four_bytes(_text: Str) -> Size? { 4 }

fn main() {
  layout = loglayout.compile("%id %msg", [("id", :custom(four_bytes))])
  Console.print("{first_number(layout, "?")} {layout.read("?\nabcd up\n").size}")
}
END
stet prove
test "$(stet run src/main.stet)" = "1 2"
