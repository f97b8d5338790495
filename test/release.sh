#!/bin/sh
# Adds the package to a separate project as README.md says, and releases programs from there. That
# asks more than a build does, and more than a release of a program in this folder.
set -eu

package=$PWD
project=$(mktemp -d)
trap 'rm -rf "$project"' EXIT
cd "$project"
stet new . tool empty > /dev/null
stet add "$package" local/repetition

# Releases the program on standard input, and checks that it prints the text that's given.
release() {
  echo "Releasing $1"
  sed 's|^import repetition|import local/repetition|' > src/main.stet
  stet release
  out/main > printed
  if [ "$(cat printed)" != "$2" ]; then
    printf 'It should print:\n%s\nIt printed:\n' "$2"
    cat printed
    exit 1
  fi
}

length_program() {
  cat <<END
$1

import local/repetition { Pieces }

fn main() {
  var pieces = Pieces<Int>.new()
  rib = pieces.literal([1, 2])
  $2
}
END
}

print_length='Console.print("{pieces.length(rib)}")'
length_program "" "$print_length" | release "a program that prints a length" 2
length_program "must terminate" "$print_length" | release "one that has to end" 2
length_program "must only panic explicitly" "if pieces.has(rib) { $print_length }" |
  release "one that may only panic explicitly" 2

readme_example() { awk '/^```/ { if (inside) exit; inside = 1; next } inside' "$package/README.md"; }

readme_example | release "README.md's example" '162000000000000
999999999999
80000000000000
knit purl purl knit
the 2nd item of "rib", which is the 3rd repeat of the 2nd part of "row"
100000000000115
the 1st item of the 1st part of "row", which is the reverse of the 2nd part of the 617,283,950,618th repeat of the piece'

# demo/main.tests says what the demo prints.
demo_output=$(cd "$package" && stet run demo/main.stet)
release "the demo" "$demo_output" < "$package/demo/main.stet"
release "a program with claims of its own" "" < "$package/test/importer.stet"
