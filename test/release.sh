#!/bin/sh
# Adds the package to a separate project as README.md says, and releases programs from there. That
# asks more than a build does, and more than a release of a program in this folder.
set -eu

package=$PWD
project=$(mktemp -d)
trap 'rm -rf "$project"' EXIT
cd "$project"
stet new . tool empty > /dev/null
stet add "$package" local/repetition > added 2>&1 || { cat added; exit 1; }

# Each such loop would stop the release of a program that reaches it under `must terminate`.
if grep "may not terminate" added; then exit 1; fi

# Releases the program on standard input, and checks that it prints the text that's given.
release() {
  echo "Releasing $1"
  sed 's|^import repetition|import local/repetition|' > src/main.stet
  stet release
  out/main > printed
  if [ "$(cat printed)" != "$2" ]; then
    printf 'It should print:\n%s\nIt printed:\n' "$2"
    cat printed
    exit 1
  fi
}

length_program() {
  cat <<END
$1

import local/repetition { Pieces }

fn main() {
  var pieces = Pieces<Int>.new()
  rib = pieces.literal([1, 2])
  $2
}
END
}

print_length='Console.print("{pieces.length(rib)}")'
length_program "" "$print_length" | release "a program that prints a length" 2
length_program "must terminate" "$print_length" | release "one that has to end" 2
length_program "must only panic explicitly" "if pieces.has(rib) { $print_length }" |
  release "one that may only panic explicitly" 2

# Prints README.md's example with this number, counting from 1.
readme_example() {
  awk -v n="$1" '/^```/ { fences += 1; next } fences == 2 * n - 1' "$package/README.md"
}

readme_example 1 | release "README.md's example" '162000000000000
999999999999
80000000000000
knit purl purl knit
the 2nd item of "rib", which is the 3rd repeat of the 2nd part of "row"
100000000000115
the 1st item of the 1st part of "row", which is the reverse of the 2nd part of the 617,283,950,618th repeat of the piece'

readme_example 2 | release "README.md's undo" 'slip purl
false'

release "a program that makes every call, under both of those lines" '8 [2, 1, 1] [1, 2, 1]
2 [1, 1, 2]
true band
3 the 2nd item of "rib", which is the reverse of the 1st part of "band"
11
2 1
4
4
1
[1, 4]' <<'END'
must terminate
must only panic explicitly

import local/repetition { Piece, Pieces }

data TooMany {}

fn add(a: Int, b: Int) -> Int { a.checked_add(b) else fail TooMany {} }

fn build(edit pieces: Pieces<Int>) -> Piece? {
  rib = pieces.literal([1, 2], name: "rib")
  if not pieces.has(rib) { return none }
  ribbing = pieces.repeat(rib, 5)
  row = pieces.concat([ribbing, rib])
  if not pieces.has(row) { return none }
  back = pieces.reverse(row)
  if not pieces.has(back) { return none }
  unit = pieces.slice(back, 1, 4)
  if not pieces.has(unit) { return none }
  pieces.repeat_to(unit, 8, start: 1, name: "band")
}

fn main() {
  var pieces = Pieces<Int>.new(end_size: 3, id: 1).copy_with_id(2)
  band = build(edit pieces) else return
  if not pieces.has(band) { return }
  Console.print("{pieces.length(band)} {pieces.head(band)} {pieces.tail(band)}")
  Console.print("{pieces.get(band, 0) else -1} {pieces.items(band, 1, 4)}")
  Console.print("{pieces.find("band") == band} {pieces.name_of(band) else ""}")
  Console.print("{pieces.explain(band, 0)?.size else 0} {pieces.describe(band, 0) else ""}")
  Console.print("{pieces.fold(band, item => item, add) else 0}")
  Console.print("{pieces.count(band, [1, 1])} {pieces.count_in(band, [1, 1], 2, 8)}")
  Console.print("{pieces.nth_match(band, [1, 1], 0, 8, 1) else -1}")
  Console.print("{pieces.next_match(band, [1, 1], 2) else -1}")
  Console.print("{pieces.previous_match(band, [1, 1], 2) else -1}")
  Console.print("{pieces.list_matches(band, [1, 1], 0, 8, 9)}")
}
END

# demo/main.tests says what the demo prints.
demo_output=$(cd "$package" && stet run demo/main.stet)
release "the demo" "$demo_output" < "$package/demo/main.stet"
release "a program with claims of its own" "" < "$package/test/importer.stet"
