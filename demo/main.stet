// A program that uses the package. It charts a scarf of four trillion rows, and asks about it.
import repetition { Piece, Pieces }

table Stitch | symbol: Str | yarn_mm: Int {
  knit       | "|"         | 20
  purl       | "-"         | 22
  slip       | "v"         | 9
}

data TooMuchYarn {}

fn print_chart(chart: Pieces<Stitch>, piece: Piece, width: Int) {
  for start in 0..chart.length(piece) by width {
    Console.print(
      "  " + chart.items(piece, start, start + width).map(stitch => stitch.symbol).join(" ")
    )
  }
}

fn main() {
  var chart = Pieces<Stitch>.new()
  edge = chart.literal([:slip], name: "edge")
  wave = chart.literal([:knit, :knit, :knit, :purl, :purl], name: "wave")
  row = chart.concat([edge, chart.repeat(wave, 4), edge], name: "row")
  back = chart.reverse(row, name: "back")
  band = chart.concat([chart.repeat(row, 2), chart.repeat(back, 2)], name: "band")
  scarf = chart.repeat(band, 1_000_000_000_000, name: "scarf")
  Console.print("The scarf has {chart.length(scarf).with_commas()} stitches.")

  // At these lengths, a total can overflow even though the length doesn't.
  yarn =
    chart.fold(scarf, stitch => stitch.yarn_mm, (a, b) => a.checked_add(b) else fail TooMuchYarn {})
  Console.print("It takes {((yarn else 0) / 1_000_000).with_commas()} km of yarn.")

  // Each match of this pattern crosses from one row into the next.
  turns = chart.count(scarf, [:purl, :slip, :slip, :purl])
  Console.print("The work is turned between two purls {turns.with_commas()} times.")

  position = 50_000_000_000_030
  if chart.get(scarf, position) is some(stitch) and chart.describe(scarf, position) is some(path) {
    Console.print("Position {position.with_commas()} is a {stitch.name}: {path}.")
  }

  width = chart.length(row)
  first_row = 2_000_000_000_001
  swatch = chart.slice(scarf, first_row * width, (first_row + 6) * width)
  Console.print("Six rows from the middle:")
  print_chart(chart, swatch, width)

  _ = chart.repeat(scarf, 1_000_000) catch refusal {
    Console.print("A million scarves are refused: {refusal}.")
  }
}
