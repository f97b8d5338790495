import system { FakeLog, FakeStdout }

test "the demo answers its questions about the scarf" {
  var stdout = FakeStdout.new()
  code = with Console = edit stdout, Log = FakeLog.new() { main() }
  expect code == 0
  expect stdout.out.utf8_lossy().lines() == [
    "The scarf has 88,000,000,000,000 stitches.",
    "It takes 1,736,000,000 km of yarn.",
    "The work is turned between two purls 1,000,000,000,000 times.",
    `Position 50,000,000,000,030 is a purl: the 4th item of "wave", which is the 3rd repeat of `
      + `the 2nd part of "row", which is the 1st repeat of the 1st part of "band", which is `
      + `the 568,181,818,183rd repeat of "scarf".`,
    "Six rows from the middle:",
    "  v | | | - - | | | - - | | | - - | | | - - v",
    "  v - - | | | - - | | | - - | | | - - | | | v",
    "  v - - | | | - - | | | - - | | | - - | | | v",
    "  v | | | - - | | | - - | | | - - | | | - - v",
    "  v | | | - - | | | - - | | | - - | | | - - v",
    "  v - - | | | - - | | | - - | | | - - | | | v",
    "A million scarves are refused: a piece can't have more than 9,223,372,036,854,775,807 items.",
  ]
}
