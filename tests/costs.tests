// Each call here has a limit on its time and memory. That's many times what it needs, and a small
// share of what it would if its cost were quadratic.
import repetition { Pieces }
import tasks

const limits = tasks.Limits { cpu: :total(5s), memory: 32 << 20 }

test "items that were appended one by one are joined in little memory" {
  var pieces = Pieces<Text>.new()
  var piece = pieces.literal(["knit"])
  for _ in 1..20_000 { piece = pieces.concat([piece, pieces.literal(["knit"])]) }
  joined = tasks.isolated(limits, () => pieces.fold(piece, item => item, (a, b) => a + b))
  expect joined == "knit".repeat(20_000)
}
