import ./example { example_season }

// Each flow as the tags at its ends, and its weight in kilos.
fn flows_of(farm: Int) -> List<Text> {
  board = example_season().board
  trail_of(board, FarmId(farm)).flows
    .map(flow => {
      (from, to) = (board.lots[flow.from], board.lots[flow.to])
      "{from.tag} to {to.stage.name} {to.tag}: {(flow.dry / 1_000_000.0).to_fixed(1)}"
    })
    .sorted()
}

test "a trail forks at grading, and joins where grades were combined" {
  expect flows_of(0) == [
    "1 to drying 1: 220.6",
    "1 to grading 1: 94.6",
    "1 to grading 7: 71.7",
    "1 to grading 8: 12.8",
    "1 to hulling 1: 179.8",
    "1 to sold 1: 131.1",
    "16 to drying 16: 123.5",
    "4 to grading 1: 36.5",
    "4 to grading 8: 5.8",
    "4 to grading 9: 37.6",
    "4 to hulling 4: 80.2",
    "6 to drying 4: 98.1",
    "7 to sold 7: 71.7",
  ]
}
