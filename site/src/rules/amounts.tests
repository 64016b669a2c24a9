test "pesos are read the same with dots, commas or neither" (pesos: Proceeds) {
  grouped = pesos.with_commas()
  for typed in ["{pesos}", grouped, grouped.replace(",", "."), " {grouped} "] {
    expect read_pesos(typed) == pesos
  }
}

test "pesos can be from 1 to a trillion" {
  expect read_pesos("1") == 1 and read_pesos("1.000.000.000.000") == 1_000_000_000_000
  expect read_pesos(each("0", "1,000,000,000,001", "99999999999999999999")) is none
}

test "anything else is refused" {
  for typed in [
    "", " ", ".", "1.5", "1,50", "1500,50", "1500.000", "1.5000", "1.500,000", "1,500.000",
    "1.500.00", "15,00,000", ".500", "500.", "1..500", "0.500", "0,500", "01.500", "1 500",
    "1'500.000", "1_500", "$1.500", "-5", "+5", "-15.000", "1.+50", "1e3", "1.5e3", "mil",
  ] {
    expect read_pesos(typed) is none
  }
}
