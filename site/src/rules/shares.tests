fn shares_of(amounts: [Int]) -> Shares {
  var all = Shares()
  for index, amount in amounts { all = all.plus(Shares.all_to(FarmId(index), amount)) }
  all
}

fn divided(amounts: [Int], whole: Int) -> List<Int> {
  shares_of(amounts).divide(whole).amounts.values()
}

test "the odd pesos go to whoever rounding cost the most, and a tie to the first" {
  expect divided([1, 1, 1], 100) == [34, 33, 33]
  expect divided([10, 25, 65], 9) == [1, 2, 6]
  expect divided([0, 7, 3], 1) == [0, 1, 0]
}

test "the largest sale of the largest lot doesn't overflow" {
  expect divided([999_999_999_999, 1], 1_000_000_000_000) == [999_999_999_999, 1]
}

test "a farm that's in both lots has one share of their sum" {
  both = shares_of([5, 1]).plus(shares_of([2, 0, 9]))
  expect both.ranked() == [(FarmId(2), 9), (FarmId(0), 7), (FarmId(1), 1)]
}

type WholePesos = Decimal(0)

test "dividing agrees with the standard library" (first: u8, rest: List<u16>, whole: u32) {
  amounts = [Int(first) + 1] + rest.map(amount => Int(amount))
  expected = WholePesos.units(whole).split_by_weights(amounts) else panic("the first is positive")
  expect divided(amounts, whole) == expected.map(part => part.units)
}
