// The limit for each of many searches that would take this many tries to finish.
fn limits(tries: Tries, count: Size, needed: Tries) -> List<Int> {
  var budget = Budget(tries), given = List<Int>()
  for _ in 0..count {
    given.push(budget.limit)
    budget.spend(min(needed, budget.limit))
  }

  given
}

test "the limit falls to a tenth after each 40 full searches' worth, down to 1,000" {
  expect limits(100_000, 10_000, 1_000_000)
    == List.filled(40, 100_000) + List.filled(400, 10_000) + List.filled(9560, 1000)
}

test "a search that ends early pays only for what it used" {
  expect limits(100_000, 10_000, 400) == List.filled(10_000, 100_000)
}

test "a low limit never falls" {
  tries = each(0, 1, 1000)
  expect limits(tries, 200, 1_000_000) == List.filled(200, tries)
}

test "with enough tries, every search gets all that it needs" (needed: u32, count: u8) {
  tries = each(Int(needed) * count, Int.max_value())
  expect limits(tries, count, needed).all(limit => limit >= needed)
}

test "a recipe's trials share one search's tries, and the chosen block gets as many again" {
  chosen = Allowance { limit: 100 }
  expect Budget(100).for_recipe(3) == RecipeTries { each_trial: Allowance { limit: 33 }, chosen }
  expect Budget(100).for_recipe(1) == RecipeTries { each_trial: none, chosen }
}

test "what stripes of one width spend leaves another's limit alone" {
  var budgets = Budgets(100_000)
  budgets.for_width(24).spend(4_000_000)
  expect budgets.for_width(24).limit == 10_000
  expect budgets.for_width(14).limit == 100_000
}
