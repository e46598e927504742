expect slots_to_try(1, 1) == [0, 1]
expect slots_to_try(4, 1) == [0, 1, 2, 3, 4]
expect slots_to_try(30, 4) == [0, 3, 4, 6, 9, 12, 15, 18, 21, 24, 27, 30]

expect budgets_to_try(none) == []
expect budgets_to_try(0) == [0, none]
expect budgets_to_try(2) == [0, 2, 6, 20, none]
expect budgets_to_try(29) == [2, 9, 29, 87, 290, none]
expect budgets_to_try(1_000_000_000)[4] == 10_000_000_000

const small = Plan {
  worlds: 2,
  seed: 1,
  shape: Shape { viewers: 20, catalog: 12, uploads: 1, days: 8 },
  rules: Rules { list_size: 3, newcomer_days: 2 },
  behavior: Behavior { position_bias: 1.0, drift: 0.01 },
  slots: 2,
}

test "every ranker meets the same worlds, which differ from each other" {
  study = run(small)
  expect study.compared.map(outcome => outcome.policy) == [:popularity, :thompson, :reserved(2)]
  for outcome in study.compared + study.sweep {
    expect outcome.worlds.size == 2 and outcome.worlds[0] != outcome.worlds[1]
    for index in 0..2 {
      world = worlds.invent(small.shape, 1, index + 1)
      expect outcome.worlds[index]
        == measures.of(simulation.run(world, outcome.policy, small.rules, small.behavior))
    }
  }
}
