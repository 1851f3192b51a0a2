fn habits(recurring: [Bias]) -> Habits {
  Habits { reviewed: 10, recurring: recurring.map(bias => Recurrence { bias, times: 4 }) }
}

test "the class's biases are counted by trainee, commonest first and then by name" {
  var class = [
    habits([:stale_sales, :overvalues(:quiet)]),
    habits([]),
    habits([:undervalues(:quiet), :stale_sales, :adjusts_low]),
    habits([:undervalues(:quiet), :stale_sales]),
  ]

  if each(false, true) { class.reverse() }
  expect tally(class) == ClassReply {
    trainees: 4,
    recurring: [
      SharedBias { bias: "stale_sales", trainees: 3 },
      SharedBias { bias: "undervalues_quiet", trainees: 2 },
      SharedBias { bias: "adjusts_low", trainees: 1 },
      SharedBias { bias: "overvalues_quiet", trainees: 1 },
    ],
  }
}

expect tally([]) == ClassReply { trainees: 0, recurring: [] }
