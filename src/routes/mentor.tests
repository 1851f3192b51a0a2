import /src/samples { adjusting_market, adjusting_schools, market_evidence, schools_evidence }

fn summary(recurring: [Bias]) -> Summary {
  Summary { reviewed: 10, recurring: recurring.map(bias => RecurringBias { bias, times: 4 }) }
}

test "the class's biases are counted by trainee, commonest first and then by name" {
  var class = [
    summary([:stale_sales, :overvalues(:quiet)]),
    summary([]),
    summary([:undervalues(:quiet), :stale_sales, :adjusts_low]),
    summary([:undervalues(:quiet), :stale_sales]),
  ]

  if each(false, true) { class.reverse() }
  expect tally(class) == ClassReply {
    trainees: 4,
    recurring: [
      SharedBias { bias: "stale_sales", trainees: 3 },
      SharedBias { bias: "undervalues_quiet", trainees: 2 },
      SharedBias { bias: "adjusts_low", trainees: 1 },
      SharedBias { bias: "overvalues_quiet", trainees: 1 },
    ],
  }
}

expect tally([]) == ClassReply { trainees: 0, recurring: [] }

test "an inconsistent feature recurs like any other bias, and has no opposite" {
  (inconsistent, fair, expected) =
    each((3, 4, ["inconsistent_schools", "overvalues_schools"]), (2, 5, ["overvalues_schools"]))

  recent = List.filled(inconsistent, adjusting_schools(-20_000, 40_000, 40_000))
    + List.filled(3, adjusting_schools(30_000, 0, 0))
    + List.filled(fair, adjusting_schools(20_000, 0, 0))
  found = Summary(recent.map(valuation => biases.shown_by(valuation, schools_evidence())))
  expect found.recurring.map(it => (it.bias.code(), it.times))
    == expected.map(bias => ("{bias}", 3))
  expect tally([found]).recurring == expected.map(bias => SharedBias { bias, trainees: 1 })
}

test "a misjudged market recurs at the third review, and has no opposite" {
  (evidence, times) = (market_evidence(), each(2, 3))
  recent = List.filled(times, adjusting_market(evidence, 14_000, -12_001, 0))
    + List.filled(10 - times, adjusting_market(evidence, 14_000, -12_000, 0))
  found = Summary(recent.map(valuation => biases.shown_by(valuation, evidence)))
  if times == 2 {
    expect found.recurring == []
  } else {
    expect found.recurring == [RecurringBias { bias: :misjudges_market, times: 3 }]
    expect tally([found]).recurring == [SharedBias { bias: "misjudges_market", trainees: 1 }]
  }
}

test "whatever ten reviews show about a feature, the mentor sees what NOTES.md says" {
  feature = each(Feature.all)
  over = each(0..=10)
  under = each(0..=10 - over)
  mixed = each(0..=10 - over - under)
  about_it = List.filled(over, Bias.overvalues(feature))
    + List.filled(under, Bias.undervalues(feature))
    + List.filled(mixed, Bias.inconsistent(feature))

  // Every review also errs one way or the other about the next feature, and overall.
  other = Feature.all[(Int(feature) + 1) % 4]
  shown = List.filled_by(10, i => {
    var review: List<Bias> = if i < 5 {
      [:overvalues(other), :adjusts_high]
    } else {
      [:undervalues(other), :adjusts_low]
    }

    if about_it.get(i) is some(bias) { review.push(bias) }
    review
  })

  var expected = List<(Text, Int)>()
  if over - under >= 3 { expected.push(("overvalues_{feature.name}", over)) }
  if under - over >= 3 { expected.push(("undervalues_{feature.name}", under)) }
  if mixed >= 3 { expected.push(("inconsistent_{feature.name}", mixed)) }
  if expected.is_empty() and about_it.size >= 5 {
    expected.push(("inconsistent_{feature.name}", about_it.size))
  }

  expected.push(("inconsistent_{other.name}", 10))
  expect Summary(shown).recurring.map(it => (it.bias.code(), it.times))
    == expected.sorted_by(((bias, times)) => (-times, bias[..]))
}
