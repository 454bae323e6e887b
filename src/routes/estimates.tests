test "an offer's token stands for its days, its estimates and its changes, and nothing else" {
  gap = Gap { first: 1, amounts: [11, 0], next_reading: 60 }
  change = Change { quote: "a", customer: "Hemi", before: :too_many_missing_days, after: :tank(1) }
  tokens = [
    token_for([gap], []),
    token_for([gap], [change]),
    token_for([Gap { ..gap, first: 2 }], []),
    token_for([Gap { ..gap, amounts: [12, 0] }], []),
    token_for([Gap { ..gap, amounts: [11, none] }], []),
    token_for([Gap { ..gap, first: 11, amounts: [1, 0] }], []),
    token_for([gap, Gap { ..gap, first: 5 }], []),
  ]
  expect Set.of(tokens).size == tokens.size
  expect token_for([Gap { ..gap, amounts: [11, 0, none], next_reading: 0 }], []) == tokens[0]
}
