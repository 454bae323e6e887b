test "each way for two previews to differ gives another token" {
  answers: List<Recommendation> = [
    :tank(1),
    :tank(11),
    :no_size_is_enough,
    :too_few_readings,
    :too_many_missing_days,
  ]
  var lists: List<List<Change>> = [[]]
  for quote in ["a", "b"] {
    for before in answers {
      for after in answers {
        change = Change { quote, customer: "Hemi", before, after }
        lists.push([change])
        lists.push([change, Change { ..change, quote: "c" }])
        lists.push([Change { ..change, quote: "c" }, change])
      }
    }
  }

  expect Set.of(lists.map(changes => token_for(changes))).size == lists.size
}
