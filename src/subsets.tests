test "a yes is recorded for just the larger sets, and a no for just the smaller ones" {
  for subset in 0..=all_changes {
    for is_admitted in [false, true] {
      var answers: Answers = no_answers()
      record(edit answers, subset, is_admitted)
      expect every other, answer in answers {
        is_settled = (subset & other) == if is_admitted { subset } else { other }
        answer == if is_settled { some(is_admitted) } else { none }
      }
    }
  }
}
