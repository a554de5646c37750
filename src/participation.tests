test "each band begins on the day that its name says" {
  today = Date { year: 2027, month: 3, day: 1 }
  edges = [(-1, 6), (7, 29), (30, 89), (90, 364), (365, 20_000)]
  for band, (first, last) in edges {
    for days in [first, last] {
      expect tenure_on(today, Date.from_day_number(today.day_number() - days)) == Tenure.all[band]
    }
  }
}
