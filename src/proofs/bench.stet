part of bench

// A loan takes no stand-in away, and whoever it lets meet a need is on the bench.
proof fn the_bench_is_enough(
  bench: Bench,
  scope: Scope,
  levels: [Int],
  terms: Terms,
  fits: [SlotSet],
) {
  require bench.is_of(scope, levels), terms.are_within(scope)
  require are_all_fits(fits, bench.kept.positions, terms.asked, with_loans(levels, terms.loans))
  claim are_fits_of(fits, bench.kept.positions, terms.asked, with_loans(levels, terms.loans))

  kept = bench.kept.positions
  lent = with_loans(levels, terms.loans)
  prove every slot, need in terms.asked {
    is_marked(kept, fits, slot, need, lent, scope.team_size)
  } by {
    stand_ins_carry_over(
      need,
      kept,
      levels,
      scope.team_size,
      marked(kept, fits, slot),
      lent,
      scope.team_size,
    )
  }
}
