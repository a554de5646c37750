fn SlotSet.list(self) -> List<Bool> { List.filled_by(width, slot => ((@bits >> slot) & 1) == 1) }

test "a set behaves as a list of Bools would" (bits: u16, other_bits: u16, is_in: Bool) {
  (one, other) = (SlotSet { bits }, SlotSet { bits: other_bits })
  (ones, others) = (one.list(), other.list())
  expect SlotSet.of(width, slot => ones[slot]) == one
  expect one.union(other).list() == List.filled_by(width, slot => ones[slot] or others[slot])

  outside = List.filled_by(width, slot => ones[slot] and not others[slot])
  expect one.first_outside(other) == (outside.find(true) else width)
  for slot in 0..width {
    var edited = copy ones
    edited[slot] = is_in
    expect one.setting(slot, is_in).list() == edited
    _ = edited.remove(slot)
    expect one.without(slot).list() == edited + [false]
  }
}
