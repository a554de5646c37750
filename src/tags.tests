import ./catalog { Character }
import ./search { max_slots }

test "a misspelled tag is found in either list of any slot" {
  known = KnownTags(Catalog([Character { id: "owl", cost: 3, tags: ["forest", "flier"] }]))
  var slots = List.filled(max_slots, Slot { all_of: ["forest"], any_of: ["flier"] })
  expect known.unknown_in(slots) == []

  edit slot = slots[each(0..max_slots)]
  edit listed = if each(true, false) { slot.all_of } else { slot.any_of }
  listed.push("flyer")
  expect known.unknown_in(slots) == ["flyer"]
}

test "with no characters every tag is unknown, and each is listed once, in byte order" {
  slot = Slot { all_of: ["ab", "a_b", "a", "a"], any_of: ["a:b", "a9", "a10", "a-b", "ab"] }
  expect KnownTags(Catalog([])).unknown_in([slot, slot])
    == ["a", "a-b", "a10", "a9", "a:b", "a_b", "ab"]
}
