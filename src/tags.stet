// Finds the tags that may be misspelled.
import ./catalog { Catalog, Tag }
import ./meaning { is_known, lists_unknown_tags, names }
import ./rules { Slot }

// The tags that characters have. They aren't part of a Catalog, since each player's page loads one.
pub type KnownTags { tags: Set<Tag>, pub readonly catalog: ProofOnly<Catalog> }
  claim every tag: Tag { @tags.has(tag) == is_known(@catalog, tag) }

pub fn KnownTags.new(catalog: Catalog) -> KnownTags {
  claim identical(result.catalog, catalog)

  var tags = Set<Tag>()
  for character in catalog.characters { tags.extend(character.tags) }
  KnownTags { tags, catalog: proof_only(catalog) }
}

pub fn KnownTags.unknown_in(self, slots: [Slot]) -> List<Tag> {
  claim lists_unknown_tags(result, @catalog, slots)

  var unknown = List<Tag>()
  for done, slot in slots {
    invariant every tag: Tag {
      unknown.has(tag) == (names(slots[..done], tag) and not @tags.has(tag))
    }

    unknown.append(slot.all_of.filter(tag => not @tags.has(tag)))
    unknown.append(slot.any_of.filter(tag => not @tags.has(tag)))
  }

  unknown.sort()
  unknown.dedup()
  unknown
}
