# Notes

## Open questions
SPEC.md is silent on these. Each has the answer that the service uses today.
- **Does a character cost more at a higher level?** No. A character has one cost, and a level only
  matters to a slot that asks for a minimum.
- **Is tenure counted today, or on the event's day?** Today, in UTC, since the collections are
  today's too.
- **What if a player already owns the character that is lent?** They have one copy, at the higher of
  the two levels. It still fills only one slot.
- **Does a lent character count toward the cost limit?** Yes, but nobody has to use it.
- **Is a team that costs exactly the limit legal?** Yes. SPEC.md says both "under" and "within".

## Rules that must always hold
1. One character fills only one slot, even when it qualifies for several.
2. Every player counted as eligible has a sample team within the cost limit.
3. Nobody who could form a legal team is counted out.
4. Lending a character never lowers the number of eligible players, and nor does loosening a slot.
5. A change admits just as many players as the comparison said it would.
6. A report counts every player exactly once.
7. What gets published is the draft that the designer looked at, and it never changes afterward.
