# Notes

## Open questions
None.

## Rules that must always hold
1. One character fills only one slot, even when it qualifies for several.
2. Every player counted as eligible has a sample team within the cost limit, of characters that they
   own or are lent. The cost shown for a player is their lowest.
3. Nobody who could form a legal team is counted out.
4. No change, and no set of changes, shuts out a player who could enter before.
5. A change admits just as many players as the comparison said it would.
6. A report counts every player exactly once, under the right status and in the right tenure band.
7. What gets published is the draft that the designer looked at, and it never changes afterward.
8. The game server never sees a draft.
9. An account has at most one token that works.
10. No single loan or loosening that a comparison accepts admits more players than the first
    suggestion. Suggestions are empty only when none admits anybody.
11. No event becomes published while it names an unknown tag.
12. A draft is deleted only at the revision that the caller named.
13. No set of the listed changes that go together has a lower shortfall than the plan, or the same with
    fewer changes.
14. A plan with any changes can be applied to the draft that it was made for. The report then gives
    exactly the plan's numbers, if the players and characters are the same.
15. Changes that are applied together are saved as one new revision, or none is saved.
16. No sample team has a member above the event's cap.
17. A cap only matters to characters and loans that are above it. An event with no cap turns no level
    away for being too high.
18. A database that an earlier build wrote still opens, with nothing lost. A build that would then erase
    part of an event's rules refuses to start on it.
19. No event becomes published while it lends a character above its cap.

## Other rules
- One deployment serves one game. Live operations staff use the `designer` role.
- The tenure bands are 0 to 6 days, 7 to 29, 30 to 89, 90 to 364, and 365 and up.
- A join date is from 1970 to tomorrow in UTC. Tomorrow's counts in the first band.
- An upload of a player may only name characters in the catalog, each once.
- A character's cost and tags can be replaced, but a character is never removed.
- Lending a character that the event already lends keeps the higher level, unless only the lower is
  within the cap.
- A loan above the cap is accepted, in a draft or as a change, and takes up one of the 100. It admits
  nobody, and leaves a player's own copy as it is. An event that's already published with one stays so.
- A replacement is refused for its body first, then a missing event, `published`, `stale_revision`,
  `impossible_slot`, and last its loans.
- A change that an event's rules can't take is refused by a comparison too, and is never suggested.
  So an event with 100 loans is only offered new levels of those, and loosenings.
- Suggestions try lending each character, at the highest level asked by a slot that it suits. They
  also try dropping one demand from one slot: one tag of `all_of`, all of `any_of`, or the level. Last,
  they try opening each slot to no tags and level 1, which counts as a loosening for `per_kind`. Of
  identical slots only the first is loosened, and changes that admit nobody are left out.
- Changes that tie stay in the order given. In suggestions, that's loans, cheapest first, then dropped
  demands, and then opened slots, both in slot order. Where dropping one demand opens the slot, that
  change is listed once, as a dropped demand.
- A raise of the cost limit may equal the event's limit. Any lower number gets 400 `not_looser`, even
  a negative one. Suggestions never offer a raise.
- Two loosenings of one slot, two loans of one character, or two cost limits are alternatives, even if
  they're identical. They don't go together, and nor do loans that would leave over 100.
- A goal needs its percentage of its players, rounded up. A plan's shortfall adds up what each goal
  still needs, so exceeding one doesn't make up for another.
- Of plans with the same shortfall and number of changes, the one whose first change was listed
  earliest wins, then its second, and so on. A plan may have no changes.
- A plan request is refused for its body first, including `duplicate` goals, then for a missing event,
  and then for the first change that a comparison would refuse.
- Applying gets 400 unless the body has just one of `change` and `changes`, and neither may be null.
  Then it's refused for a missing event, `published`, `stale_revision`, the first change that would be
  refused by itself, `conflicting_changes`, and last `too_many_loans`.
- Publishing is refused for `published` first, then `stale_revision`, `unknown_tag`, and last
  `loan_above_cap`, whose message names the characters in the order of the draft's loans.
- Deleting an event gets 400 if the revision is missing or isn't an integer. Otherwise it's refused
  for a missing event first (404), then `published`, and then `stale_revision`.
- Ids have up to 64 letters, digits, `_`, `-` or `:`. Tags have up to 32, with no capitals.
- A game has at most 5,000 characters, and a list of tags at most 16. Costs are whole numbers from 0
  to 1,000,000, and levels from 1 to 1,000,000.
- An event has a name of up to 200 characters, 1 to 12 slots, up to 100 loans, and a cost limit of up
  to 12,000,000. A comparison takes up to 100 changes. A plan request takes 1 to 10 changes and 1 to 6
  goals of 1 to 100 percent, and 1 to 10 changes can be applied together.
- An upload has at most 1,000 players and 8 MiB. A report that takes over 10 minutes fails, and never
  gives a partial count.

The owner has settled these:
- A character has one cost at every level. A level only matters to a slot that asks for a minimum, and
  to the event's cap.
- Tenure is counted today, in UTC, and not on the event's day.
- A player who owns a lent character has one copy, at the higher of the two levels. It still fills
  only one slot. So a loan doesn't help a player who owns that character above the cap.
- A loan above the cap counts for nothing, so it never lifts a player's own copy over the cap.
- A lent character counts toward the cost limit, but nobody has to use it.
- A team that costs exactly the limit is legal.
- Publishing freezes only the event's name and rules, and not the characters' costs and tags.
- Changes can be compared, suggested and planned for a published event, though applying one gets 409.
- Of two uploads of a player, the last to arrive wins.
- The game server may learn that a draft exists, from a gap in the ids of published events. It never
  learns what the draft says.
- An event that nobody can enter may be published.
- No route lists or closes accounts, and an added account's token outlives a change of `ADMIN_TOKEN`.
