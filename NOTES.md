# Notes

## Rules that must always hold
1. One character fills only one slot, even when it qualifies for several.
2. A player is eligible exactly when they can form a legal team within the cost limit, from characters
   that they own or are lent. They're then shown one, and the cost shown for any player is their lowest.
3. No sample team has a member above the event's cap, and a cap matters only to characters and loans that
   are above it.
4. No change, and no set of changes, shuts out a player who could enter before.
5. A change that's compared or suggested, or a plan with any changes, can be applied to the draft that it
   was made for. A report on the same players and characters then gives exactly its numbers.
6. A report counts every player exactly once, under the right status and in the right tenure band.
7. No single loan or loosening that a comparison accepts admits more players than the first suggestion.
   Suggestions are empty only when none admits anybody.
8. No set of the listed changes that go together has a lower shortfall than the plan, or the same with
   fewer changes.
9. Changes that are applied together are saved as one new revision, or none is saved.
10. A draft is published or deleted only at the revision that the designer named, and a published event
    never changes.
11. No event becomes published while it names an unknown tag, or lends a character above its cap.
12. The game server never sees a draft.
13. An account has at most one token that works.
14. A database that an earlier build wrote still opens, with nothing lost. A build that would then erase
    part of an event's rules refuses to start on it.

## Other rules
SPEC.md and README.md give the rest.

### Teams and tenure
The owner has settled these.
- A character has one cost at every level, and a team that costs exactly the limit is legal.
- A player who owns a lent character has one copy, at the higher of the two levels.
- A lent character counts toward the cost limit, but nobody has to use it.
- Tenure is counted today, in UTC, and not on the event's day.

### Uploads
- A join date is from 1970 to tomorrow in UTC. Tomorrow's counts in the first band.
- A player's collection and an event's loans may only name characters in the catalog, each once.
- A character is never removed.

### Changes, suggestions and plans
- Changes can be compared, suggested and planned for a published event, though applying one gets 409.
- A change that an event's rules can't take is refused by a comparison too, and is never suggested.
  So an event with 100 loans is only offered new levels of those, and loosenings.
- A loan above the cap is accepted as a change, and takes up one of the 100. Lending a character again
  keeps the higher level, unless only the lower is within the cap.
- A raise of the cost limit may equal the event's limit. Any lower number gets 400 `not_looser`, even
  a negative one.
- Suggestions try lending each character, at the highest level asked by a slot that it suits, cheapest
  first. Then they try dropping one demand from one slot: one tag of `all_of`, all of `any_of`, or the
  level. Last, they try opening each slot to no tags and level 1, unless dropping one demand did that.
  Slots go in order, and of identical slots only the first is loosened. `per_kind` limits the loans
  and the loosenings separately, and an opened slot is a loosening.
- Changes that tie stay in the order in which they were given or tried. Of plans that tie, the one whose
  first change was listed earliest wins, then its second, and so on.

### The order of refusals
A bad body or query gets 400 first, and then a missing event gets 404. A write to an event is next refused
for `published`, and then for `stale_revision`. After those:
- Drafting or replacing is refused for `impossible_slot`, then for a loan's `unknown_character`, and last
  for a `duplicate` loan.
- Applying is refused for the first change that would be refused by itself, then `conflicting_changes`,
  and last `too_many_loans`. Its body is bad unless it has just one of `change` and `changes`, and neither
  may be null.
- Publishing is refused for `unknown_tag`, and last `loan_above_cap`, whose message names the characters
  in the order of the draft's loans.
- A plan is refused for the first change that a comparison would refuse. Its body is bad if it has
  `duplicate` goals, which are about the same players.

### Limits
- Ids have up to 64 letters, digits, `_`, `-` or `:`. Tags have up to 32, with no capitals.
- A game has at most 5,000 characters, and a list of tags at most 16. Costs are whole numbers from 0
  to 1,000,000, and levels from 1 to 1,000,000.
- An event has a name of 1 to 200 characters, 1 to 12 slots, up to 100 loans, and a cost limit of up
  to 12,000,000. An account's name has 1 to 100 characters.
- A comparison takes 1 to 100 changes, and `per_kind` is from 1 to 5,000. A plan request takes 1 to 10
  changes and 1 to 6 goals of 1 to 100 percent, and 1 to 10 changes can be applied together.
- An upload has at most 1,000 players and 8 MiB. A report that takes over 10 minutes fails, and never
  gives a partial count.
