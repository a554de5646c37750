# Reviews

## 2027-01-08, at a2e5a73
One bug, which is of speed. No wrong answer, lost data or panic was found in this build.

### Bug: a comparison of many cost limits takes minutes
**Input.** The game of test/speed.py, with 100,000 players: 5,000 characters, of which each player owns 5
to 155, at levels 1 to 50. Draft twelve slots, `{"all_of": [tag]}` for each of its six roles and six homes,
with `cost_limit` 100 and `max_level` 10. To see how participation grows with the limit, compare the 100
changes `{"type": "raise_cost_limit", "to": N}`, for N from 101 to 200.

**The right answer** should come in seconds, as a report does. A player's lowest cost is the same
whatever the limit, so it settles all 100 at once. A client that read all 1,000 pages of
`/events/:id/players`, and counted their `cost`s, had the same 100 numbers in 14 s.

**The program** gave the right numbers after 133 s, and after 140 s on a second try. While four such
comparisons ran, a report on another event took 113 s, where it usually takes 4. Fewer slots or no cap
help little. These are times of tmp/main, on four cores:

| Event | Report | 20 limits | 100 limits | 100 loans |
|-|-|-|-|-|
| As above | 4 s | 37 s | 133 s | 10 s |
| The first four slots, limit 25, cap 10 | 4 s | 29 s | 105 s | |
| Twelve slots at level 20, limit 45, no cap | 4 s | | 85 s | |

With 500 characters and four slots, 100 limits took 7 to 35 s, and a report 2 to 3 s.

### For the owner to decide
Each follows from a rule or a gap that README.md or NOTES.md names, but could hurt a user. In the first
three, the event needs a healer and a flier of level 5, with a cost limit of 6 and a cap of 10. The sprite
is a healer that costs 2, and the owl a flier that costs 3.

1. **Should a loan above the cap be refused, as a slot above it is?** Lending the owl at level 5 admits a
   player who only owns a sprite. Replacing the draft to lend it at 11 got 200, and shut that player out.
   The draft was then published with no warning, and its rules show a loan that nobody can use. Adding a
   cap to a draft that lends above it does the same. And 100 such loans leave no room for a useful one.
2. **Should a loan help a player who owns that character above the cap?** With the sprite lent at 10, a
   player who only owns owl 8 is `eligible`. One who owns owl 8 and sprite 11 is `missing_characters`. So
   if the game lets veterans field the lent copy, reports count too few, and loans are ranked too low.
3. **Should an older build be kept off a database that has caps?** The build of ef41594 started on one, as
   it would in a rollback. It showed a sample team with a sprite of level 30, and counted 3 eligible where
   there was 1. Applying a loan through it **erased the draft's cap**, which was still gone once this build
   was back. README.md only warns that an older build doesn't follow a cap.
4. **Is nearly a minute too long for a plan with twelve slots?** On the bug's players, plans of ten loans
   for capped events took 34 to 56 s. README.md's slowest known case, of 22 to 36 s, has four slots.

The owner has settled two more, and both are as README.md says. A dearer owl shut a player out of a
published event, and a late upload brought back a deleted player.

### What else was tried
- **Answers.** 1,500 random games against a new model that tries every team, with and without caps, and with
  loans on both sides of the cap, repeated tags, ties and the edges of the tenure bands. Reports, pages,
  comparisons, suggestions, plans and the report after applying all agreed. README.md's examples ran too.
- **Odd input.** Eighteen ways to write `max_level`, misspelled and repeated fields, extreme numbers and
  dates, odd names and ids, and bad cursors.
- **Callers.** A stranger, the wrong role, an ended token, the game server asking about a draft, and repeats.
- **At once.** 200 races of eight callers to edit, publish or delete a draft, each with one winner. Sixteen
  uploads at a time, and twelve reports during uploads.
- **A restart.** After `kill -9` during edits and uploads, nothing acknowledged was lost or half saved.
- **Size.** 416 players who each own all 5,000 characters, with the longest ids, twelve slots and a cap.
- **By SQL.** The database refused to change or delete a published event. A saved id that isn't in the
  catalog made a report fail with 500, as README.md says, until that player was deleted.
