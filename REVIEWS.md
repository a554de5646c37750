# Reviews

## 2027-01-08, at a2e5a73
One bug, which is of speed. No wrong answer, lost data or panic was found in this build.

### Bug: a comparison of many cost limits takes minutes
**Input.** The game of test/speed.py, with 100,000 players: 5,000 characters, of which each player owns 5
to 155, at levels 1 to 50. Draft twelve slots, `{"all_of": [tag]}` for each of its six roles and six homes,
with `cost_limit` 100 and `max_level` 10. To see how participation grows with the limit, compare the 100
changes `{"type": "raise_cost_limit", "to": N}`, for N from 101 to 200.

**The right answer** should come in seconds, as a report does. A player's lowest cost is the same
whatever the limit, so it settles all 100 at once. A client that read all 1,000 pages of
`/events/:id/players`, and counted their `cost`s, had the same 100 numbers in 14 s.

**The program** gave the right numbers after 133 s, and after 140 s on a second try. While four such
comparisons ran, a report on another event took 113 s, where it usually takes 4. Fewer slots or no cap
help little. These are times of tmp/main, on four cores:

| Event | Report | 20 limits | 100 limits | 100 loans |
|-|-|-|-|-|
| As above | 4 s | 37 s | 133 s | 10 s |
| The first four slots, limit 25, cap 10 | 4 s | 29 s | 105 s | |
| Twelve slots at level 20, limit 45, no cap | 4 s | | 85 s | |

With 500 characters and four slots, 100 limits took 7 to 35 s, and a report 2 to 3 s.

### For the owner to decide
Each follows from a rule or a gap that README.md or NOTES.md names, but could hurt a user. In the first
three, the event needs a healer and a flier of level 5, with a cost limit of 6 and a cap of 10. The sprite
is a healer that costs 2, and the owl a flier that costs 3.

1. **Should a loan above the cap be refused, as a slot above it is?** Lending the owl at level 5 admits a
   player who only owns a sprite. Replacing the draft to lend it at 11 got 200, and shut that player out.
   The draft was then published with no warning, and its rules show a loan that nobody can use. Adding a
   cap to a draft that lends above it does the same. And 100 such loans leave no room for a useful one.
2. **Should a loan help a player who owns that character above the cap?** With the sprite lent at 10, a
   player who only owns owl 8 is `eligible`. One who owns owl 8 and sprite 11 is `missing_characters`. So
   if the game lets veterans field the lent copy, reports count too few, and loans are ranked too low.
3. **Should an older build be kept off a database that has caps?** The build of ef41594 started on one, as
   it would in a rollback. It showed a sample team with a sprite of level 30, and counted 3 eligible where
   there was 1. Applying a loan through it **erased the draft's cap**, which was still gone once this build
   was back. README.md only warns that an older build doesn't follow a cap.
4. **Is nearly a minute too long for a plan with twelve slots?** On the bug's players, plans of ten loans
   for capped events took 34 to 56 s. README.md's slowest known case, of 22 to 36 s, has four slots.

The owner has settled two more, and both are as README.md says. A dearer owl shut a player out of a
published event, and a late upload brought back a deleted player.

### What else was tried
- **Answers.** 1,500 random games against a new model that tries every team, with and without caps, and with
  loans on both sides of the cap, repeated tags, ties and the edges of the tenure bands. Reports, pages,
  comparisons, suggestions, plans and the report after applying all agreed. README.md's examples ran too.
- **Odd input.** Eighteen ways to write `max_level`, misspelled and repeated fields, extreme numbers and
  dates, odd names and ids, and bad cursors.
- **Callers.** A stranger, the wrong role, an ended token, the game server asking about a draft, and repeats.
- **At once.** 200 races of eight callers to edit, publish or delete a draft, each with one winner. Sixteen
  uploads at a time, and twelve reports during uploads.
- **A restart.** After `kill -9` during edits and uploads, nothing acknowledged was lost or half saved.
- **Size.** 416 players who each own all 5,000 characters, with the longest ids, twelve slots and a cap.
- **By SQL.** The database refused to change or delete a published event. A saved id that isn't in the
  catalog made a report fail with 500, as README.md says, until that player was deleted.

## 2027-01-08, a second look, at 55bcda3
Two more bugs, both of speed, in games where many characters cost the same. The code is as it was for the
review above. No wrong answer, lost data or panic was found.

Both games are drawn as in test/speed.py, but with **costs of 3, 4 or 5**. Each character has one of six
roles and one of six homes, and 100,000 players each own 5 to 155, at levels 1 to 50. The event has twelve
slots, `{"all_of": [tag], "min_level": 5}` for each role and then each home, and no cap. The times are of
tmp/main, on four cores, with no other caller.

### Bug 1: a plan that needs five of ten loans takes minutes, and fails with 200,000 players
**Input.** There are 490 such characters, and ten guests whom nobody owns. Each guest costs 1, and has just
the tag of one of the first ten slots. Give the event a `cost_limit` of 26. Ask for a plan from the ten
guests' loans at level 5, with the goal `{"percent": 50}`.

**The right answer** is the first five loans, with 63,000 eligible in this draw, in well under a minute.
README.md's slowest known plan takes 22 to 36 s, with ten times as many characters. A brute-force script
for this event read the same players, counted all 1,024 sets, and had that answer in 31 s.

**The program** gave the right plan after 334 s, and after 266 s on a second try. A report took 4 s.
With 200,000 players, a report took 8 s, and the plan got **504 after ten minutes**.

With 100,000 players and a limit of 34, where one loan is enough, the plan took 31 s. Six slots, each
`{"any_of": [role, home], "min_level": 5}`, with a limit of 10, took 91 s.

### Bug 2: suggestions take minutes when the cost limit is just too low
**Input.** There are 5,000 such characters, and no guests. Give the event a `cost_limit` of 35, and ask
for its suggestions.

**The right answer** is that there are none, since any twelve characters cost at least 36. README.md says
that with twelve slots, suggestions take two to six times as long as a report, and test/speed.py allows ten.

**The program** gave that answer after 130 s, and after 140 s on a second try, which is 23 times a report
or more. It was slow for an event that many can enter, too. In the last two rows, each slot asks for a
role, any of four homes, and level 5.

| Event | Eligible | Report | Suggestions |
|-|-|-|-|
| As above | 0 | 6 s | 130 s |
| As above, limit 36 | 64% | 5 s | 40 s |
| As above, limit 30 | 0 | 6 s | 21 s |
| Twelve slots with homes to choose from, limit 36 | 45% | 6 s | 72 s |
| Six of those, limit 17 | 0 | 5 s | 64 s |

With 500 characters and 5,000 players, the worst of fifteen events took nine times as long as a report.

### For the owner to decide
1. **Should an event that nobody could ever enter be published without a warning?** The only healer was a
   sprite that costs 2, and the only flier an owl. Publishing got 200 for a slot that needs both `healer` and
   `flier`, for two healer slots, and for one healer slot with a limit of 1. None can then be edited or
   withdrawn. An unknown tag is refused, but these are only caught if the designer reads the report.
2. **Should an admin be able to list and close accounts?** A second admin made a spare admin account, whose
   token worked on after its maker's was replaced. An added admin's token also outlives a change of
   `ADMIN_TOKEN`. No route lists accounts, so after a leak the owner has to find them by SQL or by trying ids.

### What else was tried
- **Two copies of the server** on one database. Cursors, an ended token and idempotency keys carried over.
- **Idempotency keys.** Repeats of drafting, applying, deleting and uploading, sixteen at once, a key reused
  by another account or for another request, and a refused publish that was retried once its tag existed.
- **Busy uploads.** About 9,000 overlapping uploads of players and of the catalog, with deletions, from up to
  36 callers. None got a 5xx. Forty callers raced for the catalog's last ten places, and just ten got one.
- **A job cut short.** Ending the database's connection during a report, or stopping the server during
  suggestions, gave 503 and no partial count. Twelve callers who hung up freed their connections within 2 s.
- **The game server under load.** Asking about one player took at most 0.1 s during twelve requests for
  suggestions, and at most 1.3 s with 200 callers. It got the same replies for a draft as for no event.
- **Odd input.** Ids and tags that mean something to Postgres, such as `null`, ids that differ only in case,
  malformed changes, empty uploads, 100,000 characters at once, and a collection of 290,000.
- **The database's settings.** A German date style and a time zone of UTC+14 changed no date or time.
