// The routes by which designers draft and publish events.
import error
import json { Json }
import sql { Row }
import server/db { Page, Tx }
import server/http { Created, SignedIn }
import server/owned
import server/row
import server/verbs { Verbs }
import ./access { Designer }
import ./catalog { Tag, is_within_cap }
import ./changes { Change, differ_just_by }
import ./characters { load_catalog }
import ./combinations { Combination, apply_all }
import ./meaning { is_above, is_known, lends_as_promised, names }
import ./rules { Rules }
import ./tags { KnownTags }

pub fn add_routes(edit router: http.Router<Text>) {
  router.read("GET /events", list_events)
  router.change("POST /events", add_event)
  router.read("GET /events/:id", show_event)
  router.change("PUT /events/:id", replace_event)
  router.change("DELETE /events/:id", delete_event)
  router.change("POST /events/:id/changes", apply_changes)
  router.with_errors(name_every_culprit, group => {
    group.change("POST /events/:id/publish", publish_event)
  })
}

// It's a draft until it has a `published_at`. Each edit raises its `revision`.
pub data Event is Json, Row {
  id: Int,
  revision: Int,
  name: Text,
  rules: json.AsText<Rules>,
  published_at: Moment?,
}

fn list_events(caller: SignedIn<Text>, paging: owned.Wanted<100>) -> Page<Event> {
  db.page<Event>(access.visible_events(caller), "id", paging.page())
}

fn show_event(caller: SignedIn<Text>, id: Int) -> Event {
  error.found(db.find<Event>(access.visible_events(caller), id))
}

type Name = Text where 1 <= it.char_count() <= 200
data NewEvent is Json { name: Name, rules: Rules }
data Saved is Json, Row { id: Int, revision: Int }

fn add_event(designer: Designer, edit tx: Tx, new: NewEvent) -> Created<Saved> {
  validate_slots(new.rules)
  validate_loans(edit tx, new.rules)
  Created(row.required(tx.execute_one<Saved>("""
    insert into {access.all_events(designer)} (name, rules)
    values ({new.name}, {json.AsText(new.rules)}) returning *
    """)))
}

fn validate_slots(rules: Rules) {
  claim fails == any slot in rules.slots { is_above(slot.min_level, rules.max_level) }

  for i, slot in rules.slots {
    if not is_within_cap(slot.min_level, rules.max_level) {
      fail error.bad_request("slot {i} asks for a level above max_level", code: "impossible_slot")
    }
  }
}

fn validate_loans(edit tx: Tx, rules: Rules) {
  lent = rules.loans.map(loan => copy loan.character)
  known = tx.all<Text>("select id from {access.characters()} where id = any({lent})")
  if not lent.all(id => known.has(id)) {
    fail error.bad_request("a lent character isn't in the catalog", code: "unknown_character")
  }

  error.check(known.size == lent.size, "a character is lent twice", code: "duplicate")
}

// A designer says which revision they looked at, so that they can't act on one they haven't seen.
fn find_seen_draft(designer: Designer, edit tx: Tx, id: Int, revision: Int) -> Event {
  claim if succeeds { result.revision == revision and result.published_at is none }

  draft = error.found(tx.find_for_update<Event>(access.all_events(designer), id))
  if draft.published_at is not none {
    fail error.conflict("the event is already published", code: "published")
  }

  if draft.revision != revision {
    fail error.conflict("the event is at revision {draft.revision}", code: "stale_revision")
  }

  draft
}

fn revise(designer: Designer, edit tx: Tx, draft: Event, name: Str, rules: Rules) -> Saved {
  validate_slots(rules)
  validate_loans(edit tx, rules)
  revised = Event { ..copy draft, revision: draft.revision + 1, name, rules: json.AsText(rules) }
  tx.save(access.all_events(designer), draft, revised)
  Saved { id: revised.id, revision: revised.revision }
}

data Replacement is Json { revision: Int, name: Name, rules: Rules }

fn replace_event(designer: Designer, edit tx: Tx, id: Int, new: Replacement) -> Saved {
  draft = find_seen_draft(designer, edit tx, id, new.revision)
  revise(designer, edit tx, draft, new.name, new.rules)
}

data Chosen { revision: Int, change: Change? = none, changes: Combination? = none }
  where (change is none) != (changes is none), "needs either change or changes, and not both"

Chosen is Json { null_is_none = false }

fn Chosen.all(self) -> List<Change> {
  claim if @change is some(one) { result == [one] } else { @changes == result }

  if @change is some(one) { [one] } else { @changes else never }
}

fn apply_changes(designer: Designer, edit tx: Tx, id: Int, chosen: Chosen) -> Saved {
  // What's saved is the revision that the designer named, with their changes and no other.
  claim before Tx.save<access.Events, sql.Everyone, Event>(_, _, draft, saved) {
    draft.revision == chosen.revision
      and saved.revision == draft.revision + 1
      and differ_just_by(draft.rules.value, saved.rules.value, chosen.all())
  }

  claim Tx.save<access.Events, sql.Everyone, Event>.calls.size <= 1

  draft = find_seen_draft(designer, edit tx, id, chosen.revision)
  changes = chosen.all()

  // A change that would be refused by itself gets that refusal, before any about the set.
  for change in changes {
    validate_loans(edit tx, change.applied_to(draft.rules.value))
  }

  revise(designer, edit tx, draft, draft.name, apply_all(changes, draft.rules.value))
}

data Deletion is http.Query { revision: Int }

fn delete_event(designer: Designer, edit tx: Tx, id: Int, deletion: Deletion) {
  claim before Tx.delete<access.Events, sql.Everyone, Event>(_, _, deleted) {
    deleted.revision == deletion.revision and deleted.published_at is none
  }

  draft = find_seen_draft(designer, edit tx, id, deletion.revision)
  tx.delete(access.all_events(designer), draft)
}

data Approval is Json { revision: Int }

fn publish_event(designer: Designer, edit tx: Tx, id: Int, approval: Approval) -> Saved {
  claim before Tx.must_change {
    find_seen_draft(id: id, revision: approval.revision) returned _
  }

  // Every tag that the draft names is some character's, in the same transaction.
  claim before Tx.must_change {
    every find_seen_draft returned seen {
      any load_catalog returned catalog {
        every tag: Tag {
          if names(seen.rules.value.slots, tag) { is_known(catalog, tag) }
        }
      }
    }
  }

  // Every loan that the final rules promise is one that counts toward a team.
  claim before Tx.must_change {
    every find_seen_draft returned seen { lends_as_promised(seen.rules.value) }
  }

  draft = find_seen_draft(designer, edit tx, id, approval.revision)
  rules = draft.rules.value
  Fault.unknown_tag.refuse_any(KnownTags(load_catalog(edit tx)).unknown_in(rules.slots))

  useless = rules.loans.filter(loan => not is_within_cap(loan.level, rules.max_level))
  Fault.loan_above_cap.refuse_any(useless.map(loan => Text(loan.character)))

  tx.must_change("update {access.all_events(designer)} set published_at = now() where id = {id}")
  Saved { id, revision: draft.revision }
}

// What keeps a draft from being published. A case's name is its refusal's code.
table Fault      | sentence: Literal {
  unknown_tag    | "no character has these tags"
  loan_above_cap | "these characters are lent above max_level"
}

// Fails if any tag or character has this fault. An error's own message would cut a long list of
// them short, so the list goes beside it, for `name_every_culprit` to write out.
fn Fault.refuse_any(self, culprits: [Text]) {
  claim succeeds == culprits.is_empty()

  if culprits.is_empty() { return }
  refusal = error.conflict(code: "{self}")
  fail error.with_sentence(refusal, @sentence, [("culprits", culprits.join(", "))])
}

fn name_every_culprit(_: http.Request, refusal: error.Error) -> http.Response {
  (sentence, [("culprits", culprits)]) = refusal.sentence() else fail refusal
  body = json.object().put("error", "{sentence}: {culprits}").put("code", refusal.client_code())
  http.json(refusal.status, body.finish())
}
