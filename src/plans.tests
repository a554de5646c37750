import keys
import server/scenarios
import ./games { set_up_cup, set_up_grove, set_up_small_cup }
import ./requests {
  apply_together, bands, everyone, first_week, healer_at, lend_dryad, lend_owl, lend_yeti, loosen,
  no_tags_at, of_band, plan_for, plan_in, post_comparison, post_plan, publish, raise_to, refusal,
}
import ./scenes { test_keys, with_server }

with scenarios
with Keys, keys.KeyChecks = test_keys()

const allow_gliders: Text = loosen(1, 1, any_of: "flier jumper glider")

fn limit_levels_and_owl() -> List<Text> { [raise_to(10), healer_at(2), healer_at(1), lend_owl] }

test "a goal is rounded up to a whole player, whether or not the event is published" {
  with_server(() => {
    (_, ann) = set_up_grove()
    if each(false, true) { expect publish(ann, 1).status() == 200 }

    one = plan_for(ann, limit_levels_and_owl(), [first_week(33)])
    expect one.written() == [healer_at(2), lend_owl]
    expect (one.shortfall, one.eligible, one.gained) == (0, 3, 2)

    two = plan_for(ann, limit_levels_and_owl(), [first_week(34)])
    expect two.written() == [healer_at(1), lend_owl]
    expect (two.shortfall, two.eligible, two.gained) == (0, 4, 3)
    expect two.by_tenure.map(band => (band.eligible, band.gained))
      == [(2, 2), (0, 0), (0, 0), (0, 0), (2, 1)]
  })
}

test "a plan saves nothing, and can be applied once to its draft" {
  with_server(() => {
    (_, ann) = set_up_grove()
    draft = ann.get("/events/1").body
    reply = post_plan(ann, limit_levels_and_owl(), [first_week(34)])
    expect reply.json_at("baseline") == ann.get("/events/1/report").body
    expect ann.get("/events/1").body == draft

    changes = plan_in(reply).written()
    expect apply_together(ann, 1, changes).int_at("revision") == 2
    expect bands(ann) == "2/3 0/0 0/0 0/0 2/2"
    expect refusal(apply_together(ann, 1, changes)) == "409 stale_revision"
    expect publish(ann, 2).status() == 200
    expect refusal(apply_together(ann, 2, changes)) == "409 published"
  })
}

test "of plans that tie, the one with the earlier changes wins, unless it misses another goal" {
  with_server(() => {
    (_, ann) = set_up_grove()
    listed: List<Text> = [raise_to(10), healer_at(2), allow_gliders, lend_owl]
    one = plan_for(ann, listed, [first_week(33)])
    expect one.written() == [healer_at(2), allow_gliders]
    expect (one.shortfall, one.eligible) == (0, 2) and one.unknown_tags == ["glider"]

    both = plan_for(ann, listed, [first_week(33), of_band("days_365_and_up", 100)])
    expect both.written() == [healer_at(2), lend_owl]
    expect (both.shortfall, both.eligible) == (0, 3) and both.unknown_tags == []
  })
}

test "if the goals can't be met, the plan comes closest, and has no change that doesn't help" {
  with_server(() => {
    (_, ann) = set_up_grove()
    closest = plan_for(ann, limit_levels_and_owl(), [first_week(100), everyone(100)])
    expect closest.written() == [healer_at(1), lend_owl] and closest.shortfall == 2  // eve, twice

    useless = plan_for(ann, [healer_at(1), raise_to(10)], [first_week(50)])
    expect useless.changes == [] and (useless.shortfall, useless.gained) == (2, 0)
  })
}

test "a plan has no more changes than its goals need, and an empty band needs none" {
  with_server(() => {
    (_, ann) = set_up_grove()
    met = plan_for(ann, [lend_owl], [everyone(20), of_band("days_7_to_29", 100)])
    expect met.changes == [] and (met.shortfall, met.eligible) == (0, 1)

    listed: List<Text> = [raise_to(10), healer_at(1), allow_gliders, lend_dryad, lend_owl]
    all = plan_for(ann, listed, [everyone(100)])
    expect all.written() == [lend_dryad, lend_owl] and (all.shortfall, all.eligible) == (0, 5)
  })
}

test "a plan lends no more characters than the event has room for" {
  with_server(() => {
    (_, ann) = set_up_grove(extras: 99)
    planned = plan_for(ann, [lend_dryad, lend_owl], [everyone(100)])
    expect planned.written() == [lend_owl] and planned.shortfall == 3

    expect apply_together(ann, 1, planned.written()).status() == 200
    expect refusal(post_plan(ann, [lend_owl, lend_dryad], [everyone(100)])) == "409 too_many_loans"
  })
}

test "a plan request is refused for its caller, its goals, or a change that can't be compared" {
  with_server(() => {
    (game, ann) = set_up_grove()
    expect post_plan(game, [lend_owl], [everyone(50)]).status() == 403
    expect post_plan(ann, [lend_owl], [everyone(1)], id: 2).status() == 404
    for (count, status) in [(0, 400), (10, 200), (11, 400)] {
      expect post_plan(ann, List.filled(count, lend_owl), [everyone(50)]).status() == status
    }

    six = Tenure.all.map(band => of_band(band.name, 1)) + [everyone(1)]
    expect post_plan(ann, [lend_owl], six).status() == 200
    bad_goals: List<List<Text>> = [
      [],
      [everyone(0)],
      [everyone(101)],
      [`{"percent":1.5}`],
      [of_band("newcomers", 1)],
      six + six[..1],
    ]
    for goals in bad_goals { expect post_plan(ann, [lend_owl], goals).status() == 400 }
    for repeated in [everyone(50), first_week(50)] {
      expect refusal(post_plan(ann, [lend_owl], [everyone(1), first_week(1), repeated]))
        == "400 duplicate"
    }

    refused: List<(List<Text>, Text)> = [
      ([lend_owl, allow_gliders.replace(`"slot":1`, `"slot":2`)], "400 unknown_slot"),
      ([lend_yeti, raise_to(7)], "400 unknown_character"),
      ([raise_to(7), lend_yeti], "400 not_looser"),
    ]

    for (changes, expected) in refused {
      expect refusal(post_plan(ann, changes, [everyone(50)])) == expected
      expect refusal(post_comparison(ann, changes)) == expected
    }
  })
}

test "repeated goals are refused before a missing event, and that before an unknown character" {
  with_server(() => {
    (_, ann) = set_up_small_cup()
    half = everyone(50)
    expect refusal(post_plan(ann, [lend_yeti], [half, half], id: 99)) == "400 duplicate"
    expect post_plan(ann, [lend_yeti], [half], id: 99).status() == 404
  })
}

test "a plan follows the cap, and applying it keeps the cap" {
  with_server(() => {
    (_, ann) = set_up_cup()
    planned = plan_for(ann, [no_tags_at(1), lend_owl, raise_to(7)], [everyone(100)])
    expect planned.written() == [lend_owl, raise_to(7)]
    expect (planned.shortfall, planned.eligible) == (1, 3)

    expect apply_together(ann, 1, planned.written()).int_at("revision") == 2
    expect ann.get("/events/1").int_at("rules.max_level") == 10
    expect ann.get("/events/1/report").int_at("total.eligible") == 3
  })
}
