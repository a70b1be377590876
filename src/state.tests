// These tests break each rule in `State.rules` on purpose. The mutations never do, so nothing else
// would notice if a rule were weakened or removed.

// Ewa is the commander, and Jan keeps the one binder.
fn sample_state() -> State {
  var sample = State {}
  sample.binders.insert("b", Binder {
    station: "Bytom",
    name: "Van",
    keeper_id: "jan",
    revision: 1,
  })

  sample
}

// Returns the name of the first rule that refuses this edit of the sample, or "" if none does.
fn broken_rule(user_id: Str, make_edit: fn(edit State)) -> Text {
  before = sample_state()
  role: Role = if user_id == "ewa" { :commander } else { :keeper }
  var after = copy before, tx = saved_state.fake_tx(user_id, Moment.epoch(), role.rank())
  make_edit(edit after)
  saved_state.run_rules(before, after, edit tx)
  if tx.broken_rule is some(rule) { "{rule.text()}" } else { "" }
}

test "only a commander can set someone else's name" {
  expect broken_rule(each("jan", "ewa"), db => db.names.put("jan", "Jan")) == ""
  expect broken_rule("ola", db => db.names.put("jan", "Jan")).contains("someone else's name")
}

test "only a commander manages the binders" {
  spare = Binder { station: "Bytom", name: "Spare", keeper_id: "jan", revision: 0 }
  expect broken_rule("ewa", db => db.binders.put("c", spare)) == ""
  expect broken_rule("jan", db => db.binders.put("c", spare)).contains("manages the binders")
}

fn saying(body: Str) -> Content { Content { title: "Title", body } }

test "only a commander edits the draft, and each edit gives it a new version" {
  expect broken_rule("ewa", db => db.set_draft_page("2", saying("new"))) == ""
  expect broken_rule("jan", db => db.set_draft_page("2", saying("new"))).contains("edits the draft")
  uncounted = Private("commanders", Drafted { content: saying("new") })
  expect broken_rule("ewa", db => db.draft.put("2", uncounted)).contains("a new version")
}
