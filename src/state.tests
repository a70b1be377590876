// These tests break each rule in rules.stet on purpose. The mutations never do, so nothing else
// would notice if a rule were weakened or removed.
import server/password_reset

// Ewa is the commander, and has published three wordings of page 1. Jan's binder has the first,
// and he has opened the list for the second.
fn sample_state() -> State {
  var sample = State {}
  sample.names.put("ewa", "Ewa")
  sample.names.put("jan", "Jan Nowak")
  for body in ["first", "second", "third"] {
    sample.set_draft_page("1", saying(body))
    force_revision(edit sample, sample.latest() + 1, body)
  }

  sample.binders.insert("b", Binder {
    station: "Bytom",
    name: "Van",
    keeper_id: "jan",
    revision: 1,
    open_list: OpenList { to: 2 },
  })

  force_log(edit sample, 0, "ewa", 1, :added)
  sample
}

// Returns the name of the first rule that refuses this edit of the sample, or "" if none does.
fn broken_rule(user_id: Str, make_edit: fn(edit State)) -> Text {
  broken_rule_from(sample_state(), user_id, make_edit)
}

fn broken_rule_from(before: State, user_id: Str, make_edit: fn(edit State)) -> Text {
  role: Role = if user_id == "ewa" { :commander } else { :keeper }
  var after = copy before, tx = saved_state.fake_tx(user_id, Moment.epoch(), role.rank())
  make_edit(edit after)
  saved_state.run_rules(before, after, edit tx)
  if tx.broken_rule is some(rule) { "{rule.text()}" } else { "" }
}

test "only a commander changes a name" {
  expect broken_rule("ewa", db => db.names.put(each("jan", "ewa"), "Other")) == ""
  expect broken_rule(each("jan", "ola"), db => db.names.put("jan", "Commander"))
    .contains("changes a name")
}

test "an invitation's sender is still a commander" {
  expect broken_rule("ewa", db => db.inviters.put("ola", "gone")).contains("still a commander")
  ewa = members.Member { id: "ewa", name: "ewa@example.com", role: Role.commander.rank() }
  expect rule_checks.is_in_command(ewa)
  expect not rule_checks.is_in_command(members.Member { ..ewa, disabled: true })
  expect not rule_checks.is_in_command(members.Member { ..ewa, role: Role.keeper.rank() })
}

test "an invitation is its last sender's until it's accepted or withdrawn" {
  var tx = saved_state.fake_tx("ewa", Moment.epoch(), Role.commander.rank())
  ola = password_reset.invite(edit tx, "ola@example.com", members.allowed_by_app(), database)
  expect rule_checks.may_set_inviter(ola.id, "ewa", tx.members, "ewa")
  expect not rule_checks.may_set_inviter(ola.id, each(none, some("jan")), tx.members, "ewa")
  expect rule_checks.may_set_inviter("withdrawn", none, tx.members, "ewa")
}

test "only a commander manages the binders" {
  expect broken_rule("ewa", db => edit_binder(edit db, it => { it.keeper_id = "ola" })) == ""
  expect broken_rule("jan", db => edit_binder(edit db, it => { it.keeper_id = "ola" })) != ""
  expect broken_rule("jan", db => edit_binder(edit db, it => { it.is_retired = true })) != ""
}

fn saying(body: Str) -> Content { Content { title: "Title", body } }

test "only a commander edits the draft, and each edit gives it a new version" {
  expect broken_rule("ewa", db => db.set_draft_page("2", saying("new"))) == ""
  expect broken_rule("jan", db => db.set_draft_page("2", saying("new"))).contains("edits the draft")
  uncounted = Private("commanders", Drafted { content: saying("new") })
  expect broken_rule("ewa", db => db.draft.put("2", uncounted)).contains("a new version")

  // An old review would be taken for a new one, if a version came round again.
  expect broken_rule("ewa", db => { db.draft_version = 0 }).contains("a new version")
}

test "a published number only comes back with its page" {
  var before = sample_state()
  before.set_draft_page("1", none)
  expect broken_rule_from(before, "ewa", db => db.set_draft_page("1", saying("second"))) == ""
  expect broken_rule_from(before, "ewa", db => db.set_draft_page("1A", saying("another"))) == ""
  expect broken_rule_from(before, "ewa", db => db.set_draft_page("1", saying("another")))
    .contains("comes back")
}

fn force_revision(edit db: State, number: Int, body: Str) {
  db.revisions.put(number, Revision {
    note: body,
    publisher_id: "ewa",
    published_at: Moment.epoch(),
    publisher_name: "Ewa",
  })

  db.issues.put(("1", number), Issue { content: saying(body) })
}

test "only a commander publishes, and just what's in the draft" {
  expect broken_rule("ewa", db => force_revision(edit db, 4, "third")) == ""
  expect broken_rule("jan", db => force_revision(edit db, 4, "third")).contains("publishes")
  expect broken_rule("ewa", db => force_revision(edit db, 4, "other")).contains("exactly the draft")
  expect broken_rule("ewa", db => {
    db.set_draft_page("2", saying("left out"))
    force_revision(edit db, 4, "third")
  }).contains("exactly the draft")
}

test "nothing is slipped in as it's published" {
  expect broken_rule("ewa", db => {
    db.set_draft_page("1", saying("unreviewed"))
    force_revision(edit db, 4, "unreviewed")
  }).contains("slipped in")
}

test "a published revision never changes" {
  expect broken_rule("ewa", db => force_revision(edit db, 3, "other")).contains("never changes")
  expect broken_rule("ewa", db => db.revisions.remove(3)).contains("never changes")
  expect broken_rule("ewa", db => db.issues.remove(("1", 2))).contains("never changes")
  slipped_in = Issue { content: saying("extra") }
  expect broken_rule("ewa", db => db.issues.put(("2", each(3, 4)), slipped_in))
    .contains("never changes")
}

fn edit_binder(edit db: State, change: fn(edit Binder)) {
  _ = db.binders.update("b", it => change(edit it))
}

fn set_revision(edit db: State, revision: Int) {
  edit_binder(edit db, it => {
    it.revision = revision
    it.open_list = none
  })
}

fn force_log(edit db: State, position: Int, user_id: Str, revision: Int, cause: Cause) {
  db.log.put(("b", position), LogEntry {
    revision,
    cause,
    user_id,
    at: Moment.epoch(),
    user_name: db.name_of(user_id),
  })
}

fn force_correction(edit db: State, revision: Int, logged: Int, logged_by: Str) {
  set_revision(edit db, revision)
  force_log(edit db, 1, logged_by, logged, :corrected("Audit"))
}

test "each change of a binder's revision is logged, truly and for good" {
  expect broken_rule("ewa", db => force_correction(edit db, 3, 3, "ewa")) == ""
  expect broken_rule("ewa", db => force_correction(edit db, 3, 2, "ewa")).contains("is logged")
  expect broken_rule("ewa", db => force_correction(edit db, 3, 3, "jan")).contains("is logged")
  expect broken_rule("ewa", db => db.binders.remove("b")).contains("is logged")
  expect broken_rule("ewa", db => force_log(edit db, 0, "jan", 1, :added)).contains("rewritten")
}

test "a binder's revision has been published" {
  expect broken_rule("ewa", db => force_correction(edit db, 4, 4, "ewa")).contains("been published")
}

fn force_confirmation(edit db: State, user_id: Str, revision: Int) {
  set_revision(edit db, revision)
  force_log(edit db, 1, user_id, revision, :swapped)
}

test "only its keeper confirms a swap, and only to the open list's revision" {
  expect broken_rule("jan", db => force_confirmation(edit db, "jan", 2)) == ""
  expect broken_rule("jan", db => force_confirmation(edit db, "jan", 3)).contains("confirms")
  expect broken_rule("ewa", db => force_confirmation(edit db, "ewa", 2)).contains("confirms")
  expect broken_rule("jan", db => force_correction(edit db, 3, 3, "jan")).contains("confirms")
  expect broken_rule("ola", db => set_revision(edit db, 1)).contains("manages the binders")
}

test "a list doesn't change while it's open" {
  newer = OpenList { to: 3 }
  expect broken_rule(each("jan", "ewa"), db => edit_binder(edit db, it => { it.open_list = newer }))
    .contains("while it's open")
  expect broken_rule("ewa", db => {
    force_findings(edit db, ["1"])
    force_log(edit db, 1, "ewa", 1, :corrected("Audit"))
  }).contains("while it's open")
}

fn set_list(edit db: State, opened: OpenList?) {
  edit_binder(edit db, it => { it.open_list = opened })
}

fn sample_with(opened: OpenList?) -> State {
  var sample = sample_state()
  set_list(edit sample, opened)
  sample
}

const started = OpenList { to: 2, ticked: ["1"], had_tick: true }
const unticked = OpenList { to: 2, had_tick: true }

test "a started list stays until it's confirmed or corrected" {
  from_older_release = OpenList { to: 2, ticked: ["1"] }
  before = sample_with(each(started, unticked, from_older_release))
  expect broken_rule_from(before, "jan", db => force_confirmation(edit db, "jan", 2)) == ""
  expect broken_rule_from(before, "ewa", db => force_correction(edit db, 1, 1, "ewa")) == ""
  expect broken_rule_from(before, "jan", db => set_list(edit db, unticked)) == ""
  expect broken_rule_from(before, "jan", db => set_list(edit db, OpenList { to: 2 }))
    .contains("a started list stays")
  expect broken_rule_from(before, each("jan", "ewa"), db => set_list(edit db, none))
    .contains("a started list stays")
  expect broken_rule_from(before, "ewa", db => {
    set_list(edit db, none)
    force_log(edit db, 1, "ewa", 1, :added)
  }).contains("a started list stays")
}

test "only its keeper opens, ticks or puts away a list" {
  unstarted = OpenList { to: 2 }
  changes: List<(OpenList?, OpenList?)> = [
    (none, unstarted),
    (unstarted, started),
    (started, unticked),
    (unstarted, none),
  ]
  for (was, now) in changes {
    expect broken_rule_from(sample_with(was), "jan", db => set_list(edit db, now)) == ""
    expect broken_rule_from(sample_with(was), "ewa", db => set_list(edit db, now))
      .contains("only its keeper opens")
  }
}

test "what's logged is what's recorded" {
  expect broken_rule("ewa", db => force_log(edit db, 1, "ewa", each(1, 3), :corrected("Audit")))
    .contains("what's recorded")
  expect broken_rule("jan", db => {
    set_list(edit db, none)
    force_log(edit db, 1, "jan", 2, :swapped)
  }).contains("what's recorded")
}

test "a log entry or a revision has its author's name" {
  name = each(none, some("Commander"))
  expect broken_rule("jan", db => {
    force_confirmation(edit db, "jan", 2)
    _ = db.log.update(("b", 1), it => { it.user_name = name })
  }).contains("author's name")

  expect broken_rule("ewa", db => {
    force_revision(edit db, 4, "third")
    _ = db.revisions.update(4, it => { it.publisher_name = name })
  }).contains("author's name")
}

test "a list leads forward or repairs, to a published revision" {
  var before = sample_with(none)
  expect broken_rule_from(before, "jan", db => set_list(edit db, OpenList { to: 3 })) == ""
  expect broken_rule_from(before, "jan", db => set_list(edit db, OpenList { to: each(0, 1, 4) }))
    .contains("leads forward")

  set_revision(edit before, 2)
  force_findings(edit before, ["1"])
  expect broken_rule_from(before, "jan", db => set_list(edit db, OpenList { to: 2 })) == ""
  expect broken_rule_from(before, "jan", db => set_list(edit db, OpenList { to: 1 }))
    .contains("leads forward")
}

fn as_missing(numbers: [Text]) -> Findings {
  Map.of(numbers, number => (number, findings.Finding.missing))
}

fn force_findings(edit db: State, missing: [Text]) {
  edit_binder(edit db, it => {
    it.findings = as_missing(missing)
    it.inspection_count += 1
  })
}

fn force_inspection(edit db: State, user_id: Str, missing: [Text], revision: Int = 1) {
  had_list = db.binders.get("b")?.open_list is not none
  force_findings(edit db, missing)
  set_revision(edit db, revision)
  edit_binder(edit db, it => { it.inspected_at = Moment.epoch() })
  force_log(edit db, 1, user_id, revision, :inspected(as_missing(missing), had_list))
}

test "its keeper or a commander inspects a binder, at its revision" {
  var idle = sample_with(none)
  inspector = each("jan", "ewa")
  expect broken_rule_from(idle, inspector, db => force_inspection(edit db, inspector, ["1"])) == ""
  expect broken_rule_from(idle, "ola", db => force_inspection(edit db, "ola", [])) != ""
  expect broken_rule_from(
    idle,
    inspector,
    db => force_inspection(edit db, inspector, [], revision: 2),
  ).contains("inspects a binder")

  busy = sample_with(each(OpenList { to: 2 }, started))
  expect broken_rule_from(busy, "ewa", db => force_inspection(edit db, "ewa", ["1"])) == ""
  expect broken_rule_from(busy, "jan", db => force_inspection(edit db, "jan", ["1"]))
    .contains("inspects a binder")

  revision = each(0, 1)
  set_revision(edit idle, revision)
  edit_binder(edit idle, it => { it.is_retired = revision == 1 })
  expect broken_rule_from(
    idle,
    "ewa",
    db => force_inspection(edit db, "ewa", [], revision: revision),
  ).contains("inspects a binder")
}

test "findings only change with a log entry, and as that says" {
  var before = sample_with(none)
  force_findings(edit before, ["1"])
  expect broken_rule_from(before, each("jan", "ewa"), db => force_findings(edit db, []))
    .contains("only change with a log entry")
  expect broken_rule_from(before, "ewa", db => force_correction(edit db, 1, 1, "ewa"))
    .contains("what's recorded")
  expect broken_rule_from(before, "ewa", db => {
    force_correction(edit db, 1, 1, "ewa")
    force_findings(edit db, [])
  }) == ""

  expect broken_rule_from(before, "jan", db => {
    force_inspection(edit db, "jan", ["1"])
    force_findings(edit db, [])
  }).contains("what's recorded")
}

test "only an inspection adds findings, and each is counted" {
  expect broken_rule_from(sample_with(none), "jan", db => {
    force_inspection(edit db, "jan", if each(true, false) { ["1"] } else { [] })
    edit_binder(edit db, it => { it.inspection_count = 0 })
  }).contains("each is counted")
}

test "a start's check finds rows that disagree" {
  var db = sample_state()
  expect db.has_valid_rows()
  match each(0..6) {
    0 => db.revisions.remove(1)
    1 => set_revision(edit db, 4)
    2 => set_list(edit db, OpenList { to: 1 })
    3 => set_list(edit db, OpenList { to: 4 })
    4 => db.issues.put(("1", 4), Issue { content: none })
    else => force_log(edit db, 2, "ewa", 1, :added)
  }

  expect not db.has_valid_rows()
}
