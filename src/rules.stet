// The rules that `State.rules` applies to every change, by subject. rule_checks.stet has their
// longer tests, and state.tests breaks each on purpose.
//
// `tx.keeps_rule` tests a rule as the change is saved, and the `proved require` after it has that
// proved of every mutation too. `tx.guard_rule` only tests it.
//
// A `proved require` on its own never runs. It goes inside `if not tx.skips_proof`, which leaves
// out the tests that break a rule on purpose. Real changes never skip, as package.stet makes sure.
part of state

fn check_people(before: State, after: State, edit tx: saved_state.Tx) {
  same_names = after.names.all_changes(before.names, (_, _, _) => false)
  commander_renames =
    tx.keeps_rule("only a commander changes a name", same_names or is_by_commander(tx))
  proved require commander_renames

  // These two aren't proved, since they rest on the accounts. Those are kept by Stet's library,
  // outside the State, so a proof can't tell what they hold or follow a change to them.
  tx.guard_rule(
    "an invitation's sender is still a commander",
    after.inviters.all().values().all(id => rule_checks.is_in_command(tx.members.get(id))),
  )
  tx.guard_rule(
    "an invitation is its last sender's until it's accepted or withdrawn",
    after.inviters.all_changes(before.inviters, (id, _, sender) => {
      rule_checks.may_set_inviter(id, sender, tx.members, tx.user_id)
    }),
  )
}

fn check_draft(before: State, after: State, edit tx: saved_state.Tx) {
  same_draft = has_same_draft(before, after)
  commander_edits =
    tx.keeps_rule("only a commander edits the draft", same_draft or is_by_commander(tx))
  proved require commander_edits

  version_rises = tx.keeps_rule(
    "each edit gives the draft a new version",
    after.draft_version > before.draft_version
      or (same_draft and after.draft_version == before.draft_version),
  )
  proved require version_rises

  number_keeps_its_page = tx.keeps_rule(
    "a published number only comes back with its page",
    after.draft.all_changes(before.draft, (number, was, now) => {
      (none, some(added)) = (was, now) else return true
      rule_checks.may_take_number(before, number, added)
    }),
  )
  proved require number_keeps_its_page
}

fn check_publishing(before: State, after: State, edit tx: saved_state.Tx) {
  same_revisions = after.revisions.all_changes(before.revisions, (_, _, _) => false)
  commander_publishes =
    tx.keeps_rule("only a commander publishes", same_revisions or is_by_commander(tx))
  proved require commander_publishes

  revisions_stay = tx.keeps_rule(
    "a published revision never changes",
    rule_checks.only_adds_next_revision(before, after),
  )
  proved require revisions_stay

  // The same rule as a reader sees it: each revision has the pages that it had.
  if not tx.skips_proof {
    proved require has_same_pages(before.issues, after.issues, before.latest())
  }

  // This is tested on the saved rows, and proved of the pages that a reader gets.
  tx.guard_rule(
    "a revision is exactly the draft",
    same_revisions or after.is_draft(after.pages_at(after.latest())),
  )
  if not tx.skips_proof {
    proved require if before.is_valid() and after.latest() != before.latest() {
      every number: Text {
        page_at(after.issues, after.latest(), number) == before.drafted_page(number)
      }
    }
  }

  draft_stays_as_reviewed = tx.keeps_rule(
    "nothing is slipped in as it's published",
    same_revisions or has_same_draft(before, after),
  )
  proved require draft_stays_as_reviewed
}

fn check_binder_records(before: State, after: State, edit tx: saved_state.Tx) {
  commander_manages = tx.keeps_rule(
    "only a commander manages the binders",
    after.binders.all_changes(before.binders, (_, was, now) => {
      is_by_commander(tx) or rule_checks.is_keepers_work(was, now, tx.user_id)
    }),
  )
  proved require commander_manages

  revision_is_published = tx.keeps_rule(
    "a binder's revision has been published",
    rule_checks.uses_published_revisions(before, after),
  )
  proved require revision_is_published

  new_revision_is_logged = tx.keeps_rule(
    "each change of a binder's revision is logged",
    after.binders.all_changes(before.binders, (id, was, now) => {
      rule_checks.logs_change_of_revision(was, now, new_entry(before, after, id), tx.user_id)
    }),
  )
  proved require new_revision_is_logged
}

fn check_lists(before: State, after: State, edit tx: saved_state.Tx) {
  keeper_confirms = tx.keeps_rule(
    "only its keeper confirms a binder's open list",
    after.log.all_changes(before.log, (key, _, entry) => {
      if entry?.cause == :swapped {
        rule_checks.confirms_open_list(before.binders.get(key.0), entry, tx.user_id)
      } else {
        is_by_commander(tx) or entry?.cause is some(:inspected(_, _))
      }
    }),
  )
  proved require keeper_confirms

  open_list_is_fixed = tx.keeps_rule(
    "a list doesn't change while it's open",
    after.binders.all_changes(before.binders, (_, was, now) => {
      rule_checks.keeps_open_list(was, now)
    }),
  )
  proved require open_list_is_fixed

  list_leads_forward = tx.keeps_rule(
    "a list leads forward or repairs, to a published revision",
    after.binders.all_changes(before.binders, (_, was, now) => {
      rule_checks.opens_forward(was, now, after)
    }),
  )
  proved require list_leads_forward

  started_list_stays = tx.keeps_rule(
    "a started list stays until it's confirmed or corrected",
    after.binders.all_changes(before.binders, (id, was, now) => {
      rule_checks.keeps_started_list(was, now, new_entry(before, after, id))
    }),
  )
  proved require started_list_stays

  keeper_works_on_list = tx.keeps_rule(
    "only its keeper opens, ticks or puts away a list",
    after.binders.all_changes(before.binders, (id, was, now) => {
      rule_checks.leaves_list_to_keeper(was, now, new_entry(before, after, id), tx.user_id)
    }),
  )
  proved require keeper_works_on_list
}

fn check_findings(before: State, after: State, edit tx: saved_state.Tx) {
  inspection_is_allowed = tx.keeps_rule(
    "its keeper or a commander inspects a binder, at its revision",
    after.log.all_changes(before.log, (key, _, entry) => {
      binder = before.binders.get(key.0)
      rule_checks.is_fair_inspection(binder, entry, tx.user_id, is_by_commander(tx))
    }),
  )
  proved require inspection_is_allowed

  new_findings_are_logged = tx.keeps_rule(
    "findings only change with a log entry",
    after.binders.all_changes(before.binders, (id, was, now) => {
      rule_checks.logs_change_of_findings(was, now, new_entry(before, after, id), tx.user_id)
    }),
  )
  proved require new_findings_are_logged

  inspections_are_counted = tx.keeps_rule(
    "only an inspection adds findings, and each is counted",
    after.binders.all_changes(before.binders, (_, was, now) => {
      rule_checks.counts_findings(was, now)
    }),
  )
  proved require inspections_are_counted
}

fn check_log_entries(before: State, after: State, edit tx: saved_state.Tx) {
  log_only_grows =
    tx.keeps_rule("the log is never rewritten", after.log.all_old_rows(before.log, _ => false))
  proved require log_only_grows

  entries_match_binders = tx.keeps_rule(
    "what's logged is what's recorded",
    after.log.all_changes(before.log, (key, _, entry) => {
      rule_checks.entry_matches_binder(after.binders.get(key.0), entry)
    }),
  )
  proved require entries_match_binders

  authors_are_named = tx.keeps_rule(
    "a log entry or a revision has its author's name",
    rule_checks.has_authors_names(before, after, tx.user_id),
  )
  proved require authors_are_named
}

fn is_by_commander(tx: saved_state.Tx) -> Bool { roles.is_commander(tx.role) }

fn has_same_draft(before: State, after: State) -> Bool {
  after.draft.all_changes(before.draft, (_, _, _) => false)
}

// The entry that the change added to a binder's log, if it did. A binder's entries are numbered
// from 0, so the new one is at the count of those that it had before.
fn new_entry(before: State, after: State, binder_id: Str) -> LogEntry? {
  after.log.get((binder_id, before.log.count_under(binder_id)))
}

fn State.is_draft(self, pages: Pages) -> Bool {
  pages.size == @draft.size()
    and pages.all((number, content) => @draft.get(number) == drafted(content))
}
