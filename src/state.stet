// What the server saves, and the rules that it follows. Rows are held in memory, and each change is
// synced to a log on disk before the reply is sent.
part history
part recorded_pages
part rules
part validity

import server/members
import server/private_rows { Private }
import server/saved_state
import server/store
import ../share/findings { Findings }
import ../share/sheet { Content }
import ../share/swap_step { Step }
import ./roles { Role }
import ./rule_checks
import ./swap_list { Pages }

// A form shows the message that follows each `where`.
pub type UserName = Text
  where not it.is_blank() and it.char_count() <= 100, "Enter a name of up to 100 characters."

pub type Label = Text
  where not it.is_blank() and it.char_count() <= 60, "Enter a name of up to 60 characters."

pub type Note = Text
  where not it.is_blank() and it.char_count() <= 300, "Enter a note of up to 300 characters."

pub data Drafted { content: Content }

// `publisher_name` is the one that they had then, and is none in a row from an older release.
pub data Revision {
  note: Note,
  publisher_id: Text,
  published_at: Moment,
  publisher_name: Text? = none,
}

// What one revision made of one page. `content` is none if it removed the page.
pub data Issue { content: Content? }

pub data IssueIndexes { revision: store.Index<Int> }

pub IssueIndexes is store.Indexes<(Text, Int), Issue> {
  fn add_keys(edit self, key: (Text, Int), _issue: Issue) { @revision.add(key.1) }
}

// The list that a keeper is following. `ticked` has the numbers of the pages that they've done.
pub data OpenList { to: Int, ticked: List<Text> = [], had_tick: Bool = false }

// Whether it has ever had a tick. A list from an older release has only its ticks to show that.
pub fn OpenList.is_started(self) -> Bool {
  claim result == (@had_tick or @ticked.size > 0)

  @had_tick or not @ticked.is_empty()
}

// `revision` is the one that its pages are recorded to be, or 0 if it has no pages yet.
pub data Binder {
  station: Label,
  name: Label,
  keeper_id: Text?,
  revision: Int,
  open_list: OpenList? = none,
  is_retired: Bool = false,

  // How its paper differs from that revision.
  findings: Findings = Map(),

  inspection_count: Int = 0,
  inspected_at: Moment? = none,

  // This tells an inspection whether the open list is the one that it began with.
  lists_opened: Int = 0,
}

// A list to its own revision only repairs it.
pub fn Binder.may_have_list_to(self, to: Int) -> Bool {
  @revision < to or (@revision == to and not @findings.is_empty())
}

pub fn Binder.can_be_inspected(self) -> Bool { not @is_retired and @revision != 0 }

// Findings are only replaced by an inspection, or cleared. So this tells apart two lists that join
// the same revisions, but start from different paper.
pub data FindingsVersion { inspection_count: Int = 0, has_findings: Bool = false }

pub fn Binder.findings_version(self) -> FindingsVersion {
  claim result.inspection_count == @inspection_count and result.has_findings == (@findings.size > 0)

  FindingsVersion { inspection_count: @inspection_count, has_findings: not @findings.is_empty() }
}

// Claims use this and not access.stet's test, so that a mistake there can't be in them too.
pub spec fn is_kept_by(binder: Binder?, user_id: Str) -> Bool {
  binder?.keeper_id == user_id and binder?.is_retired == false
}

// An inspection that closed a list counts as a correction.
pub type Cause =
  | added
  | swapped
  | corrected(reason: Note)
  | inspected(findings: Findings, closed_list: Bool)

// One change to what a binder is recorded to hold, or an inspection of it. `user_name` is the one
// that they had then, and is none in a row from an older release.
pub data LogEntry {
  revision: Int,
  cause: Cause,
  user_id: Text,
  at: Moment,
  user_name: Text? = none,
}

pub type State {
  // By user id. Show these to others, and not email addresses.
  pub names: store.Table<Text, UserName> = store.Table(),

  // For each invitation that hasn't been accepted, by its user's id, who last sent it. One that
  // was sent by an older release has no row.
  pub inviters: store.Table<Text, Text> = store.Table(),

  pub binders: store.Table<Text, Binder> = store.Table(),       // by id
  pub log: store.Table<(Text, Int), LogEntry> = store.Table(),  // by binder, and then from 0

  // Every page of the next revision, by number. A rescuer mustn't act on a procedure that's only
  // half written, so these are private to the commanders.
  pub draft: store.Table<Text, Private<Drafted>> = store.Table(),

  // By number. One that was never published can go to another page, and this tells the two apart.
  // A page that was added before these were kept has none.
  pub page_ids: store.Table<Text, Text> = store.Table(),

  // This goes up whenever the draft changes, so it tells whether a review is out of date.
  pub draft_version: Int = 0,

  pub revisions: store.Table<Int, Revision> = store.Table(),  // by number, from 1

  // By page number and revision. A revision has a row only for each page that it changed.
  pub issues: store.Table<(Text, Int), Issue, store.InMemory, IssueIndexes> = store.Table(),
}

pub State is store.Tables

pub const database = saved_state.Database<State>.new()

// Users sign in with an email address that they've shown is theirs. Their session is in a cookie.
pub const store_options: saved_state.Options = saved_state.Options {
  members: members.Options {
    token_transport: :cookie,
    names: :confirmed_emails,
    // So that a commander who leaves can be removed by another.
    top_role: Role.commander.rank(),
  },
}

pub State is saved_state.Stored {
  keeps_members = true
  keeps_jobs = true
  staff_role = Role.commander.rank()  // The lowest rank for an export that takes `Staff`.

  // This runs after every change, whichever mutation, job or sign-up made it. If a rule is broken,
  // nothing is saved. The rules themselves are in rules.stet.
  fn rules(before: State, after: State, edit tx: saved_state.Tx) {
    // A new table won't compile until it's listed here, which is the time to give it rules.
    State {
      names: _,
      inviters: _,
      binders: _,
      log: _,
      draft: _,
      page_ids: _,
      draft_version: _,
      revisions: _,
      issues: _,
    } = after

    check_people(before, after, edit tx)
    check_draft(before, after, edit tx)
    check_publishing(before, after, edit tx)
    check_binder_records(before, after, edit tx)
    check_lists(before, after, edit tx)
    check_findings(before, after, edit tx)
    check_log_entries(before, after, edit tx)
    if not tx.skips_proof {
      proved require if before.is_valid() { after.is_valid() }
    }
  }

  // A start on rows that another release has saved runs this with an empty `before`.
  fn invariants(before: State, after: State, edit checks: saved_state.Checks) {
    was_empty = before.revisions.size() == 0 and before.binders.size() == 0
    checks.guard_rule(
      "the revisions, pages, binders and log agree",
      not was_empty or after.has_valid_rows(),
    )
    proved require if before.is_valid() and checks.have_passed() { after.is_valid() }
  }
}

// The newest revision's number, or 0 if none has been published.
pub fn State.latest(self) -> Int { @revisions.size() }

// The name that someone has now.
pub fn State.name_of(self, user_id: Str) -> Text { @names.get(user_id) else "" }

pub fn State.is_known_revision(self, revision: Int) -> Bool {
  revision == 0 or @revisions.has(revision)
}

// Whether `now` has `binder` under `id`, and every other binder as `was` has it.
pub spec fn only_saves(was: State, now: State, id: Text, binder: Binder) -> Bool {
  now.binders.row(id) == binder and now.binders.differs_only_at(was.binders, id)
}

// What the draft has at a page number. Only claims can use this.
pub spec fn State.drafted_page(self, number: Text) -> Content? {
  stored = try @draft.row(number)
  stored.read(private_rows.read_as(stored.owner))?.content
}

fn drafted(content: Content) -> Private<Drafted> { Private("commanders", Drafted { content }) }

// With none, this removes the page.
pub fn State.set_draft_page(edit self, number: Str, content: Content?) {
  match content {
    some(written) => @draft.put(number, drafted(written))
    none => @draft.remove(number)
  }

  @draft_version += 1
}

pub fn State.add_to_log(
  edit self,
  tx: saved_state.Tx,
  binder_id: Str,
  revision: Int,
  cause: Cause,
) {
  (user_id, user_name) = (tx.user_id, @name_of(tx.user_id))
  append(edit @log, binder_id, LogEntry { revision, cause, user_id, at: tx.now, user_name })
}

fn append(edit log: BinderLog, binder_id: Str, entry: LogEntry) {
  claim if has_free_ends(old log) { has_free_ends(log) }

  log.insert((binder_id, log.count_under(binder_id)), entry)
  prove every id: Text { log.count_in(:under(id)) >= (old log).count_in(:under(id)) }
}
