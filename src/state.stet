// What the server saves, and the rules that it follows. Rows are held in memory, and each change is
// synced to a log on disk before the reply is sent.
import server/members
import server/private_rows { Private }
import server/saved_state
import server/store
import ../share/sheet { Content }
import ./roles { Role }

// A form shows the message that follows each `where`.
pub type UserName = Text
  where not it.is_blank() and it.char_count() <= 100, "Enter a name of up to 100 characters."

pub type Label = Text
  where not it.is_blank() and it.char_count() <= 60, "Enter a name of up to 60 characters."

pub data Drafted { content: Content }

// `revision` is the one that its pages are recorded to be, or 0 if it has no pages yet.
pub data Binder { station: Label, name: Label, keeper_id: Text?, revision: Int }

pub type State {
  // By user id. Show these to others, and not email addresses.
  pub names: store.Table<Text, UserName> = store.Table(),
  pub binders: store.Table<Text, Binder> = store.Table(),  // by id

  // Every page of the next revision, by number. A rescuer mustn't act on a procedure that's only
  // half written, so these are private to the commanders.
  pub draft: store.Table<Text, Private<Drafted>> = store.Table(),

  // This goes up whenever the draft changes, so it tells whether a review is out of date.
  pub draft_version: Int = 0,
}

pub State is store.Tables

pub const database = saved_state.Database<State>.new()

// Users sign in with an email address that they've shown is theirs. Their session is in a cookie.
pub const store_options: saved_state.Options = saved_state.Options {
  members: members.Options {
    token_transport: :cookie,
    names: :confirmed_emails,
    // So that a commander who leaves can be removed by another.
    top_role: Role.commander.rank(),
  },
}

pub State is saved_state.Stored {
  keeps_members = true
  keeps_jobs = true
  staff_role = Role.commander.rank()  // The lowest rank for an export that takes `Staff`.

  // This runs after every change, whichever mutation, job or sign-up made it. If a rule is broken,
  // nothing is saved. One with a `proved require` is also proved for every mutation.
  fn rules(before: State, after: State, edit tx: saved_state.Tx) {
    State { names, binders, draft, draft_version } = after
    is_commander = roles.is_commander(tx.role)

    only_own_name = names.all_changes(before.names, (member_id, _, _) => member_id == tx.user_id)
    tx.guard_rule("only a commander can set someone else's name", only_own_name or is_commander)

    same_draft = draft.all_changes(before.draft, (_, _, _) => false)
    kept_draft = tx.keeps_rule("only a commander edits the draft", is_commander or same_draft)
    proved require kept_draft

    is_counted = same_draft or draft_version > before.draft_version
    kept_version = tx.keeps_rule("each edit gives the draft a new version", is_counted)
    proved require kept_version

    same_binders = binders.all_changes(before.binders, (_, _, _) => false)
    tx.guard_rule("only a commander manages the binders", is_commander or same_binders)
  }
}

// With none, this removes the page.
pub fn State.set_draft_page(edit self, number: Str, content: Content?) {
  match content {
    some(written) => @draft.put(number, Private("commanders", Drafted { content: written }))
    none => @draft.remove(number)
  }

  @draft_version += 1
}
