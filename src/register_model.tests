// Plays generated work on two binders against the real server, and against a plain register that's
// written from NOTES.md. After each action, it compares what each person is shown.
import calls { Edit }
import server/scenarios { TestClient, kill, start }
import ./binders { Details }
import ./helpers {
  add_binder, confirm_list, correct, inspect, publish_wording, put_away, tick, unusable,
}
import ./main { play }
import ./overview
import ./people { invited }
import ./sample_handbook { publish_three_revisions }
import ./swaps { ListId }

type Person = jan | ola | chief
type Station = bytom | zabrze
type Revision = Int where 0 <= it <= 4

type Action =
  | open(to: Int)
  | tick(Bool)
  | confirm
  | put_away
  | correct(to: Revision)
  | inspect(inspector: Person, finds_fault: Bool)
  | hand_over(Person)
  | set_retired(Bool)
  | publish
  | restart

type Target = latest | next | same

// Each turn begins by opening a list, or most actions would find none. The keeper who opened it
// takes the keeper's actions, even once it's closed or the binder is someone else's.
data Turn { station: Station, target: Target, reopens: Bool, actions: [Action; 4] }

// `log` has the newest first, each as its revision and who recorded it.
data Entry {
  id: Text,
  keeper: Person,
  log: List<(Int, Person)>,
  open_to: Int? = none,
  is_ticked: Bool = false,
  was_ever_ticked: Bool = false,
  is_retired: Bool = false,
  has_finding: Bool = false,

  // Whether it has been inspected, or had a finding cleared, since the turn began.
  is_list_outdated: Bool = false,
}

fn Entry.revision(self) -> Int { @log[0].0 }

fn Entry.is_kept_by(self, person: Person) -> Bool { @keeper == person and not @is_retired }

fn Entry.may_be_inspected_by(self, person: Person) -> Bool {
  not @is_retired
    and @revision() > 0
    and (person == :chief or (@keeper == person and @open_to is none))
}

fn Entry.record(edit self, revision: Int, person: Person) {
  @log.insert(0, (revision, person))
  @open_to = none
  @is_ticked = false
  @was_ever_ticked = false
  if @has_finding { @is_list_outdated = true }
  @has_finding = false
}

// Returns whether the action is allowed. `held` is the list that `keeper` has in their hand.
fn Entry.act(edit self, action: Action, keeper: Person, held: ListId, latest: Int) -> Bool {
  is_open = @is_kept_by(keeper)
    and @revision() == held.from
    and @open_to == held.to
    and not @is_list_outdated
  earliest = if @has_finding { @revision() } else { @revision() + 1 }
  match action {
    :open(to) if @is_kept_by(keeper) and @open_to is none and earliest <= to <= latest =>
      @open_to = to
    :tick(is_ticked) if is_open => {
      @is_ticked = is_ticked
      if is_ticked { @was_ever_ticked = true }
    }
    :confirm if is_open => @record(held.to, keeper)
    :put_away if is_open and not @was_ever_ticked => @open_to = none
    :correct(to) if to <= latest and (to != @revision() or @open_to is not none or @has_finding) =>
      @record(to, :chief)
    :inspect(inspector, finds_fault) if @may_be_inspected_by(inspector) => {
      @record(@revision(), inspector)
      (@has_finding, @is_list_outdated) = (finds_fault, true)
    }
    :hand_over(person) => @keeper = person
    :set_retired(is_retired) => @is_retired = is_retired
    :publish | :restart => {}
    else => return false
  }

  true
}

data Account { client: TestClient, id: Text, name: Text }

test "the server agrees with a plain register of binders" (turns: [Turn; 4]) with scenarios {
  set_time_limit(5m)
  play(() => {
    (chief, (jan, jan_id), (ola, ola_id)) =
      (publish_three_revisions(), invited("jan"), invited("ola"))
    var latest = 3
    var register = [
      Entry { id: add_binder(chief, "Bytom", jan_id, 0), keeper: :jan, log: [(0, :chief)] },
      Entry { id: add_binder(chief, "Zabrze", jan_id, 1), keeper: :jan, log: [(1, :chief)] },
    ]
    accounts = [
      Account { client: jan, id: jan_id, name: "jan" },
      Account { client: ola, id: ola_id, name: "ola" },
      Account { client: chief, id: people.id_of(chief, "admin"), name: "Commander" },
    ]

    for turn in turns {
      at = Int(turn.station)
      keeper = register[at].keeper
      from = register[at].revision()
      to = register[at].open_to else match turn.target {
        :latest => latest
        :next => from + 1
        :same => from
      }

      findings_version = chief.send(Server.overview.one(register[at].id)).record.findings_version
      held = ListId { binder_id: register[at].id, from, to, findings_version }
      register[at].is_list_outdated = false
      var actions: List<Action> = [:open(held.to)]
      for action in turn.actions {
        actions.push(action)

        // The same two revisions are joined again, which mustn't revive the list in hand.
        if action is :inspect(_, _) | :correct(_) and turn.reopens {
          actions.extend([:open(held.to), :tick(true)])
        }
      }

      for action in actions {
        is_allowed = register[at].act(action, keeper, held, latest)
        if action is :publish { latest += 1 }
        if is_allowed {
          send(accounts, action, keeper, held, latest)
        } else {
          expect send(accounts, action, keeper, held, latest) fails e
            and e.kind == refusal(register[at], action, keeper, latest)
        }

        for person in Person.all { expect_shown(accounts, person, register, latest) }
      }
    }
  })
}

fn refusal(entry: Entry, action: Action, keeper: Person, latest: Int) -> calls.CallErrorKind {
  if action is :correct(_) { return :invalid }
  if action is :inspect(inspector, _) {
    if inspector != :chief and not entry.is_kept_by(inspector) { return :not_found }
    return if entry.is_retired or entry.revision() == 0 { :invalid } else { :forbidden }
  }

  if not entry.is_kept_by(keeper) {
    return if keeper == :chief { :forbidden } else { :not_found }
  }

  if action is :open(to) and entry.open_to is none and not 1 <= to <= latest { return :not_found }
  :invalid
}

fn send(accounts: [Account], action: Action, person: Person, held: ListId, latest: Int) {
  (keeper, chief, id) =
    (accounts[Int(person)].client, accounts[Int(Person.chief)].client, held.binder_id)
  match action {
    :open(to) => keeper.send(Server.swaps.open(id, to))

    // Page 2 is different in every revision, and is the one that's found, so it's on every list.
    :tick(is_ticked) => tick(keeper, "2", held, is_ticked: is_ticked)
    :confirm => confirm_list(keeper, held)
    :put_away => put_away(keeper, held)
    :correct(to) => correct(chief, id, to)
    :inspect(inspector, finds_fault) =>
      inspect(accounts[Int(inspector)].client, id, if finds_fault { [unusable("2")] } else { [] })
    :hand_over(next) => {
      was = chief.send(Server.overview.one(id)).details
      now = Details { ..was, keeper_id: accounts[Int(next)].id }
      _ = chief.send(Server.binders.update(id, Edit.of(was, now)))
    }
    :set_retired(is_retired) => chief.send(Server.binders.set_retired(id, is_retired))
    :publish => publish_wording(chief, "2", "Wording {latest}.")
    :restart => {
      kill()
      start([])
    }
  }
}

fn expect_shown(accounts: [Account], person: Person, register: [Entry], latest: Int) {
  client = accounts[Int(person)].client
  visible =
    register.filter(it => person == :chief or it.is_kept_by(person)).sorted_by(it => it.revision())
  standings = client.send(Server.overview.list())
  expect standings.map(it => copy it.id) == visible.map(it => copy it.id)
  for at, entry in visible {
    shown = standings[at]
    expect shown.behind == latest - entry.revision() and shown.is_retired == entry.is_retired
    expect shown.keeper == accounts[Int(entry.keeper)].name
      and shown.is_mine == entry.is_kept_by(person)
    expect shown.findings.has("2") == entry.has_finding
    expect shown.is_up_to_date == (entry.revision() == latest and not entry.has_finding)
    expect shown.progress?.to == entry.open_to
    expect (shown.progress?.done else 0) == if entry.is_ticked { 1 } else { 0 }
    expect client.send(Server.overview.log(entry.id)).map(it => "{it.revision} {it.name}")
      == entry.log.map(((revision, recorder)) => "{revision} {accounts[Int(recorder)].name}")
  }
}
