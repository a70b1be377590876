// An invitation ends with its sender's command.
import tasks
import test_tabs { BrowserTab, css }
import server/members
import server/password_reset
import server/scenarios { TestClient, anonymous, checkpoint, kill, start, wait }
import ./account { mailed_code, signed_in }
import ./helpers { add_binder, commander }
import ./main { play, play_program, serve_after }
import ./overview
import ./people { id_of, invited }
import ./reset
import ./roles { Role }
import ./state

with scenarios, test_tabs

// Returns the code in the link.
fn invite(sender: TestClient, name: Str, role: Role = :keeper) -> Text {
  since = checkpoint()
  sender.send(Server.people.invite(name, "{name}@example.com", role))
  mailed_code(name, since)
}

fn can_join(code: Str) -> Bool {
  anonymous().post_call(Server.reset.set_password(code, "a-password")).status() == 200
}

fn listed(chief: TestClient) -> List<Text> {
  chief.send(Server.people.list()).map(it => "{it.name}").sorted()
}

type Removal = disabling | demoting

fn begin(tab: BrowserTab, removal: Removal) {
  tab.click("Change deputy@example.com")
  tab.click(
    if removal is :disabling { "Disable, and take away their binders" } else { "Make a keeper" }
  )
}

// Returns the reply's status.
fn carry_out(chief: TestClient, removal: Removal, id: Str, withdrawing: List<Text>) -> Int {
  call = match removal {
    :disabling => Server.people.set_disabled(id, true, withdrawing: withdrawing)
    :demoting => Server.people.set_role(id, :keeper, withdrawing: withdrawing)
  }

  chief.post_call(call).status()
}

test "a deputy's unaccepted invitations are shown, and then withdrawn for good" {
  play(() => {
    (chief, (deputy, deputy_id)) = (commander(), invited("deputy", :commander))
    (a, b, c) = (invite(deputy, "a", :commander), invite(deputy, "b"), invite(deputy, "c"))
    _ = invite(deputy, "d")
    binder_id = add_binder(chief, "Bytom", id_of(chief, "b"), 0)
    expect can_join(c)
    d = invite(chief, "d")
    kill()
    start([])

    (tab, removal) = (chief.open_tab("/people"), each(Removal.disabling, :demoting))
    before = chief.send(Server.people.list())
    begin(tab, removal)
    expect tab.has_text(
      css("dialog"),
      "2 invitations that they sent: a (a@example.com), b (b@example.com).",
    )
    tab.click("Cancel")
    expect chief.send(Server.people.list()) == before

    begin(tab, removal)
    tab.click("Withdraw and go on")
    expect deputy.send(Server.people.list()) fails _
    chief.send(Server.people.set_disabled(deputy_id, false))
    chief.send(Server.people.set_role(deputy_id, :commander))
    expect listed(chief) == ["Commander", "c", "d", "deputy"]
    expect chief.send(Server.overview.one(binder_id)).keeper is none
    expect not can_join(a) and not can_join(b) and can_join(d)
    expect signed_in("c").send(Server.account.me()).name == "c"
  })
}

test "an invitation that the deputy sent again is theirs, and so is one that's been disabled" {
  play(() => {
    (chief, (deputy, _)) = (commander(), invited("deputy", :commander))
    _ = invite(chief, "a", :commander)
    code = invite(deputy, "a", :commander)
    if each(true, false) {
      chief.send(Server.people.set_disabled(id_of(chief, "a"), true))
    }

    tab = chief.open_tab("/people?lang=pl")
    for label in ["Zmień konto deputy@example.com", "Mianuj opiekunem"] { tab.click(label) }
    expect tab.has_text(css("dialog"), "zaproszenia wysłanego przez tę osobę: a (a@example.com).")
    tab.click("Wycofaj i kontynuuj")
    expect listed(chief) == ["Commander", "deputy"] and not can_join(code)
  })
}

test "nothing is done if an invitation is sent or accepted while the question is open" {
  play(() => {
    (chief, (deputy, _)) = (commander(), invited("deputy", :commander))
    code = invite(deputy, "a", :commander)
    tab = chief.open_tab("/people")
    begin(tab, each(Removal.disabling, :demoting))
    if each(true, false) { expect can_join(code) } else { _ = invite(deputy, "b") }
    wait(each(0s, 15s))
    before = chief.send(Server.people.list())
    tab.click("Withdraw and go on")
    expect tab.screen().contains("Their invitations have changed")
    expect chief.send(Server.people.list()) == before
  })
}

test "a removal that races with an invitation or an acceptance leaves no way in" {
  set_time_limit(2m)
  play(() => {
    (chief, (deputy, deputy_id)) = (commander(), invited("deputy", :commander))
    code = invite(deputy, "a", :commander)
    (a_id, removal) = (id_of(chief, "a"), each(Removal.disabling, :demoting))
    rival = each(
      Server.people.invite("b", "b@example.com", :commander),
      Server.reset.set_password(code, "a-password"),
    )
    remover = each(0, 1)
    statuses = simulate(only: [], () => tasks.map_index(2, i => {
      if i == remover {
        carry_out(chief, removal, deputy_id, [a_id])
      } else {
        deputy.post_call(rival).status()
      }
    }))

    expect statuses.count(status => status == 200) == 1 and statuses.all(status => status < 500)
    expect (listed(chief) == ["Commander", "deputy"]) == (statuses[remover] == 200)
  })
}

fn with_older_invitation() -> u8 {
  serve_after((db, tx) => {
    member =
      password_reset.invite(edit tx, "a@example.com", members.allowed_by_app(), state.database)
    db.names.put(member.id, "a")
  })
}

test "an invitation that an older release sent stays" {
  play_program(with_older_invitation, () => {
    (deputy, _) = invited("deputy", :commander)
    expect carry_out(deputy, each(Removal.disabling, :demoting), id_of(deputy, "admin"), []) == 200
    expect listed(deputy) == ["Commander", "a", "deputy"]
  })
}

test "a call that doesn't say which invitations were shown still withdraws them" {
  play(() => {
    (chief, (deputy, deputy_id)) = (commander(), invited("deputy", :commander))
    code = invite(deputy, "a", :commander)
    chief.send(
      each(Server.people.set_disabled(deputy_id, true), Server.people.set_role(deputy_id, :keeper))
    )
    expect listed(chief) == ["Commander", "deputy"] and not can_join(code)
  })
}
