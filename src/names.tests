// Who may change a name, and what a change leaves alone.
import calls { Edit }
import test_tabs { css }
import server/scenarios { TestClient }
import ./account { UserName }
import ./helpers { add_binder, commander, confirm_list, correct, open_list, publish_wording }
import ./main { play }
import ./overview
import ./people { invited }
import ./revisions
import ./sample_handbook { publish_three_revisions }

with scenarios, test_tabs

fn logged_names(reader: TestClient, id: Str) -> List<Text> {
  reader.send(Server.overview.log(id)).map(it => "{it.revision} {it.name}")
}

test "only a commander renames a keeper, whose earlier confirmation keeps the earlier name" {
  play(() => {
    (chief, (jan, jan_id)) = (publish_three_revisions(), invited("jan"))
    _ = chief.send(Server.people.rename(jan_id, Edit.of("jan", "Jan Nowak")))
    id = add_binder(chief, "Bytom", jan_id, 1)
    confirm_list(jan, open_list(jan, id, 2).id)
    promotion = Edit<UserName>.of("Jan Nowak", "Commander")
    expect jan.send(Server.account.rename(promotion)) fails e and e.kind is :forbidden
    expect jan.send(Server.people.rename(jan_id, promotion)) fails e and e.kind is :forbidden

    office = chief.open_tab("/people")
    for label in ["Change jan@example.com", "Change the name"] { office.click(label) }
    expect office.value("New name") == "Jan Nowak"
    office.type("New name", "Jan Kowalski")
    office.click("Save")
    confirm_list(jan, open_list(jan, id, 3).id)
    office.visit("/binders/{id}?tab=log")
    expect office.texts(css(".timeline p"))
      == ["Swap confirmed by Jan Kowalski", "Swap confirmed by Jan Nowak", "Added by Commander"]
    expect chief.send(Server.overview.list())[0].keeper == "Jan Kowalski"
  })
}

test "a keeper sees their name, and is told to ask a commander" {
  play(() => {
    tab = invited("jan").0.open_tab("/account")
    expect tab.texts(css("dd")) == ["jan"] and not tab.is_visible("Change name")
    expect tab.has_text(css("main"), "To change it, ask a commander.")
    tab.click("Polski")
    expect tab.has_text(css("main"), "Aby je zmienić, poproś dowódcę.")
  })
}

test "under People, a commander can change their own name and nothing else of theirs" {
  play(() => {
    tab = commander().open_tab("/people")
    tab.click("Change admin@example.com")
    expect tab.texts(test_tabs.role(:menuitem)) == ["Change the name"]
    tab.click("Change the name")
    tab.type("New name", "Ewa Wójcik")
    tab.click("Save")
    expect tab.has_text(css(".account"), "Ewa Wójcik")
  })
}

test "a change of name from a screen that's out of date is refused" {
  play(() => {
    (chief, (_, jan_id)) = (commander(), invited("jan"))
    late = Edit<UserName>.of("Jan Nowak", "Jan Kowalski")
    expect chief.send(Server.people.rename(jan_id, late)) fails e and e.code == "changed_elsewhere"
    expect chief.send(Server.people.rename("nobody", late)) fails e and e.kind is :not_found
  })
}

test "a revision and a log entry keep the name that their commander had" {
  play(() => {
    chief = publish_three_revisions()
    id = add_binder(chief, "Bytom", none, 1)
    _ = chief.send(Server.account.rename(Edit.of("Commander", "Ewa Wójcik")))
    correct(chief, id, 2)
    publish_wording(chief, "1", "Call the dispatcher.")

    expect logged_names(chief, id) == ["2 Ewa Wójcik", "1 Commander"]
    expect chief.send(Server.revisions.list()).map(it => copy it.publisher)
      == ["Ewa Wójcik", "Commander", "Commander", "Commander"]
    expect chief.open_tab("/revisions/3").is_visible("Mar 3, 2027 · Commander")
  })
}
