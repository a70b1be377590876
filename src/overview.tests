import test_tabs { css }
import server/scenarios
import ./helpers { add_binder, commander, publish_three_revisions }
import ./main { play }
import ./people { invited }

with scenarios, test_tabs

test "the commander sees how far behind every binder is, the furthest first" {
  play(() => {
    (chief, (_, jan_id)) = (publish_three_revisions(), invited("jan"))
    _ = add_binder(chief, "Bytom", jan_id, 3)
    _ = add_binder(chief, "Jaworzno", jan_id, 1)
    _ = add_binder(chief, "Lubin", none, 0)
    _ = add_binder(chief, "Zabrze", jan_id, 2)
    chief.send(Server.binders.set_retired(add_binder(chief, "Wałbrzych", none, 0), true))

    tab = chief.open_tab("/")
    expect tab.texts(css("tbody tr")) == [
      "Lubin Duty room No keeper No pages 3 revisions behind since Mar 1, 2027 0 out, 4 in",
      "Jaworzno Duty room jan Revision 1 2 revisions behind since Mar 2, 2027 2 out, 2 in",
      "Zabrze Duty room jan Revision 2 1 revision behind since Mar 3, 2027 4 out, 2 in",
      "Bytom Duty room jan Revision 3 Up to date –",
    ]
    expect tab.texts(css(".stats dd")) == ["3", "1 of 4", "3", "8"]
    expect tab.is_visible("Retired binders: 1")
  })
}

test "a binder that the commander adds appears on its keeper's screen" {
  play(() => {
    (chief, (jan, _)) = (publish_three_revisions(), invited("jan"))
    _ = add_binder(chief, "Zabrze", none, 2)
    (office, station) = (chief.open_tab("/"), jan.open_tab("/"))
    expect station.has_text(css("main"), "You don't keep a binder yet.")
    office.click("Add a binder")
    office.type("Station's name", "Bytom")
    office.type("Binder's name", "Vehicle 2")
    office.type("Kept by", "jan (jan@example.com)")
    office.type("What it holds now", "Revision 1")
    office.click("Add")

    expect scenarios.becomes_true(15s, () => station.count(css(".cover")) == 1)
    expect station.texts(css(".cover")) == [
      "Bytom Vehicle 2 Revision 1 2 revisions behind since Mar 2, 2027 Pages to swap: 2 out, 2 in",
    ]
    expect station.count(css(".held")) == 1 and station.count(css(".missed")) == 2
  })
}

test "a new server tells the commander where to begin" {
  play(() => {
    tab = commander().open_tab("/")
    tab.click("Write the first pages")
    expect tab.is_visible("No unpublished changes")
  })
}
