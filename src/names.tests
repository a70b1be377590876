// Who may change a name, and what a change leaves alone.
import calls { Edit, Seen }
import test_tabs { css }
import server/scenarios { TestClient }
import ./account
import ./helpers { add_binder, open_list, publish_three_revisions }
import ./main { play }
import ./overview
import ./people { invited }
import ./revisions
import ./swaps
import ./binders

with scenarios, test_tabs

fn logged_names(reader: TestClient, id: Str) -> List<Text> {
  reader.send(Server.overview.log(id)).map(it => "{it.revision} {it.name}")
}

test "a revision and a log entry keep the name that their commander had" {
  play(() => {
    chief = publish_three_revisions()
    id = add_binder(chief, "Bytom", none, 1)
    _ = chief.send(Server.account.rename(Edit.of("Commander", "Ewa Wójcik")))
    chief.send(
      Server.binders.correct(Seen.of(chief.send(Server.overview.one(id)).record), 2, "Audit")
    )
    helpers.rewrite_page(chief, "1", "Fourth wording.")
    helpers.publish(chief)

    expect logged_names(chief, id) == ["2 Ewa Wójcik", "1 Commander"]
    expect chief.send(Server.revisions.list()).map(it => copy it.publisher)
      == ["Ewa Wójcik", "Commander", "Commander", "Commander"]
    expect chief.open_tab("/revisions/3").is_visible("Mar 3, 2027 · Commander")
  })
}
