import tasks
import server/scenarios
import ./account { joined }
import ./draft
import ./handbook
import ./helpers {
  add_pages, commander, insert_page, publish, remove_page, reviewed_version, rewrite_page, saying,
}
import ./main { play }
import ./people { invited }

with scenarios

test "edits that cancel out leave nothing to publish" {
  play(() => {
    chief = commander()
    add_pages(chief, ["Alarm"])
    publish(chief)
    rewrite_page(chief, "1", "Second wording.")
    rewrite_page(chief, "1", "First wording.  \n")
    remove_page(chief, insert_page(chief, "1", "Mistake"))
    expect publish(chief) fails e and e.message.contains("Nothing has changed")
  })
}

test "an edit that the commander hasn't reviewed isn't published" {
  play(() => {
    (chief, (deputy, _)) = (commander(), invited("deputy", :commander))
    add_pages(chief, ["Alarm"])
    reviewed = reviewed_version(chief)
    rewrite_page(deputy, "1", "Half a sente")
    expect chief.send(Server.publishing.publish(reviewed, "First")) fails e
      and e.message.contains("since you reviewed it")
  })
}

test "two commanders who publish at once make one revision, and a keeper makes none" {
  play(() => {
    people = [joined("jan"), commander(), invited("deputy", :commander).0]
    add_pages(people[1], ["Alarm"])
    reviewed = reviewed_version(people[1])
    replies =
      tasks.map_index(3, i => people[i].post_call(Server.publishing.publish(reviewed, "First")))
    expect replies[0].status() == 403 and replies.count(reply => reply.status() == 200) == 1
    expect people[1].send(Server.publishing.review()).revision == 2
  })
}

test "an edit that races with a publication is never in it" {
  play(() => {
    chief = commander()
    add_pages(chief, ["Alarm"])
    reviewed = reviewed_version(chief)
    late_edit = calls.Edit.of(saying("Alarm"), saying("Alarm", "Half a sente"))
    editor = each(0, 1)
    statuses = simulate(only: [], () => tasks.map_index(2, i => {
      if i == editor {
        return chief.post_call(Server.draft.update("1", late_edit)).status()
      }

      chief.post_call(Server.publishing.publish(reviewed, "First")).status()
    }))

    page = chief.send(Server.draft.page("1"))
    expect page.content?.body == "Half a sente"
    expect page.published == if statuses[1 - editor] == 200 { some(saying("Alarm")) } else { none }
  })
}

test "a revision is published whole and once, even if the server crashes or its disk fails" {
  set_time_limit(2m)
  play(() => {
    chief = commander()
    add_pages(chief, ["Alarm", "Fire"])
    reviewed = reviewed_version(chief)
    same_call = chief.with_header("idempotency-key", "publication")
    _ = simulate(() => same_call.post_call(Server.publishing.publish(reviewed, "First")))
    expect same_call.send(Server.publishing.publish(reviewed, "First")) == 1
    contents = chief.send(Server.handbook.contents(none, ""))
    expect contents.latest == 1 and contents.found.map(it => copy it.title) == ["Alarm", "Fire"]
  })
}
