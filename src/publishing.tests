import tasks
import server/scenarios
import ./account { joined }
import ./helpers { add_pages, commander, insert_page, remove_page, rewrite_page }
import ./main { play }
import ./people { invited }

with scenarios

test "edits that cancel out leave nothing to publish" {
  play(() => {
    chief = commander()
    add_pages(chief, ["Alarm"])
    helpers.publish(chief)
    rewrite_page(chief, "1", "Second wording.")
    rewrite_page(chief, "1", "First wording.  \n")
    remove_page(chief, insert_page(chief, "1", "Mistake"))
    expect helpers.publish(chief) fails e and e.message.contains("Nothing has changed")
  })
}

test "an edit that the commander hasn't reviewed isn't published" {
  play(() => {
    (chief, (deputy, _)) = (commander(), invited("deputy", :commander))
    add_pages(chief, ["Alarm"])
    reviewed = Seen.of(chief.send(Server.publishing.review()).draft_version)
    rewrite_page(deputy, "1", "Half a sente")
    expect chief.send(Server.publishing.publish(reviewed, "First")) fails e
      and e.message.contains("since you reviewed it")
  })
}

test "two commanders who publish at once make one revision, and a keeper makes none" {
  play(() => {
    people = [joined("jan"), commander(), invited("deputy", :commander).0]
    add_pages(people[1], ["Alarm"])
    reviewed = Seen.of(people[1].send(Server.publishing.review()).draft_version)
    replies =
      tasks.map_index(3, i => people[i].post_call(Server.publishing.publish(reviewed, "First")))
    expect replies[0].status() == 403 and replies.count(reply => reply.status() == 200) == 1
    expect people[1].send(Server.publishing.review()).revision == 2
  })
}
