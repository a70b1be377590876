import calls { Seen }
import server/access_test { Customer }
import server/scenarios { TestClient, anonymous }
import server/two_worlds
import ../share/findings { Began }
import ./account { joined, signed_in }
import ./draft
import ./helpers {
  add_binder, add_pages, confirm_list, inspect, missing, new_page, open_list, publish, put_away,
  tick, unusable,
}
import ./inspections { Inspection }
import ./main { play }
import ./people { invited }
import ./swaps

// This fails if a keeper can see or change what's another's, or use what's only for a commander. It
// finds each export by itself, and what's meant to be shared is listed here.
test "each route keeps users apart" with scenarios {
  set_time_limit(5m)
  access_test.run(play_with_handbook, set_up_users, [
    :shared("/_calls/reset/*"),
    :shared("/_calls/handbook/*"),
    :shared("/_calls/revisions/*"),
  ])
}

// The test above lets a `:shared` route send anything. This one plays a scene twice, changing only
// a secret, and fails if any route then sends an outsider something different.
test "only a commander can tell what a keeper's email address is" with scenarios {
  set_time_limit(5m)
  two_worlds.run(play, worlds => {
    (admin, (bo, _)) = (signed_in("admin"), invited("bo"))
    _ = worlds.secretly_either(
      owner: admin,
      outsiders: [bo, anonymous()],
      () => admin.post_call(Server.people.invite("Ann", "ann@example.com", :keeper)),
      () => admin.post_call(Server.people.invite("Ann", "amy@example.com", :keeper)),
    )
    try_other_calls(bo)
  })
}

test "a keeper can't tell that anything has been drafted" with scenarios {
  set_time_limit(5m)
  two_worlds.run(play, worlds => {
    (admin, (bo, _)) = (signed_in("admin"), invited("bo"))
    _ = worlds.secretly(owner: admin, outsiders: [bo, anonymous()], () => {
      admin.post_call(Server.draft.add(none, new_page("Half written")))
    })

    try_other_calls(bo)
  })
}

test "a keeper can't tell what's done with another keeper's binder" with scenarios {
  set_time_limit(5m)
  two_worlds.run(play_with_handbook, worlds => {
    (admin, (ann, ann_id), (bo, bo_id)) = (signed_in("admin"), invited("ann"), invited("bo"))
    seen = Seen.of(open_list(ann, add_binder(admin, "Bytom", ann_id, 0), 2).id)
    work_on_binder(bo, add_binder(admin, "Zabrze", bo_id, 0))
    _ = worlds.secretly(
      owner: ann,
      outsiders: [bo, anonymous()],
      () => ann.post_call(Server.swaps.confirm(seen)),
    )
    _ = bo.post_call(Server.swaps.open(seen.value.binder_id, 2))
    _ = bo.post_call(Server.swaps.set_ticked("1", seen.value, true))
    _ = bo.post_call(Server.swaps.close(seen))
    _ = bo.post_call(Server.swaps.confirm(seen))
    try_other_calls(bo)
  })
}

test "a keeper can't tell what an inspection of another's binder found, or inspect the draft"
    with scenarios {
  set_time_limit(5m)
  two_worlds.run(play_with_handbook, worlds => {
    (admin, (_, ann_id), (bo, bo_id)) = (signed_in("admin"), invited("ann"), invited("bo"))
    (anns, bos) = (add_binder(admin, "Bytom", ann_id, 2), add_binder(admin, "Zabrze", bo_id, 0))
    work_on_binder(bo, bos)
    spare = add_binder(admin, "Lubin", bo_id, 2)
    _ = worlds.secretly(owner: admin, outsiders: [bo, anonymous()], () => {
      _ = admin.send(Server.draft.add("2", new_page("Half written")))
      admin.post_call(Server.inspections.save(anns, 2, finding_unusable("1")))
    })

    for id in [anns, spare] {
      _ = bo.post_call(Server.inspections.save(id, 2, finding_unusable("3")))
    }

    try_other_calls(bo)
  })
}

// The first inspection of a binder that has just been added.
fn finding_unusable(number: Str) -> Inspection {
  Inspection { began: Began { log_size: 1, list_number: none }, entries: [unusable(number)] }
}

// two_worlds can't make up these calls by itself.
fn try_other_calls(outsider: TestClient) {
  seen = Seen.of(draft.DraftPage { number: "1", content: none, published: none })
  for caller in [copy outsider, anonymous()] {
    _ = caller.post_call(Server.draft.restore(seen, 1))
    _ = caller.post_call(Server.inspections.save("unknown", 1, finding_unusable("1")))
  }
}

fn play_with_handbook(scene: fn()) {
  play(() => {
    admin = signed_in("admin")
    for title in ["Alarm", "Fire"] {
      add_pages(admin, [title])
      publish(admin)
    }

    scene()
  })
}

// This is called for each of two users, on one server. If the test can't make an export work, it
// prints a line to add here, and a release waits for that.
fn set_up_users(name: Str) -> Customer {
  ((user, user_id), signed_out, admin) = (invited(name), joined("old-{name}"), signed_in("admin"))
  expect signed_out.post("/_calls/sign_out", "").status() == 204
  (leaver, leaver_id) = invited("left-{name}", :commander)
  work_on_binder(user, add_binder(admin, "Station of {name}", user_id, 0))
  remove_deputy(admin, name)
  Customer {
    people: [user],
    staff: [copy admin],  // They may see every user's data.
    staff_only: [
      "/_calls/people/*", "/_calls/binders/*", "/_calls/draft/*", "/_calls/publishing/*",
      "/_calls/account/rename",
    ],
    refused: [(signed_out, "/_calls/account/me")],
    leavers: [(leaver, admin.new_call(Server.people.set_disabled(leaver_id, true)))],
  }
}

// Shows the test both calls that name invitations. A withdrawal only works once, so it has to end
// the set-up, and the call before it leaves the deputy a commander.
fn remove_deputy(admin: TestClient, name: Str) {
  (deputy, id) = invited("deputy-{name}", :commander)
  ids = ["a-{name}", "b-{name}"].map(guest => {
    deputy.send(Server.people.invite(guest, "{guest}@example.com", :keeper))
    people.id_of(admin, guest)
  })

  admin.send(Server.people.set_role(id, :commander, withdrawing: ids))
  admin.send(Server.people.set_disabled(id, true, withdrawing: ids))
}

// Shows the test one of each call that a keeper makes, and leaves a list open.
fn work_on_binder(keeper: TestClient, binder_id: Str) {
  put_away(keeper, open_list(keeper, binder_id, 1).id)
  confirm_list(keeper, open_list(keeper, binder_id, 1).id)
  inspect(keeper, binder_id, [missing("1")])
  list_id = open_list(keeper, binder_id, 2).id
  for is_ticked in [false, true] { tick(keeper, "2", list_id, is_ticked: is_ticked) }
}
