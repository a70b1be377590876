import calls { Seen }
import server/scenarios { TestClient, anonymous, kill, start }
import ./binders
import ./draft
import ./helpers {
  add_binder, begin_inspection, coded, confirm_list, correct, described, findings_of, inspect,
  missing, new_page, open_list, publish, publish_wording, put_away, rewrite_page, save_inspection,
  tick, unusable,
}
import ./main { play }
import ./overview
import ./people { invited }
import ./sample_handbook { binder_at }
import ./swaps

with scenarios

const start_again = "so start again"

test "an inspection replaces the findings, leaves the revision, and is logged for good" {
  play(() => {
    (chief, jan, id) = binder_at(2)
    inspect(jan, id, [unusable("4"), coded("3", "B2168E"), missing("1"), coded("2", "8aa04b")])
    four: List<Text> = ["1 missing", "2 8AA04B of 1", "3 B2168E of 1", "4 unusable"]
    expect findings_of(jan, id) == four
    expect begin_inspection(chief, id).start.entries == [
      missing("1"),
      Entry { number: "1A", mark: :as_recorded },
      coded("2", "8AA04B"),
      coded("3", "B2168E"),
      unusable("4"),
    ]

    inspect(chief, id, [missing("1A")])
    _ = chief.send(Server.people.rename(people.id_of(chief, "jan"), calls.Edit.of("jan", "Jan N.")))
    kill()
    start([])
    expect findings_of(jan, id) == ["1A missing"]
    log = jan.send(Server.overview.log(id))
    expect log.map(it => "{it.revision} {it.name}") == ["2 Commander", "2 jan", "2 Commander"]
    expect log[1].cause is :inspected(found, false) and described(found) == four
  })
}

test "what agrees with the record is no finding, and the draft makes no difference" {
  play(() => {
    (chief, jan, id) = binder_at(2)
    rewrite_page(chief, "4", "Withdraw.")
    expect chief.send(Server.draft.add("4", new_page("Pumps"))) == "5"
    inspect(jan, id, [coded("4", "E541DF"), missing("3")])
    expect findings_of(jan, id).is_empty()

    expect inspect(jan, id, [coded("4", "12345")]) fails e and e.message.contains("six characters")
    expect inspect(jan, id, [missing("4"), unusable("4")]) fails e and e.message.contains("once")
    for number in ["5", "99"] {
      expect inspect(jan, id, [unusable(number)]) fails e
        and e.message == "No page {number} has ever been published. Take that sheet out."
    }

    // The draft is published after the save, or between the screen's verdict and the save.
    (begun, is_overtaken) = (begin_inspection(jan, id), each(false, true))
    if is_overtaken { publish(chief) }
    save_inspection(jan, id, begun, [coded("4", each("3DFA1A", "000000"))])
    if not is_overtaken { publish(chief) }
    expect findings_of(jan, id) == ["4 unusable"]

    inspect(jan, id, [coded("4", "3DFA1A"), unusable("5")])
    expect findings_of(jan, id) == ["4 3DFA1A of 3", "5 unusable"]
  })
}

test "a code that two wordings share is unusable, but a wording that returns counts once" {
  play(() => {
    (chief, jan, id) = binder_at(2)
    publish_wording(chief, "2", "Use water.")
    publish_wording(chief, "4", "Call extension 885632.")
    entries = [coded("2", "8AA04B"), coded("4", "8744EF")]
    inspect(jan, id, entries)
    publish_wording(chief, "4", "Call extension 537576.")
    expect findings_of(jan, id) == ["2 8AA04B of 1", "4 8744EF of 4"]

    correct(chief, id, each(2, 5))
    inspect(jan, id, [coded("4", "8744EF")])
    expect findings_of(jan, id) == ["4 unusable"]
  })
}

type Meanwhile = confirmed | corrected | inspected | list_opened | list_put_away | published

test "a save is refused if the record has changed since it began, or a list has been opened" {
  play(() => {
    (chief, jan, id) = binder_at(1)
    (begun, meanwhile) = (begin_inspection(chief, id), each(Meanwhile.all))
    match meanwhile {
      :confirmed => confirm_list(jan, open_list(jan, id, 2).id)
      :corrected => for revision in [2, 1] { correct(chief, id, revision) }
      :inspected => inspect(jan, id, [])
      :list_opened => _ = open_list(jan, id, 2)
      :list_put_away => put_away(jan, open_list(jan, id, 2).id)
      :published => publish_wording(chief, "4", "Withdraw.")
    }

    if meanwhile is :list_put_away | :published {
      save_inspection(chief, id, begun, [missing("1")])
      expect findings_of(jan, id) == ["1 missing"]
    } else {
      expect save_inspection(chief, id, begun, [missing("1")]) fails e
        and e.message.contains(start_again)
      expect findings_of(jan, id).is_empty()
    }
  })
}

test "only a commander inspects while a list is open, and only closes the one that they knew of" {
  play(() => {
    (chief, jan, id) = binder_at(1)
    first = open_list(jan, id, 2)
    expect inspect(jan, id, []) fails e and e.kind is :forbidden
    begun = begin_inspection(chief, id)
    put_away(jan, first.id)
    second = open_list(jan, id, 2)
    expect save_inspection(chief, id, begun, []) fails e and e.message.contains(start_again)

    again = begin_inspection(chief, id)
    tick(jan, "2", second.id)
    save_inspection(chief, id, again, [])
    expect jan.send(Server.swaps.list(id)) is none
    expect jan.send(Server.overview.log(id))[0].cause == :inspected(Map(), true)
  })
}

test "a correction clears the findings that its commander saw, and may name the same revision" {
  play(() => {
    (chief, jan, id) = binder_at(2)
    seen = Seen.of(chief.send(Server.overview.one(id)).record)
    inspect(jan, id, [missing("1")])
    expect chief.send(Server.binders.correct(seen, 2, "Audit")) fails e
      and e.code == "changed_elsewhere"
    correct(chief, id, 2)
    expect findings_of(jan, id).is_empty()
    expect correct(chief, id, 2) fails e and e.message.contains("recorded already")
  })
}

test "nobody else inspects a binder, and nobody inspects one that's retired or empty" {
  play(() => {
    (chief, _, id) = binder_at(2)
    begun = begin_inspection(chief, id)
    others: List<(TestClient, calls.CallErrorKind)> = [
      (invited("ola").0, :not_found),
      (anonymous(), :signed_out),
    ]
    for (other, kind) in others {
      expect begin_inspection(other, id) fails e and e.kind == kind
      expect save_inspection(other, id, begun, []) fails e and e.kind == kind
    }

    chief.send(Server.binders.set_retired(id, true))
    for barred in [id, add_binder(chief, "Zabrze", none, 0)] {
      expect begin_inspection(chief, barred) fails e and e.message.contains("can't be inspected")
      expect save_inspection(chief, barred, begun, []) fails e
        and e.message.contains("can't be inspected")
    }
  })
}
