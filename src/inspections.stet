// Recording how a binder's paper differs from its recorded revision.
import calls
import server/backend { Tx, User }
import ../share/findings { Began, Entry, Finding, Findings, Wording }
import ../share/sheet { Content }
import ./access
import ./keeper_mail
import ./numbering
import ./roles
import ./state { Binder, is_kept_by, Issues, only_saves, page_at, State }

// A number that has no entry is as recorded.
pub data Inspection { began: Began, entries: List<Entry> }

pub data PublishedNumber { key number: Text, wordings: List<Wording> }

// `start` has an entry for each recorded page and each stray sheet, with the present findings
// filled in. `numbers` has every one that has been published, up to revision `latest`.
pub data Worksheet { start: Inspection, latest: Int, numbers: List<PublishedNumber> }

export query worksheet(user: User, db: State, binder_id: Text) -> Worksheet {
  saved = access.binder(db, user, binder_id)
  check_inspectable(saved)
  recorded = db.pages_at(saved.revision)
  numbers = numbering.filed(Set.of(db.issues.all().keys().map(((number, _)) => number)).keys())
  entries = numbers.filter_map(number => {
    if saved.findings.get(number) is some(finding) { return finding.entry(number) }
    if recorded.has(number) { Entry { number, mark: :as_recorded } } else { none }
  })

  Worksheet {
    start: Inspection { began: beginning_now(db, binder_id, saved), entries },
    latest: db.latest(),
    numbers: numbers.map(number => PublishedNumber {
      number,
      wordings: wordings_of(db.issues, number, recorded.get(number), db.latest()),
    }),
  }
}

// `shown_latest` is the latest revision that the inspector's screen had. Codes are judged by that,
// so that a publication can't turn what the screen said into something else.
export mutation save(
  user: User,
  edit db: State,
  edit tx: Tx,
  binder_id: Text,
  shown_latest: Int,
  inspection: Inspection,
) {
  spec was = (old db).binders.row(binder_id)

  // Only a commander inspects someone else's binder, or one whose list is open.
  claim if succeeds {
    roles.is_commander(user.role) or (is_kept_by(was, user.id) and was?.open_list is none)
  }

  // Nothing has been logged since it began, and any open list is the one that was open then.
  claim if succeeds {
    (old db).log.count_in(:under(binder_id)) == inspection.began.log_size
      and (was?.open_list is none or was?.lists_opened == inspection.began.list_number)
  }

  // It replaces the findings and closes any list. The revision and every other binder stay.
  claim if succeeds {
    was is some(binder)
      and db.binders.row(binder_id) is some(now)
      and now.inspection_count > binder.inspection_count
      and only_saves(old db, db, binder_id, Binder {
        ..binder,
        open_list: none,
        findings: now.findings,
        inspection_count: now.inspection_count,
        inspected_at: tx.now,
      })
  }

  // Each finding is of a number that was entered, and is a real difference from the revision.
  claim if succeeds {
    db.binders.row(binder_id) is some(now) and every number, finding in now.findings {
      is_difference(db.issues, now.revision, number, finding)
        and inspection.entries.any(it => it.number == number and it.mark != :as_recorded)
    }
  }

  saved = access.inspected_binder(db, user, binder_id)
  check_inspectable(saved)
  if inspection.began.is_overtaken(beginning_now(db, binder_id, saved)) {
    fail calls.invalid(
      "This binder's record or its list has changed since the inspection began. Nothing was saved, so start again."
    )
  }

  if not saved.revision <= shown_latest <= db.latest() {
    fail calls.invalid(access.unpublished_revision)
  }

  found = findings_in(db, inspection.entries, saved.revision, shown_latest)
  db.binders.put(binder_id, Binder {
    ..saved,
    open_list: none,
    findings: found,
    inspection_count: saved.inspection_count + 1,
    inspected_at: tx.now,
  })

  db.add_to_log(tx, binder_id, saved.revision, :inspected(found, saved.open_list is not none))
  if not found.is_empty() and saved.keeper_id is not none and not access.is_keeper(user, saved) {
    keeper_mail.queue_repair_notice(edit tx, binder_id)
  }
}

fn check_inspectable(saved: Binder) {
  if not saved.can_be_inspected() {
    fail calls.invalid("A binder that's retired, or has no pages, can't be inspected.")
  }
}

fn beginning_now(db: State, binder_id: Str, saved: Binder) -> Began {
  Began {
    log_size: db.log.count_under(binder_id),
    list_number: saved.open_list.map(_ => saved.lists_opened),
  }
}

fn findings_in(db: State, entries: [Entry], revision: Int, latest: Int) -> Findings {
  claim if succeeds {
    every number, finding in result {
      is_difference(db.issues, revision, number, finding)
        and entries.any(it => it.number == number and it.mark != :as_recorded)
    }
  }

  if Set.of(entries.map(it => it.number[..])).size != entries.size {
    fail calls.invalid("A page number can only be entered once.")
  }

  recorded = db.pages_at(revision)
  var found: Findings = Map()
  for entry in entries.sorted_by(it => numbering.place_of(it.number)) {
    number = entry.number
    wordings = wordings_of(db.issues, number, recorded.get(number), latest)
    if wordings.is_empty() {
      fail calls.invalid(`No page {number} has ever been published. Take that sheet out.`)
        .with_value("number", number)
    }

    match findings.judge(entry, wordings) {
      :agrees => {}
      :differs(finding) => found[number] = finding
      :not_a_code => fail calls.invalid(
        `The code for page {number} needs six characters, from 0 to 9 and A to F.`
      ).with_value("number", number)
    }
  }

  found
}

// Each different wording that `number` has been published with, up to revision `latest`.
fn wordings_of(issues: Issues, number: Str, recorded: Content?, latest: Int) -> List<Wording> {
  claim every it in result {
    issues.row((number, it.issued_in))?.content is some(content)
      and it.code == sheet.check_code(number, content)
      and it.is_recorded == (content == recorded)
  }

  var wordings = List<Wording>(), seen = Set<Content>()
  for (_, issued_in) in issues.all().under(number).keys() {
    content = issues.get((number, issued_in))?.content else continue
    if issued_in > latest or seen.has(content) { continue }
    seen.add(content)
    wordings.push(Wording {
      issued_in,
      title: content.title,
      code: sheet.check_code(number, content),
      is_recorded: content == recorded,
    })
  }

  wordings
}

// Only a page that the revision has can be missing. Another sheet is a published wording of that
// number, with the code that's saved, and isn't the revision's own.
spec fn is_difference(issues: Issues, revision: Int, number: Text, finding: Finding) -> Bool {
  match finding {
    :missing => page_at(issues, revision, number) is not none
    :unusable => true
    :sheet(code, issued_in) => issues.row((number, issued_in))?.content is some(content)
      and sheet.check_code(number, content) == code
      and page_at(issues, revision, number) != content
  }
}
