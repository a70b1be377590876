// Reading a revision's pages back. Each revision saves only the pages that it changed.
part of state

pub type Issues = store.Table<(Text, Int), Issue, store.InMemory, IssueIndexes>

// What a revision has at a page number: whatever was last issued there, by it or an earlier one.
pub spec fn page_at(issues: Issues, revision: Int, number: Text) -> Content? {
  claim result is none
    or any issued_in in 1..=revision { issues.row((number, issued_in))?.content == result }

  if revision <= 0 { return none }
  issue = issues.row((number, revision)) else return page_at(issues, revision - 1, number)
  issue.content
}

// The whole handbook as it stood at `revision`. At 0 it has no pages.
pub fn State.pages_at(self, revision: Int) -> Pages {
  claim every number: Text { result.get(number) == page_at(@issues, revision, number) }

  read_pages(@issues, revision)
}

// This is given just the one table, so a proof knows that no other can affect it.
fn read_pages(issues: Issues, revision: Int) -> Pages {
  claim every number: Text { result.get(number) == page_at(issues, revision, number) }

  last_issued = last_issues(issues.all().keys(), revision)
  var pages: Pages = Map()
  for number, issued_in in last_issued {
    invariant every other: Text {
      pages.get(other)
        == if last_issued.get(other) is some(last) and not _rest.has(other) {
          issues.row((other, last))?.content
        } else {
          none
        }
    }

    if issues.get((number, issued_in))?.content is some(content) { pages[number] = content }
  }

  prove every number: Text { pages.get(number) == page_at(issues, revision, number) } by {
    stays_until_reissued(issues, last_issued.get(number) else 0, revision, number)
  }

  pages
}

pub fn State.steps_between(self, from: Int, to: Int) -> List<Step> {
  claim is_list_between(result, @issues, from, to)

  swap_list.between(@pages_at(from), @pages_at(to))
}

// Whether following `steps` turns revision `from` into exactly revision `to`. Each step takes out
// just what's there and puts in something else, and no page comes twice.
pub spec fn is_list_between(steps: [Step], issues: Issues, from: Int, to: Int) -> Bool {
  reaches_it = every number: Text {
    swap_list.after_following(steps, number, page_at(issues, from, number))
      == page_at(issues, to, number)
  }

  is_needed = every step in steps {
    step.take_out == page_at(issues, from, step.number)
      and step.put_in == page_at(issues, to, step.number)
      and step.take_out != step.put_in
      and not step.takes_out_all
  }

  reaches_it and is_needed and steps.all_distinct(step => step.number)
}

// Saves `steps` as what `revision` changes.
pub fn issue_pages(edit issues: Issues, revision: Int, steps: [Step]) {
  require revision > 0
  claim every key: (Text, Int) {
    key.1 == revision or issues.row(key) == (old issues).row(key)
  }

  claim if none_later(old issues, revision - 1) {
    every number: Text {
      page_at(issues, revision, number)
        == swap_list.after_following(steps, number, page_at(old issues, revision - 1, number))
    }
  }

  for done, step in steps {
    invariant every key: (Text, Int) {
      key.1 == revision or issues.row(key) == (old issues).row(key)
    }

    invariant if none_later(old issues, revision - 1) {
      every number: Text {
        earlier = page_at(old issues, revision - 1, number)
        swap_list.after_following(steps[..done], number, earlier)
          == if issues.row((number, revision)) is some(issue) { issue.content } else { earlier }
      }
    }

    issues.insert((step.number, revision), Issue { content: step.put_in })
  }
}

// For each page number, the last revision up to `revision` that issued it.
fn last_issues(keys: [(Text, Int)], revision: Int) -> Map<Text, Int> {
  claim every number, last in result { 0 < last <= revision and keys.has((number, last)) }
  claim every (number, issued_in) in keys {
    issued_in > revision or issued_in <= (result.get(number) else 0)
  }

  var last_issued = Map<Text, Int>()
  for (number, issued_in) in keys {
    if issued_in <= revision and issued_in > (last_issued.get(number) else 0) {
      last_issued[number] = issued_in
    }
  }

  last_issued
}

proof fn stays_until_reissued(issues: Issues, from: Int, to: Int, number: Text) {
  require from <= to or from == 0
  require every between: Int {
    if from < between <= to { issues.row((number, between)) is none }
  }

  claim page_at(issues, to, number) == page_at(issues, from, number)
  decreases max(to, 0)

  if from < to and 0 < to { stays_until_reissued(issues, from, to - 1, number) }
}

// Whether each revision up to `latest` has the same pages in both.
spec fn has_same_pages(was: Issues, now: Issues, latest: Int) -> Bool {
  claim if every key: (Text, Int) { key.1 > latest or now.row(key) == was.row(key) } { result } by {
    prove every revision in 0..=latest {
      every number: Text {
        page_at(now, revision, number) == page_at(was, revision, number)
      }
    } by {
      ignores_later_issues(was, now, revision, number)
    }
  }

  every revision in 0..=latest {
    every number: Text {
      page_at(now, revision, number) == page_at(was, revision, number)
    }
  }
}

proof fn ignores_later_issues(was: Issues, now: Issues, revision: Int, number: Text) {
  require every key: (Text, Int) { key.1 > revision or now.row(key) == was.row(key) }
  claim page_at(now, revision, number) == page_at(was, revision, number)

  if revision > 0 { ignores_later_issues(was, now, revision - 1, number) }
}
