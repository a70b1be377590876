// What a binder is recorded to hold: its revision, with its findings laid over it.
part of state

// The one good sheet that a binder has at a page number.
pub spec fn sheet_at(issues: Issues, binder: Binder, number: Text) -> Content? {
  match binder.findings.get(number) {
    none => page_at(issues, binder.revision, number)
    some(:missing | :unusable) => none
    some(:sheet(_, issued_in)) => issues.row((number, issued_in))?.content
  }
}

// Whether the record can't say what paper is at a page number.
pub spec fn is_uncertain(binder: Binder, number: Text) -> Bool {
  binder.findings.get(number) is some(:missing | :unusable)
}

// Whether a binder has just what revision `to` has at a page number, even if that's nothing.
pub spec fn is_right(issues: Issues, binder: Binder, to: Int, number: Text) -> Bool {
  sheet_at(issues, binder, number) == page_at(issues, to, number)
    and not is_uncertain(binder, number)
}

// Whether following `steps` turns a binder into exactly revision `to`. Each step takes out just
// what's there, none touches a sheet that's right already, and no page comes twice.
pub spec fn is_list_for(steps: [Step], issues: Issues, binder: Binder, to: Int) -> Bool {
  reaches_it = every number: Text {
    swap_list.after_following(steps, number, sheet_at(issues, binder, number))
      == page_at(issues, to, number)
  }

  clears_uncertain = every number: Text {
    if is_uncertain(binder, number) {
      any step in steps { step.number == number }
    }
  }

  is_needed = every step in steps {
    step.take_out == sheet_at(issues, binder, step.number)
      and step.takes_out_all == is_uncertain(binder, step.number)
      and step.put_in == page_at(issues, to, step.number)
      and not is_right(issues, binder, to, step.number)
  }

  reaches_it and clears_uncertain and is_needed and steps.all_distinct(step => step.number)
}

// Whatever paper a binder may have at a page number, its list leaves just the revision's sheet.
pub proof fn leaves_no_other_sheet(
  steps: [Step],
  issues: Issues,
  binder: Binder,
  to: Int,
  number: Text,
  pile: [Content],
) {
  require is_list_for(steps, issues, binder, to) and may_have(issues, binder, number, pile)

  spec wanted = as_pile(page_at(issues, to, number))
  claim every step in steps {
    if step.number == number { after_step(step, pile) == wanted }
  }

  claim if not steps.any(step => step.number == number) { pile == wanted }
}

// Anything may be at an unusable number. So it may at a missing one, since the lost sheet can turn
// up, or be printed again from any revision.
spec fn may_have(issues: Issues, binder: Binder, number: Text, pile: [Content]) -> Bool {
  binder.findings.get(number) is some(:missing | :unusable)
    or pile == as_pile(sheet_at(issues, binder, number))
}

// The sheets with a step's number, once a keeper has done just what it says.
spec fn after_step(step: Step, pile: [Content]) -> [Content] {
  pile.filter(sheet => not step.takes_out_all and step.take_out != sheet) + as_pile(step.put_in)
}

spec fn as_pile(sheet: Content?) -> [Content] {
  if sheet is some(it) { [it] } else { [] }
}

pub fn State.steps_for(self, binder: Binder, to: Int) -> List<Step> {
  claim is_list_for(result, @issues, binder, to)

  swap_list.between(
    good_sheets(@issues, binder),
    @pages_at(to),
    uncertain: uncertain_numbers(binder),
  )
}

fn good_sheets(issues: Issues, binder: Binder) -> Pages {
  claim every number: Text { result.get(number) == sheet_at(issues, binder, number) }

  var pages = read_pages(issues, binder.revision)
  for number, finding in binder.findings {
    if finding is :sheet(_, issued_in)
        and issues.get((number, issued_in))?.content is some(content) {
      pages[number] = content
    } else {
      _ = pages.swap_remove(number)
    }
  }

  pages
}

fn uncertain_numbers(binder: Binder) -> Set<Text> {
  claim every number: Text { result.has(number) == is_uncertain(binder, number) }

  findings = binder.findings
  Set.of(findings.keys().filter(number => findings.get(number) is some(:missing | :unusable)))
}
