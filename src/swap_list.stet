// The list that turns one set of pages into another. It compares just those two sets, so whatever
// happened to a page in between makes no difference.
import ../share/sheet { Content }
import ../share/swap_step { Step }
import ./numbering

// A binder's pages, a revision's or the draft's, by number.
pub type Pages = Map<Text, Content>

// Returns the steps in the order that their pages are filed. `uncertain` has the numbers at which
// there may be paper that can't stay.
pub fn between(held: Pages, wanted: Pages, uncertain: Set<Text> = Set()) -> List<Step> {
  // Following the list gives exactly the pages that are wanted.
  claim every number: Text {
    after_following(result, number, held.get(number)) == wanted.get(number)
  }

  // A page that ends up unchanged isn't on it.
  claim every step in result {
    held.get(step.number) != wanted.get(step.number) or uncertain.has(step.number)
  }

  // Whatever is at an uncertain number comes out.
  claim every number in uncertain {
    any step in result { step.number == number }
  }

  claim every step in result { step.takes_out_all == uncertain.has(step.number) }

  // Nobody looks for a page that isn't there, or files a new one beside the old.
  claim every step in result { step.take_out == held.get(step.number) }
  claim every step in result { step.put_in == wanted.get(step.number) }
  claim result.all_distinct(step => step.number)
  claim every at in 1..result.size {
    not numbering.is_before(result[at].number, result[at - 1].number)
  }

  changed = numbering.filed(changed_numbers(held, wanted, uncertain))
  steps = changed.map(number => Step {
    number,
    take_out: held.get(number),
    put_in: wanted.get(number),
    takes_out_all: uncertain.has(number),
  })

  prove every number: Text {
    after_following(steps, number, held.get(number)) == wanted.get(number)
  } by {
    only_listed_pages_change(steps, held, wanted, number)
  }

  steps
}

fn changed_numbers(held: Pages, wanted: Pages, uncertain: Set<Text>) -> List<Text> {
  claim every number: Text {
    result.has(number) == (held.get(number) != wanted.get(number) or uncertain.has(number))
  }

  claim result.all_distinct(number => number)

  in_any = Set.of(held.keys() + wanted.keys() + uncertain.keys())
  in_any.keys().filter(number => held.get(number) != wanted.get(number) or uncertain.has(number))
}

// What a binder has at `number`, where it had `held`, once someone has done each step in turn.
pub spec fn after_following(steps: [Step], number: Text, held: Content?) -> Content? {
  last = steps.last() else return held
  if last.number == number { return last.put_in }
  after_following(steps[..steps.size - 1], number, held)
}

proof fn only_listed_pages_change(steps: [Step], held: Pages, wanted: Pages, number: Text) {
  require every step in steps { step.put_in == wanted.get(step.number) }

  spec is_listed = any step in steps { step.number == number }
  claim after_following(steps, number, held.get(number))
    == if is_listed { wanted.get(number) } else { held.get(number) }

  if steps.size > 0 {
    only_listed_pages_change(steps[..steps.size - 1], held, wanted, number)
  }
}
