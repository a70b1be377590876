// One line of a list of changes. It's here so that the server and the page count sheets alike.
import ./sheet { Content }

// What to do at one page number. A page that's replaced has both parts. With `takes_out_all`, every
// sheet that has the number comes out, whatever it says, and there may be none.
pub data Step {
  key number: Text,
  take_out: Content?,
  put_in: Content?,
  takes_out_all: Bool = false,
}

pub fn Step.takes_any_out(self) -> Bool {
  claim result == (@take_out is not none or @takes_out_all)

  @takes_out_all or @take_out is not none
}
