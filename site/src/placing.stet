// Where a new page goes while its form is open. This has the states and every move between them,
// and NewPageForm only carries those out.
import ../../src/draft { Entry }

pub type Place = front | after(number: Text)

// The address, the select and unsaved typing all spell a place as a page's number, or "" for the
// front. Devices have typing that's stored in that way, so it can't change.
pub fn Place.parse(text: Str) -> Place {
  if text == "" { :front } else { :after(text) }
}

pub fn Place.spelling(self) -> Text { @previous() else "" }

// The page before it, which is how the server takes a place.
pub fn Place.previous(self) -> Text? {
  if self is :after(number) { number } else { none }
}

pub fn end_of(pages: [Entry]) -> Place {
  if pages.last() is some(last) { :after(last.number) } else { :front }
}

// `given` is the place in the address, from "Insert a page after". `kept` is the one that's stored
// with the typing, so it can change by itself, as when that's brought back or discarded.
pub data Situation { given: Place?, kept: Place?, has_typing: Bool, end: Place }

// What the form shows. A page is only added at a place that's there.
pub type Destination = at(Place) | gone | unknown

pub fn Situation.destination(self, pages: [Entry]) -> Destination {
  place = @given else @kept else return if @has_typing { :unknown } else { :at(@end) }
  if place is :after(number) and not pages.any(it => it.number == number) { return :gone }
  :at(place)
}

pub type Placing =
  | blank             // Nothing has been typed or chosen, so there's no place to keep.
  | following(Place)  // It was begun at the end, and stays there whatever others add or remove.
  | fixed(Place)      // The place was chosen, given or brought back, and stays as it is.
  | unknown           // The typing is from an older release, which kept no place.

// What to store with the typing.
pub fn Placing.to_keep(self) -> Place? {
  if self is :following(place) | :fixed(place) { place } else { none }
}

pub type Event =
  | typed                           // The person has typed in some field.
  | chose(Place)                    // They've used the select.
  | changed(is_back_forward: Bool)  // The Situation is new. It may have come by Back or Forward.

pub data Move { to: Placing, drops_given: Bool = false }

pub fn Placing.next(self, event: Event, now: Situation) -> Move {
  match event {
    // Only this event tells the first key in a blank form from older typing that's brought back.
    :typed if self is :blank and now.has_typing and now.given is none => Move {
      to: :following(now.end),
    }
    :typed => Move { to: @caught_up(now) }
    :chose(place) => Move { to: :fixed(place), drops_given: now.given is not none }
    :changed(is_back_forward) => @caught_up(now).with_given(now.given, is_back_forward)
  }
}

fn Placing.caught_up(self, now: Situation) -> Placing {
  match now.kept {
    some(kept) if self != :following(kept) => :fixed(kept)
    some(_) => if now.has_typing { :following(now.end) } else { :blank }
    none => if now.has_typing { :unknown } else { :blank }
  }
}

// "Insert a page after" gives the typing a new place, but going Back to its address doesn't.
fn Placing.with_given(self, given: Place?, is_back_forward: Bool) -> Move {
  place = given else return Move { to: self }
  if self is :blank or @to_keep() == place { return Move { to: self } }
  if is_back_forward and self is not :unknown { return Move { to: self, drops_given: true } }
  Move { to: :fixed(place) }
}
