// Page numbers. There's always room for another between two, so no page is ever renumbered:
//
//     12, 12.1, 12A, 12A1, 12A1A, 12A2, 12B, 13
//
// A number's parts are digits and letters by turns, and a dot is the letter that comes before A.

// A number's parts, such as [12, 1, 2] for 12A2. Pages are filed in the order of their places.
pub type Place = List<Int>

const letters = ".ABCDEFGHIJKLMNOPQRSTUVWXYZ"

pub fn place_of(number: Str) -> Place {
  var place: Place = []
  for byte in number.bytes {
    if letters.bytes.find(byte) is some(letter) {
      place.push(letter)
    } else {
      if place.size % 2 == 0 { place.push(0) }
      last = place.size - 1
      place[last] = place[last] * 10 + Int(byte - '0')
    }
  }

  place
}

pub fn filed(numbers: [Text]) -> List<Text> { numbers.sorted_by(number => place_of(number)) }

fn written(place: [Int]) -> Text {
  var number = ""
  for depth, part in place {
    if depth % 2 == 0 { number.add("{part}") } else { number.add(letters[part..part + 1]) }
  }

  number
}

// The number for a page that's inserted between two neighbors, where none is an end of the
// handbook. It's never one of those that are `used`.
pub fn number_between(previous: Str?, next: Str?, used: [Text]) -> Text {
  taken = Set.of(used.map(number => place_of(number)))
  written(place_between(place_of(previous else ""), next.map(number => place_of(number)), taken))
}

// Tries one more part at a time, so that the number is as short as it can be.
fn place_between(low: Place, high: Place?, taken: Set<Place>) -> Place {
  require if high is some(limit) { low < limit } else { true }
  claim low < result
  claim if high is some(limit) { result < limit }
  claim not taken.has(result)

  var place: Place = []
  loop {
    depth = place.size
    lowest = low.get(depth) else 0
    place.push(lowest + 1)
    while taken.has(place) { place[depth] += 1 }
    is_writable = depth % 2 == 0 or place[depth] < letters.size
    is_too_late = high is some(limit) and limit <= place
    if is_writable and not is_too_late { return place }
    place[depth] = lowest
  }
}
