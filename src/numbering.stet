// Page numbers. There's always room for another between two, so no page is ever renumbered:
//
//     12, 12.1, 12A, 12A1, 12A1A, 12A2, 12B, 13
//
// A number's parts are digits and letters by turns, and a dot is the letter that comes before A.

// A number's parts, such as [12, 1, 2] for 12A2. Pages are filed in the order of their places.
pub type Place = List<Int>

const letters = ".ABCDEFGHIJKLMNOPQRSTUVWXYZ"

// I and O read as 1 and 0. Older numbers have them, so they keep their places among the letters.
fn is_misread(depth: Int, part: Int) -> Bool { depth % 2 == 1 and (part == 9 or part == 15) }

// The place that a number stands for.
pub spec fn meaning(number: [u8]) -> [Int] {
  last = number.last() else return []
  parts = meaning(number[..number.size - 1])
  if last == '.' { return parts + [0] }
  if 'A' <= last <= 'Z' { return parts + [Int(last) - 'A' + 1] }

  digit = Int(last) - '0'
  if parts.size % 2 == 0 { return parts + [digit] }
  parts[..parts.size - 1] + [parts[parts.size - 1] * 10 + digit]
}

spec fn can_be_written(place: [Int]) -> Bool {
  every depth, part in place { part >= 0 and (depth % 2 == 0 or part <= 26) }
}

pub fn place_of(number: Str) -> Place {
  claim result == meaning(number.bytes)
  claim can_be_written(result)

  var place: Place = []
  for byte in number.bytes {
    if letters.bytes.find(byte) is some(letter) {
      place.push(letter)
    } else {
      if place.size % 2 == 0 { place.push(0) }
      last = place.size - 1
      place[last] = place[last] * 10 + Int(byte - '0')
    }
  }

  place
}

pub spec fn is_before(first: Str, second: Str) -> Bool {
  meaning(first.bytes) < meaning(second.bytes)
}

// Whether any I or O in `number` is in a start that it shares with `previous`, as in 12I1.
pub spec fn adds_no_i_or_o(number: Str, previous: Str?) -> Bool {
  only_inherits_i_or_o(meaning(number.bytes), meaning((previous else "").bytes))
}

spec fn only_inherits_i_or_o(place: [Int], low: [Int]) -> Bool {
  every depth, part in place {
    if depth % 2 == 1 and (part == 'I' - 'A' + 1 or part == 'O' - 'A' + 1) {
      depth < low.size and depth < place.size - 1 and every at in 0..=depth { place[at] == low[at] }
    }
  }
}

pub fn filed(numbers: [Text]) -> List<Text> {
  claim is_permutation(result, numbers)
  claim every j in 0..result.size {
    every i in 0..j { not is_before(result[j], result[i]) }
  }

  numbers.sorted_by(number => place_of(number))
}

fn written(place: [Int]) -> Text {
  claim if can_be_written(place) { meaning(result.bytes) == place }

  var number = ""
  for depth, part in place {
    proof digits_make_one_part(number.bytes, part)
    if depth % 2 == 0 { number.add("{part}") } else { number.add(letters[part..part + 1]) }
  }

  number
}

pub proof fn no_two_places_are_written_alike(first: Place, second: Place) {
  require can_be_written(first) and can_be_written(second) and first != second
  claim if written(first) returns one and written(second) returns other { one != other }
}

// A whole number from 1 to 9999 as it's ordinarily written, and then perhaps one letter.
pub spec fn has_typed_form(number: [u8]) -> Bool {
  any whole in 1..=9999 {
    number == decimal(whole)
      or any letter in "ABCDEFGHJKLMNPQRSTUVWXYZ".bytes { number == decimal(whole) + [letter] }
  }
}

// Whether a commander may choose `number`. Each place has just one such spelling, so 010 isn't 10.
pub fn is_typeable(number: Str) -> Bool {
  claim result == has_typed_form(number.bytes)

  has_letter = number.bytes.last() is some('A'..='H' | 'J'..='N' | 'P'..='Z')
  digits = number.bytes[..number.size - (if has_letter { 1 } else { 0 })]
  proof one_decimal(digits)
  1 <= digits.size <= 4 and digits[0] != '0' and digits.all(byte => byte is '0'..='9')
}

// The number for a page that's inserted between two neighbors, where none is an end of the
// handbook. It's never one of those that are `used`.
pub fn number_between(previous: Str?, next: Str?, used: [Text]) -> Text {
  claim not used.has(result)
  claim if previous is some(number) { is_before(number, result) }
  claim if next is some(number) { is_before(result, number) }
  claim adds_no_i_or_o(result, previous)

  taken = Set.of(used.map(number => place_of(number)))
  written(place_between(place_of(previous else ""), next.map(number => place_of(number)), taken))
}

// Tries one more part at a time, so that the number is as short as it can be.
fn place_between(low: Place, high: Place?, taken: Set<Place>) -> Place {
  require if high is some(limit) { low < limit } else { true }
  claim low < result
  claim if high is some(limit) { result < limit }
  claim not taken.has(result)
  claim if can_be_written(low) { can_be_written(result) }
  claim only_inherits_i_or_o(result, low)

  var place: Place = []
  loop {
    invariant every at, part in place { part == (low.get(at) else 0) }

    depth = place.size
    lowest = low.get(depth) else 0
    place.push(lowest + 1)
    while taken.has(place) or is_misread(depth, place[depth]) {
      invariant place.size == depth + 1 and place[depth] > lowest
      invariant every at in 0..depth { place[at] == (low.get(at) else 0) }

      place[depth] += 1
    }

    is_writable = depth % 2 == 0 or place[depth] < letters.size
    is_too_late = high is some(limit) and limit <= place
    if is_writable and not is_too_late { return place }
    place[depth] = lowest
  }
}

proof fn digits_make_one_part(start: [u8], part: Int) {
  claim if part >= 0 and meaning(start).size % 2 == 0 {
    meaning(start + signed_decimal(part)) == meaning(start) + [part]
  }

  if part >= 10 { digits_make_one_part(start, part / 10) }
}
