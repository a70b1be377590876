test "a page at the end gets the next whole number" {
  expect number_between(none, none, []) == "1"
  expect number_between("9", none, []) == "10"
  expect number_between("12B", none, []) == "13"
}

test "an inserted page gets a number between its neighbors'" {
  expect number_between("12", "13", []) == "12A"
  expect number_between("12A", "13", []) == "12B"
  expect number_between("12A", "12B", []) == "12A1"
  expect number_between("12A1", "12A2", []) == "12A1A"
  expect number_between("12A9", "12B", []) == "12A10"
  expect number_between("12", "12A", []) == "12.1"
  expect number_between("12Z", "13", []) == "12Z1"
  expect number_between(none, "1", []) == "0A"
  expect number_between(none, "0A", []) == "0.1"
}

test "a new number skips I and O, but may build on an older one that has them" {
  expect number_between("12H", "13", []) == "12J"
  expect number_between("12N", "13", []) == "12P"
  expect number_between("12H", "12J", []) == "12H1"
  expect number_between("12G", "13", ["12H", "12J"]) == "12K"
  expect number_between("12A1N", "12A2", []) == "12A1P"
  expect number_between("12H", "12I", []) == "12H1"
  expect number_between("12I", "12J", []) == "12I1"
  expect number_between("12O", "13", []) == "12P"
  expect number_between("8", none, []) == "9" and number_between("1A14", "1B", []) == "1A15"
}

test "a gap is only filled if its number was never used" {
  expect number_between("12", "14", []) == "13"
  expect number_between("12", "14", ["13"]) == "12A"
  expect number_between("12", "13", ["12A", "12B"]) == "12C"
  expect number_between("12", none, ["13"]) == "14"
}

test "numbers are filed by their parts, and not as text" {
  in_order: List<Text> = ["0A", "2", "12", "12.1", "12A", "12A1", "12A2", "12A10", "12B", "100"]
  expect filed(in_order.reversed()) == in_order
}

test "every number from 1 to 9999 can be typed, bare or with a letter other than I or O" {
  for whole in 0..=10_001 {
    expect is_typeable("{whole}") == (1 <= whole <= 9999)
    expect not is_typeable("0{whole}")
  }

  for whole in [1, 10, 909, 9999] {
    for letter in 'A'..='Z' {
      expect is_typeable("{whole}{Char(letter)}") == (letter is not 'I' | 'O')
    }
  }
}

test "nothing else can be typed" {
  expect not is_typeable(each("", "A", "0A", "10000A", "+3", "12.", "12 A", "A12", "1E3", "１２"))
}

test "wherever pages are inserted and removed, numbers stay in order and none comes twice" (
  changes: List<(u8, Bool)>,
) {
  var numbers = List<Text>(), used = List<Text>()
  for (choice, is_removed_again) in changes {
    at = Int(choice) % (numbers.size + 1)
    number = number_between(numbers.get(at - 1), numbers.get(at), used)
    expect not used.has(number) and written(place_of(number)) == number
    expect not number.has('I') and not number.has('O')
    numbers.insert(at, number)
    for i in 1..numbers.size { expect place_of(numbers[i - 1]) < place_of(numbers[i]) }
    used.push(number)
    if is_removed_again { _ = numbers.remove(at) }
  }
}
