const water = Wording { issued_in: 1, title: "Fire", code: "8AA04B", is_recorded: false }
const foam = Wording { issued_in: 2, title: "Fire", code: "C75EA7", is_recorded: true }

fn marked(mark: Mark) -> Entry { Entry { number: "2", mark, code: "left over" } }

fn typed(code: Str) -> Entry { Entry { number: "2", mark: :another_sheet, code } }

test "a code is read in either case, and means the one wording that has it" {
  expect judge(typed(each("8AA04B", "8aa04b", " 8Aa04b ")), [water, foam])
    == :differs(:sheet("8AA04B", 1))
}

test "a code that no wording has, or that several have, is an unusable sheet" {
  expect judge(typed("000000"), [water, foam]) == :differs(:unusable)
  twin = each(water, foam)
  alike = Wording { ..twin, issued_in: 3, is_recorded: false }
  expect judge(typed(twin.code), [water, foam, alike]) == :differs(:unusable)
}

test "what agrees with the recorded revision is no finding" {
  expect judge(each(marked(:as_recorded), typed("c75ea7")), [water, foam]) == :agrees
  expect judge(marked(:missing), [water]) == :agrees
  expect judge(marked(:missing), [water, foam]) == :differs(:missing)
  expect judge(marked(:unusable), [water]) == :differs(:unusable)
}

test "a slip in typing isn't taken for a code" {
  expect judge(typed(each("", "12345", "8AA04B0", "8AAO4B", "8AA 4B", "8AAż4")), [water, foam])
    == :not_a_code
}

test "a finding that's filled in and left alone is found again" {
  found = each(Finding.missing, :unusable, :sheet("8AA04B", 1))
  expect judge(found.entry("2"), [water, foam]) == :differs(found)
}
