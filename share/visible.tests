// Which characters can't be seen. src/wordings.tests has what the server does about them.
fn characters(ranges: [(Int, Int)]) -> List<Char> {
  var all = List<Char>()
  for (first, last) in ranges {
    for code in first..=last { all.push(Char.of(code) else panic("it isn't a surrogate")) }
  }

  all
}

// All of them but the tab, the vertical tab and the two line ends.
const controls = characters([(0x0, 0x8), (0xc, 0xc), (0xe, 0x1f), (0x7f, 0x9f)])

const joiners_and_selectors = characters([
  (0x34f, 0x34f),
  (0x180b, 0x180f),
  (0x200c, 0x200d),
  (0x2060, 0x2060),
  (0xfe00, 0xfe0f),
  (0xe0100, 0xe01ef),
])

// `plain` with `extra` at each place in turn.
fn with_inserted(plain: Str, extra: Char) -> List<Text> {
  var spellings: List<Text> = ["{plain}{extra}"]
  for (at, _) in unicode.char_indices(plain) { spellings.push("{plain[..at]}{extra}{plain[at..]}") }

  spellings
}

test "no control character, joiner or selector shows anywhere in a text that has no emoji" {
  (title, body) = ("Pożar #1", " *Dzwoń: 112\n\n\tCO₂")
  for extra in controls + joiners_and_selectors {
    for typed in with_inserted(title, extra) {
      expect reading(typed, body) == Reading { title, body }
    }

    for typed in with_inserted(body + " \n", extra) {
      expect reading(title, typed) == Reading { title, body }
    }
  }
}

test "a vertical tab, U+2028 and U+2029 are spaces, and a tab in a text isn't" {
  gap = each("\u{b}", "\u{2028}", "\u{2029}")
  expect reading("{gap}Gas {gap}leak", "{gap}Cut{gap}it{gap}\n{gap}")
    == Reading { title: "Gas leak", body: " Cut it" }
  expect reading("Gas\tleak", "\tCut\tit") == Reading { title: "Gas leak", body: "\tCut\tit" }
}

test "an emoji keeps its own joiners and selectors, and no others" {
  emoji = each(
    "⚠\u{fe0f}",
    "⚠\u{fe0e}",
    "1\u{fe0f}\u{20e3}",
    "🧑\u{200d}🚒",
    "🧑🏽\u{200d}⚕\u{fe0f}",
    "⛓\u{fe0f}\u{200d}💥",
  )
  expect reading(emoji, "{emoji} {emoji}") == Reading { title: emoji, body: "{emoji} {emoji}" }
  for extra in controls {
    for typed in with_inserted(emoji, extra) { expect reading("Gas", typed).body == emoji }
  }

  doubled = emoji.replace("\u{fe0f}", "\u{fe0f}\u{fe0f}").replace("\u{200d}", "\u{200d}\u{200d}")
  expect reading("Gas", "\u{fe0f}\u{200d}{doubled}\u{fe00}\u{200d}Stop").body == "{emoji}Stop"
}

const pieces: List<Text> = [
  "a",
  "1",
  " ",
  "\n",
  "\r",
  "\u{0}",
  "\u{b}",
  "\u{200d}",
  "\u{fe0f}",
  "\u{fe0e}",
  "\u{20e3}",
  "⚠",
  "🚒",
  "🏽",
]

test "a wording that has been saved once is saved again as it is" (drawn: List<u8>) {
  typed = drawn.map(choice => copy pieces[Int(choice) % pieces.size]).join("")
  saved = reading(typed, typed)
  expect reading(saved.title, saved.body) == saved
}
