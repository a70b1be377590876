// A page's text without the differences that can't be seen on paper, so that those don't reissue
// it. This is what's saved, so it's also what the editor measures.
import unicode
import ./sheet { Content }

// How a title and a text read. Unlike a Content's, they may be blank or too long.
pub data Reading { title: Text, body: Text }

pub fn reading(title: Str, body: Str) -> Reading {
  Reading {
    title: unicode.trim(visible_line(title)).words().list().join(" "),
    body: body.lines().map(line => visible_line(line)).join("\n").trim_end(),
  }
}

// This is the one test of whether two wordings read the same. A search among several calls it
// directly, so that what it's looking for is only read once.
pub fn Reading.matches(self, wording: Content) -> Bool {
  self == reading(wording.title, wording.body)
}

pub fn reads_the_same(one: Content, other: Content) -> Bool {
  reading(one.title, one.body).matches(other)
}

fn visible_line(line: Str) -> Text {
  var shown = "", gap = Gap {}
  for character in line.chars {
    match character {
      '\u{200d}' => gap.has_joiner = true
      '\u{fe0e}' | '\u{fe0f}' if gap.selector is none and not gap.has_joiner =>
        gap.selector = character
      _ if is_dropped(character) => {}
      else => {
        next = if character is '\u{b}' | '\u{2028}' | '\u{2029}' { ' ' } else { character }
        gap.add_emoji_parts(edit shown, next)
        shown.push_char(next)
        gap = Gap { previous: next }
      }
    }
  }

  gap.add_emoji_parts(edit shown, ' ')
  unicode.split_suffix_where(unicode.nfc(shown), it => it.is_space()).0
}

fn is_dropped(character: Char) -> Bool {
  unicode.is_default_ignorable(character)
    or (unicode.category(character) == :control and character is not '\t' | '\n' | '\u{b}' | '\r')
}

// The variation selector and the joiner that have come since the last character that's shown.
data Gap { previous: Char = ' ', selector: Char? = none, has_joiner: Bool = false }

// Neither is seen itself, but in an emoji they change how it's drawn.
fn Gap.add_emoji_parts(self, edit shown: Text, next: Char) {
  if @selector is some(selector) {
    is_keycap = @previous is '0'..='9' | '#' | '*' and next == '\u{20e3}'
    if is_keycap or is_picture(@previous) { shown.push_char(selector) }
  }

  is_skin_tone = @previous is '\u{1f3fb}'..='\u{1f3ff}'
  if @has_joiner and (is_skin_tone or is_picture(@previous)) and is_picture(next) {
    shown.push_char('\u{200d}')
  }
}

// The first and the last character of each range.
const pictures: List<Int> =
  unicode.property_ranges("Extended_Pictographic") else panic("Unicode has that property")

fn is_picture(character: Char) -> Bool {
  code = Int(character)
  at = pictures.partition_point(it => it < code)
  at % 2 == 1 or pictures.get(at) == code
}
