// The size of type that keeps a page on one sheet.
//
// The limit in sheet.stet counts characters, and some are far wider than others. It can't be
// made stricter, since pages that were published under it have to stay valid.

// In points. The height is what's left of a sheet by its footer and the longest title.
const text_width = 480.0
const text_height = 600.0
pub const usual_size = 10.5
const smallest_size = 8.0  // These sheets are read by cap lamp.

// As in site/src/page_views.css.
const line_height = 1.35

// A new wording has to be. One from an older release may not be, and prints as small as it needs
// to.
pub fn is_legible(body: Str) -> Bool { type_size(body) >= smallest_size }

// In points.
pub fn type_size(body: Str) -> F64 {
  lines = body.lines().map(line => line.split(' ').list().map(word => word_width(word)))
  var size = usual_size
  while F64(lines.sum(words => row_count(words, text_width / size))) * size * line_height
      > text_height {
    size *= 0.95
  }

  size
}

// How many rows a line is wrapped into. Widths are in ems.
fn row_count(word_widths: [F64], row_width: F64) -> Int {
  var rows = 1, used = 0.0
  for width in word_widths {
    if used > 0.0 and used + width > row_width {
      rows += 1
      used = 0.0
    }

    // A word that's wider than a row may be broken early, as at a hyphen.
    used += width
    while used > row_width {
      rows += 1
      used -= row_width / 2.0
    }

    used += max_width(' ')
  }

  rows
}

fn word_width(word: Str) -> F64 {
  var width = 0.0
  for character in word.chars { width += max_width(character) }
  width
}

// The most that a character takes in Arial, in ems. The last case is for those from other fonts.
fn max_width(character: Char) -> F64 {
  match character {
    ' ' | '\u{a0}' | '!' | ',' | '.' | '/' | ':' | ';' | 'I' | 'f' | 'i' | 'j' | 'l' | 'ł' | 't' =>
      0.28
    '(' | ')' | '-' | 'r' => 0.34
    'M' | 'W' | 'm' | '%' | '@' | '…' | '—' => 1.02
    'A'..='Z' | 'Ą' | 'Ć' | 'Ę' | 'Ł' | 'Ń' | 'Ó' | 'Ś' | 'Ź' | 'Ż' | 'w' | '&' => 0.78
    'a'..='z' | 'ą' | 'ć' | 'ę' | 'ń' | 'ó' | 'ś' | 'ź' | 'ż' => 0.56
    '0'..='9' | '_' | '„' | '”' | '–' | '•' | '°' => 0.56
    '!'..='~' => 0.59
    '\u{2500}'..='\u{259f}' => 0.78      // for drawing boxes
    '\t' | '\u{a1}'..='\u{52f}' => 1.06  // up to the end of Cyrillic
    else => 1.5
  }
}
