// What's written on one page, which has to fit on one sheet of A4.
import crc

pub const max_lines = 40
const line_length = 80

pub type Title = Text
  where not it.is_blank() and it.char_count() <= 80, "Enter a title of up to 80 characters."

pub type Body = Text
  where not it.is_blank() and lines_used(it) <= max_lines,
    "Enter text that fits on one sheet. If there's more, put the rest on a new page."

// This is just what's printed. Any difference in it reissues the page, so add nothing else.
pub data Content { title: Title, body: Body }

// About how many lines `body` takes when it's printed.
pub fn lines_used(body: Str) -> Int {
  body.trim_end().lines().sum(line => max(1, width(line).ceil_div(line_length)))
}

// Capitals are about half as wide again, and a warning may be written all in them.
fn width(line: Str) -> Int {
  line.char_count() + line.bytes.count(byte => byte is 'A'..='Z') / 2
}

// A short code that's printed on a page, so that a keeper can tell two wordings of it apart.
pub fn check_code(number: Str, content: Content) -> Text {
  sum = crc.crc32(0, "{number}\n{content.title}\n{content.body}")
  Int(sum >> 8).hex(6).upper_ascii()
}
