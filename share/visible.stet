// A page's text without the differences that can't be seen on paper, so that those don't reissue
// it. This is what's saved, so it's also what the editor measures.
import unicode
import ./sheet { Content }

pub fn text(title: Str, body: Str) -> (Text, Text) {
  lines = body.lines().map(line => visible_line(line))
  (unicode.trim(visible_line(title)).words().list().join(" "), lines.join("\n").trim_end())
}

pub fn reads_the_same(one: Content, other: Content) -> Bool {
  text(one.title, one.body) == text(other.title, other.body)
}

const joiner = '\u{200d}'

fn visible_line(line: Str) -> Text {
  shown = unicode.nfc(unicode.split_where(line, is_invisible).join(""))
  unicode.split_suffix_where(shown, it => it.is_space() or it == joiner).0
}

// A joiner or a variation selector isn't seen itself, but changes how an emoji is drawn.
fn is_invisible(character: Char) -> Bool {
  unicode.is_default_ignorable(character)
    and character != joiner
    and character is not '\u{fe00}'..='\u{fe0f}'
}
