// The hidden characters that a keyboard types as part of an emoji.
import unicode

const in_color: Char = '\u{fe0f}'
const joiner: Char = '\u{200d}'
const keycap: Char = '\u{20e3}'

// England's, Scotland's and Wales's are each a black flag, and then a code in hidden letters.
const black_flag = "🏴"

const coded_flags: List<Text> = [
  "🏴\u{e0067}\u{e0062}\u{e0065}\u{e006e}\u{e0067}\u{e007f}",
  "🏴\u{e0067}\u{e0062}\u{e0073}\u{e0063}\u{e0074}\u{e007f}",
  "🏴\u{e0067}\u{e0062}\u{e0077}\u{e006c}\u{e0073}\u{e007f}",
]

// Any hidden character that's left doesn't belong to an emoji.
pub fn without_hidden_parts(text: Str) -> Text {
  var rest = ""
  for grapheme in unicode.graphemes(text) {
    chars = (if coded_flags.has(grapheme) { black_flag } else { grapheme }).chars.list()
    for at, c in chars {
      if at == 0 or not is_hidden_part(chars[at - 1], c, chars.get(at + 1)) { rest.push_char(c) }
    }
  }

  rest
}

fn is_hidden_part(previous: Char, c: Char, next: Char?) -> Bool {
  if c == in_color {
    return is_picture(previous) or (is_key(previous) and next == keycap)
  }

  c == joiner
    and (is_picture(previous) or previous == in_color)
    and next is some(following)
    and is_picture(following)
}

fn is_key(c: Char) -> Bool { c is '0'..='9' | '#' | '*' }

// The first and the last code of each run of emoji, in turn, so every two of these make a range.
const emoji_ranges: List<Int> = unicode.property_ranges("Emoji") else panic("no such property")

// Unicode counts the keys as emoji too, but alone they're plain text.
fn is_picture(c: Char) -> Bool {
  not is_key(c) and emoji_ranges.chunks(2).any(range => range[0] <= Int(c) <= range[1])
}
