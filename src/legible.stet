// Whether a title or a reason shows as anything. Their types can't ask for that, since an earlier
// release may have saved one that doesn't.
import unicode

pub fn is_legible(text: Str) -> Bool { text.chars.any(c => is_drawn(c)) }

const braille_blank: Char = '\u{2800}'

fn is_drawn(c: Char) -> Bool {
  unicode.is_printable(c)
    and not (c.is_space() or unicode.is_default_ignorable(c) or c == braille_blank)
}

expect is_legible(each("?", "\u{200f}نادر", " 稀", "👩\u{200d}💻"))
expect not is_legible(each("", "\u{0}", "\u{ad}\u{a0}", "\u{200e}\u{3000}", "\u{3164}", "\u{2800}"))
