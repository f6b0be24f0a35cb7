// Which characters show, and so whether a title or a reason does. Their types can't ask for that,
// since an earlier release may have saved one that doesn't.
import unicode

pub fn is_legible(text: Str) -> Bool { text.chars.any(c => is_drawn(c)) }

// Whether it's sure to show, so a private-use character isn't, since only some fonts draw it. A
// name may have some that aren't, as names.stet explains.
pub fn is_drawn(c: Char) -> Bool {
  unicode.is_printable(c)
    and not (c.is_space() or unicode.is_default_ignorable(c) or is_blank_by_design(c))
}

// Unicode files these as symbols, letters or marks, but they're meant to be drawn as nothing.
pub table is_blank_by_design(c: Char) -> Bool {
  '\u{2800}'                 => true  // braille with no dots
  '\u{fffc}'                 => true  // stands in for a picture in copied text
  '\u{13441}' or '\u{13442}' => true  // blanks among hieroglyphs
  '\u{16fe4}'                => true  // Khitan's filler
  '\u{1d159}'                => true  // a musical note with no head
  else                       => false
}

expect is_legible(each("?", "\u{200f}نادر", " 稀", "👩\u{200d}💻"))
expect not is_legible(each("", "\u{0}", "\u{ad}\u{a0}", "\u{200e}\u{3000}", "\u{3164}", "\u{2800}"))
expect not is_legible(each("\u{fffc}", "\u{13441}", "\u{13442}", "\u{16fe4}", "\u{1d159}"))
