// Whether a name has something in it that other players can see.
import unicode

// Whether it has a visible letter, digit or emoji.
pub fn is_readable(name: Str) -> Bool {
  name.chars.any(c => is_drawn(c) and (unicode.is_letter(c) or unicode.is_digit(c) or is_emoji(c)))
    or ["#\u{fe0f}\u{20e3}", "*\u{fe0f}\u{20e3}"].any(keycap => name.contains(keycap))
}

// Being a letter isn't enough, since Unicode counts Hangul's fillers and two blanks as letters.
fn is_drawn(c: Char) -> Bool { not unicode.is_default_ignorable(c) and not is_blank(c) }

// A Braille cell and two hieroglyphs, which look like spaces though Unicode doesn't count them so.
pub fn is_blank(c: Char) -> Bool { c is '\u{2800}' | '\u{13441}' | '\u{13442}' }

// The first and last code point of each range.
const emoji_ranges = unicode.property_ranges("Emoji") else panic("Unicode has that property")

// Unicode lists # and * as well, but they're only emoji on a keycap.
fn is_emoji(c: Char) -> Bool {
  c is not '#' | '*' and emoji_ranges.chunks(2).any(range => range[0] <= Int(c) <= range[1])
}
