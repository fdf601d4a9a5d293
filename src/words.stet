// What counts as a word, and when two words are the same one or nearly so.
import text_search
import unicode

pub const max_length = 24

// A word of the pool. It may have hyphens and apostrophes, as "yo-yo" and "o'clock" do.
pub type Word = Text where is_word(it)

// A clue has no punctuation at all, or "hot-dog" would be a way to say two words.
pub type SingleWord = Text where is_single_word(it)

fn is_word(text: Str) -> Bool {
  text.char_count() <= max_length and is_single_word(without_joiners(text))
}

fn is_single_word(text: Str) -> Bool {
  text.char_count() <= max_length
    and text.chars.all(is_word_part)
    and text.chars.any(c => unicode.is_letter(c) or unicode.is_digit(c))
}

// A few letters and marks are invisible, and could pass for a space or disguise a listed word.
fn is_word_part(c: Char) -> Bool {
  (unicode.is_letter(c) or unicode.is_digit(c) or unicode.mark_category(c) is not none)
    and not unicode.is_default_ignorable(c)
}

fn without_joiners(text: Str) -> Text { text.replace("-", "").replace("'", "").replace("’", "") }

// What's left of a word without its capitals, accents, hyphens and apostrophes.
pub fn key(word: Str) -> Text {
  text_search.fold(unicode.fold_full(bare(unicode.nfkc(word))))
}

// Keeps the letters and digits, and the marks that are part of their spelling, as a Hindi vowel is.
// `text_search.fold` only knows the common accents.
fn bare(word: Str) -> Text {
  var kept = "", script = unicode.Script.latin
  for c in word.chars {
    if unicode.mark_category(c) is not none {
      if unicode.script(c) == script and script is not :latin | :greek | :cyrillic | :common {
        kept.push_char(c)
      }
    } else if (unicode.is_letter(c) or unicode.is_digit(c)) and not is_tick(c) {
      kept.push_char(c)
      script = unicode.script(c)
    }
  }

  kept
}

// Unicode counts these as letters, but they're written as apostrophes and accents, as in Hawaiʻi.
fn is_tick(c: Char) -> Bool { c is '\u{2b9}'..='\u{2ff}' | 'Ꞌ' | 'ꞌ' }

pub fn are_same(a: Str, b: Str) -> Bool { key(a) == key(b) }

// The fewest letters or digits that give away a longer word that begins with them.
const min_stem = 3

// Whether the words are the same, or one begins with the other, as "cats" does with "cat". That's
// too close for a clue, but a pool may have both.
pub fn are_too_close(a: Str, b: Str) -> Bool {
  claim if are_same(a, b) { result }

  (one, other) = (key(a), key(b))
  one == other or is_stem(one, other) or is_stem(other, one)
}

fn is_stem(stem: Str, whole: Str) -> Bool {
  whole.starts_with(stem)
    and stem.chars.filter(c => unicode.is_letter(c) or unicode.is_digit(c)).size >= min_stem
}

// Whether no two of the words match.
pub fn are_all_different(listed: [Word]) -> Bool {
  claim result == has_no_repeat(listed)

  var keys = Set<Text>()
  for at, word in listed {
    invariant every k: Text {
      count_of(listed[..at], k) == (if keys.has(k) { 1 } else { 0 })
    }

    if not keys.add(key(word)) {
      prove count_of(listed[..at + 1], key(word)) == 2
      prove count_of(listed, key(word)) >= 2
      return false
    }
  }

  true
}

// No two of the words have the same key.
pub spec fn has_no_repeat(listed: [Word]) -> Bool {
  every k: Text { count_of(listed, k) <= 1 }
}

pub spec fn count_of(listed: [Word], wanted_key: Str) -> Int {
  listed.count(word => key(word) == wanted_key)
}

// A repeat is what `are_same` calls a match, so "Café" and "cafe" are one.
pub proof fn no_repeat_means_no_match(listed: [Word], i: Int, j: Int) {
  require 0 <= i < j < listed.size

  claim if has_no_repeat(listed) { not are_same(listed[i], listed[j]) }

  prove count_of(listed, key(listed[i]))
    == count_of(listed[..j], key(listed[i])) + count_of(listed[j..], key(listed[i]))
}

// Splits what someone typed or pasted, at white space, commas and semicolons.
pub fn split(text: Str) -> List<Text> {
  var pieces = List<Text>()
  for piece in unicode.words(text.replace(",", " ").replace(";", " ")) { pieces.push(piece) }
  pieces
}
