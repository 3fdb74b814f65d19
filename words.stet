// Says where words start. Each run of spaces counts as a word, and so does each other sign.

import unicode

// Chinese, Japanese and Thai have no spaces, so without a dictionary, a change of script is the
// best sign of a new word.
type Kind = letter | digit | han | hiragana | katakana | thai | space | sign

// Takes the first code point of each character that a person sees, and returns whether each starts
// a word.
pub fn word_starts(chars: [Char]) -> List<Bool> {
  var starts = List<Bool>(), previous = Kind.sign
  for index, c in chars {
    next = if chars.get(index + 1) is some(after) { kind_of(after) } else { Kind.sign }
    kind = if is_inside_word(previous, c, next) { previous } else { kind_of(c) }
    starts.push(not joins(previous, kind))
    previous = kind
  }

  starts
}

table joins(previous: Kind, kind: Kind) -> Bool {
  :letter or :digit | :letter or :digit => true
  :han              | :han              => true
  :hiragana         | :hiragana         => true
  :katakana         | :katakana         => true
  :thai             | :thai             => true
  :space            | :space            => true
  _                 | _                 => false
}

// Whether a character that would end a word elsewhere is part of this one, as in "can't" or "3.50".
fn is_inside_word(previous: Kind, c: Char, next: Kind) -> Bool {
  match c {
    '\'' | '’' => previous is :letter and next is :letter
    '.' | ',' => previous is :digit and next is :digit
    // The mark for a long vowel, which both kinds of kana use.
    'ー' | 'ｰ' => previous is :hiragana | :katakana
    else => match unicode.category(c) {
      // Invisible hints, such as a soft hyphen, don't end a word. A zero-width space is meant to.
      :format => c != '\u{200b}'
      // A few marks count as characters of their own, as some Burmese vowel signs do.
      :spacing_mark | :nonspacing_mark | :enclosing_mark => previous is not :space
      else => false
    }
  }
}

// Whether it's an accent or an invisible hint, either of which a run of spaces may have in it.
pub fn is_mark_or_hint(c: Char) -> Bool {
  unicode.category(c) is :format | :spacing_mark | :nonspacing_mark | :enclosing_mark
}

fn kind_of(c: Char) -> Kind {
  if c.is_space() { return :space }
  if unicode.is_digit(c) { return :digit }
  match unicode.script(c) {
    :han => :han
    :hiragana => :hiragana
    :katakana => :katakana
    :thai if unicode.is_letter(c) => :thai
    else => if c == '_' or unicode.is_letter(c) { :letter } else { :sign }
  }
}
