// A letter to be added is a plain letter with an accent, which suggests where it should go.
import unicode

// `mark` is Unicode's combining mark, and `glyph` shows the accent by itself. `sign` is the
// everyday character that looks most like it. A dead key takes over `dead_sign`, which differs
// where the sign is too common to give up.
pub table Accent | label: Str      | mark: Char? | glyph: Char | sign: Char | dead_sign: Char {
  acute          | "acute"         | '\u{301}'   | '´'         | '\''       | '\''
  grave          | "grave"         | '\u{300}'   | '`'         | '`'        | '`'
  circumflex     | "circumflex"    | '\u{302}'   | '^'         | '^'        | '^'
  diaeresis      | "diaeresis"     | '\u{308}'   | '¨'         | '"'        | '"'
  tilde          | "tilde"         | '\u{303}'   | '~'         | '~'        | '~'
  cedilla        | "cedilla"       | '\u{327}'   | '¸'         | ','        | '\''
  comma          | "comma below"   | '\u{326}'   | ','         | ','        | ';'
  ogonek         | "ogonek"        | '\u{328}'   | '˛'         | ';'        | ';'
  caron          | "caron"         | '\u{30c}'   | 'ˇ'         | '<'        | '<'
  breve          | "breve"         | '\u{306}'   | '˘'         | '('        | '['
  macron         | "macron"        | '\u{304}'   | '¯'         | '-'        | '_'
  ring           | "ring"          | '\u{30a}'   | '˚'         | '*'        | '*'
  dot            | "dot"           | '\u{307}'   | '˙'         | '.'        | '>'
  double_acute   | "double acute"  | '\u{30b}'   | '\u{02dd}'  | '='        | '='
  other          | "other letters" | none        | '/'         | '/'        | '/'
}

// The two cases of a letter share a key. A sign such as ¿ counts as a letter with no capital.
pub data Letter { small: Char, capital: Char?, base: Char, accent: Accent }

// The letters whose keys don't hold the two cases that Unicode gives. All that's special is here.
//
// ẞ is the true capital of ß, but German is mostly written without it. So ß has that capital only
// where it's asked for, and then the two are shown as any letter's cases are.
//
// Turkish ı and İ share a key, since other keyboards lack just those. But they aren't each other's
// cases, so they're never shown as a pair. Their true other cases, I and i, are their `mates`.
table Oddity | small: Char | capital: Char | base: Char | accent: Accent | mates: (Char, Char)? {
  sharp_s    | 'ß'         | 'ẞ'           | 's'        | :other         | none
  dotless_i  | 'ı'         | 'İ'           | 'i'        | :dot           | ('I', 'i')
}

fn Oddity.has_rare_capital(self) -> Bool { self == :sharp_s }

fn Letter.oddity(self) -> Oddity? { Oddity.all.first_where(it => it.small == @small) }

// The letter that has this character as one of its cases.
pub fn Letter.of(character: Char) -> Letter {
  if Oddity.all.first_where(it => character == it.small or character == it.capital) is some(odd) {
    capital = if odd.has_rare_capital() and character == odd.small { none } else { odd.capital }
    return Letter { small: odd.small, capital, base: odd.base, accent: odd.accent }
  }

  lower = unicode.lower_char(character)
  small = if unicode.upper_char(lower) == character { lower } else { character }
  upper = unicode.upper_char(small)
  parts = unicode.nfd("{small}").char_list()
  Letter {
    small,
    capital: if upper == small { none } else { upper },
    base: plain_form(parts[0]),
    accent: accent_with(parts[parts.size - 1]),
  }
}

pub fn Letter.cases(self) -> List<Char> {
  if @capital is some(capital) { [@small, capital] } else { [@small] }
}

// The character that asks for this letter, with all of its cases.
pub fn Letter.spelling(self) -> Char {
  if @oddity()?.has_rare_capital() == true { @capital else @small } else { @small }
}

// The letter's rows on the chart, each of which is a small letter with its true capital.
pub fn Letter.pairs(self) -> List<(Char, Char?)> {
  (capital, small) = @oddity()?.mates else return [(@small, @capital)]
  [(@small, capital), (small, @capital)]
}

// Whether these are truly one letter's two cases, so that a key need show only one of them.
pub fn are_cases(small: Char, capital: Char) -> Bool {
  unicode.upper_char(small) == capital
    or Oddity.all.any(it => it.small == small and it.capital == capital and it.mates is none)
}

// Whether one of these is this letter, with every case that it has.
pub fn Letter.is_among(self, letters: [Letter]) -> Bool {
  letters.any(other => other.small == @small and (@capital is none or other.capital == @capital))
}

fn accent_with(mark: Char) -> Accent {
  Accent.all.first_where(accent => accent.mark == mark) else :other
}

// Unicode doesn't take these apart, so here's the plain character that each is most like.
table plain_form(character: Char) -> Char {
  'æ'                      => 'a'
  'ð' or 'đ'               => 'd'
  '€' or 'ə'               => 'e'
  'ħ'                      => 'h'
  'ł' or '£'               => 'l'
  'ŋ'                      => 'n'
  'ø' or 'œ' or 'º' or '°' => 'o'
  'þ'                      => 't'
  '¿'                      => '?'
  '¡'                      => '!'
  '«'                      => '<'
  '»'                      => '>'
  '‘' or '’'               => '\''
  '“' or '”' or '„'        => '"'
  '–' or '—'               => '-'
  '·' or '…'               => '.'
  else                     => character
}

const braille_blank = '\u{2800}'

// Whether a character could be printed on a key. Every keyboard has a space bar already.
pub fn is_addable(character: Char) -> Bool {
  // Unicode counts a few blanks as letters or symbols.
  if unicode.is_default_ignorable(character) or character == braille_blank { return false }
  unicode.is_letter(character)
    or unicode.is_punctuation_or_symbol(character)
    or unicode.category(character) is :decimal_number | :letter_number | :other_number
}

// A character that would be invisible is named by its number.
pub fn character_name(character: Char) -> Text {
  if is_addable(character) { "{character}" } else { "U+{u32(character).hex(4).upper_ascii()}" }
}

pub fn character_names(characters: [Char]) -> Text { characters.map(character_name).join(" ") }

// Each character once, after any separate accents have been joined to their letters.
fn characters_in(text: Str) -> List<Char> { Set.of(unicode.nfc(text).char_list()).keys() }

// The different letters in a text, in the order that they first appear.
pub fn letters_in(text: Str) -> List<Letter> {
  claim are_distinct(result)

  merged(characters_in(text).filter(is_addable).map(Letter.of))
}

// What letters_in passes over, apart from the white space between letters.
pub fn refused_in(text: Str) -> List<Char> {
  characters_in(text).filter(character => not is_addable(character) and not character.is_space())
}

// A letter is known by its small case.
pub spec fn are_distinct(letters: [Letter]) -> Bool {
  every a in letters {
    every b in letters { a.small != b.small or a == b }
  }
}

// Each letter once, where it first appears. It has its capital if any of its appearances does.
pub fn merged(letters: [Letter]) -> List<Letter> {
  claim are_distinct(result)
  claim every letter in result { letters.has(letter) }

  var by_small = Map<Char, Letter>()
  for letter in letters {
    invariant every small, known in by_small { known.small == small and letters.has(known) }

    if letter.capital is not none or not by_small.has(letter.small) {
      by_small[letter.small] = letter
    }
  }

  by_small.values()
}
