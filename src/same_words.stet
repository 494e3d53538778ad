// Telling whether two questions have the same words, which they do if `words_of` gives the same
// for both. That keeps repeats off a ballot, finds an erasure's copies and matches two lists.
import unicode

// Leaves out what depends on how a question was typed. Other signs stay, since "<5" isn't ">5".
pub fn words_of(text: Str) -> Text {
  var visible = ""
  for char in text.chars {
    if not unicode.is_default_ignorable(char) { visible.push_char(char) }
  }

  key = unicode.name_key(visible)
  (sentence, _) = unicode.split_suffix_where(key, char => char.is_space() or is_closing_mark(char))
  var words = "", previous = CharKind.other, is_after_space = false
  for char in sentence.chars {
    if char.is_space() {
      is_after_space = true
      continue
    }

    kind = kind_of(char)
    if is_after_space and kind == previous and kind is :letter | :digit { words.push(' ') }
    words.push_char(if kind is :quote { '\'' } else { char })
    (previous, is_after_space) = (kind, false)
  }

  words
}

type CharKind = letter | digit | quote | other

// A combining mark is part of a letter. Most words in Hindi end with one.
fn kind_of(char: Char) -> CharKind {
  if is_quote(char) { return :quote }
  if unicode.is_digit(char) { return :digit }
  if unicode.is_letter(char) or unicode.mark_category(char) is not none { :letter } else { :other }
}

const quotation_marks = unicode.property_ranges("Quotation_Mark") else panic("Unicode has it")
const sentence_ends = unicode.property_ranges("Sentence_Terminal") else panic("Unicode has it")

fn is_quote(char: Char) -> Bool {
  match char {
    '`' | '´' => true  // Many keyboards have these where people look for an apostrophe.
    '\u{2bb}'..='\u{2bd}' | '\u{2ee}' => true  // apostrophes that Unicode counts as letters
    '\u{55a}' | '\u{5f3}' | '\u{5f4}' => true  // Armenian's and Hebrew's
    // ornaments
    '\u{275b}'..='\u{2760}' | '\u{276e}' | '\u{276f}' | '\u{1f676}'..='\u{1f678}' => true
    else => is_among(quotation_marks, char)
  }
}

// Whether it's a question mark or a full stop. Unicode lists those along with exclamation marks.
fn is_closing_mark(char: Char) -> Bool {
  match char {
    '!' | '\u{7f9}' | '\u{1944}' | '\u{2e53}' | '\u{fe15}' | '\u{fe57}' | '\u{ff01}' => false
    '‼' | '‽' | '⁈' | '⁉' => false
    ';' => true  // This is Greek's question mark, which `name_key` can't tell from a semicolon.
    '\u{55e}' | '\u{f0d}' | '\u{f0e}' | '\u{2cfe}' => true  // Armenian's, Tibetan's and Coptic's
    '❓' | '❔' => true
    else => is_among(sentence_ends, char)
  }
}

// `ranges` has the first and the last code point of each range, in order.
fn is_among(ranges: [Int], char: Char) -> Bool {
  at = ranges.partition_point(bound => bound < Int(char))
  at % 2 == 1 or ranges.get(at) == Int(char)
}
