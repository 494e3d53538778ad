import ../share/question { QuestionText, Wording }
import ./helpers/running { asking }
import ./repeats { check_not_listed }
import ./state { SavedQuestion, State }

fn is_refused_beside(listed: QuestionText, other: QuestionText) -> Bool {
  var db = State {}
  db.questions.insert((1, "first"), SavedQuestion.listed(asking(listed)))
  check_not_listed(db, 1, asking(other)) catch _ { return true }
  false
}

const same_pairs: List<(QuestionText, QuestionText)> = [
  (`What causes "flares"?`, "What causes 'flares'?"),
  ("Hilft „Pacing“?", `Hilft "Pacing"?`),
  ("Le « pacing » aide-t-il ?", `Le "pacing" aide-t-il?`),
  ("Is diet/exercise useful?", "Is diet / exercise useful?"),
  ("Is 5 mg enough?", "Is 5mg enough?"),
  ("原因是什么？", "原因是什么"),
  ("ما هو السبب؟", "ما هو السبب"),
]

const different_pairs: List<(QuestionText, QuestionText)> = [
  ("Is 1.5 mg safe?", "Is 15 mg safe?"),
  ("Take 1 5 mg dose?", "Take 15 mg dose?"),
  ("Is it a typical pain?", "Is it atypical pain?"),
]

test "quotes, closing marks and spaces don't make a new question, unless they change what it says" {
  for (listed, other) in same_pairs { expect is_refused_beside(listed, other) }
  for (listed, other) in different_pairs { expect not is_refused_beside(listed, other) }
}

table Word       | plain: Str | otherwise: Str {
  does_not       | "doesn't"  | "Doesn’t"
  quoted         | "\"rest\"" | "“REST”"
  cafe           | "café"     | "cafe\u{301}"
  medicine       | "medicine" | "medi\u{ad}cine"
  under_five     | "<5"       | "<5"
  over_five      | ">5"       | ">5"
  fifteen        | "15"       | "15"
  one_and_a_half | "1.5"      | "1.5"
}

table Gap   | text: Str {
  space     | " "
  doubled   | "  "
  line      | "\r\n"
  no_break  | "\u{a0}"
  invisible | " \u{200b}"
}

table Ending | text: Str {
  bare       | ""
  mark       | "?"
  spaced     | " ? "
  full_stop  | "."
}

data Typed { word: Word, is_plain: Bool, gap: Gap }

fn typed_out(words: [Typed], ending: Ending) -> Wording {
  spelled = words.map(it => {
    Text("{it.gap.text}{if it.is_plain { it.word.plain } else { it.word.otherwise }}")
  })

  asking("Why{spelled.join("")}{ending.text}")
}

type Phrase = List<Typed> where it.size <= 8

test "a question counts as listed just if it has the same words, however they were typed" (
  listed: Phrase,
  other: Phrase,
  endings: (Ending, Ending),
) {
  var db = State {}
  db.questions.insert((1, "first"), SavedQuestion.listed(typed_out(listed, endings.0)))
  retyped = listed.map(it => Typed { word: it.word, is_plain: true, gap: :space })
  expect check_not_listed(db, 1, typed_out(retyped, endings.1)) fails _
  if other.map(it => it.word) != listed.map(it => it.word) {
    expect check_not_listed(db, 1, typed_out(other, endings.1)) succeeds
  }
}

// ## Any script

type Kind = letters | digits | sign | quote

// What's written, apart from how it's typed. Hindi's vowels and Thai's tones are combining marks.
table Piece | kind: Kind | text: Str {
  latin     | :letters   | "a"
  accented  | :letters   | "é"
  arabic    | :letters   | "هو"
  chinese   | :letters   | "因"
  hindi     | :letters   | "का"
  thai      | :letters   | "ไม่"
  five      | :digits    | "5"
  ten       | :digits    | "١٠"
  slash     | :sign      | "/"
  under     | :sign      | "<"
  point     | :sign      | "."
  quote     | :quote     | "'"
}

const quote_styles = "'\"‘’“”‚„«»‹›「」『』\u{ff02}＇ʼ׳\u{05f4}`´"
const closing_marks = "?.？。．｡؟۔।॥։።፧\u{37e};"

data Written { piece: Piece, style: u8, gap_before: Gap? }

data Sentence { pieces: List<Written>, closings: List<(Gap?, u8)> }
  where pieces.size <= 6 and closings.size <= 2

fn one_from(marks: Str, style: u8) -> Char { marks.chars.list()[style % marks.char_count()] }

// It begins and ends with a sign that's none of the pieces, apart from its closing marks.
fn Sentence.typed(self) -> QuestionText {
  var text = "("
  for it in @pieces {
    text.add(it.gap_before?.text else "")
    text.add(if it.piece is :quote { "{one_from(quote_styles, it.style)}" } else { it.piece.text })
  }

  text.add(")")
  for (gap, style) in @closings {
    text.add("{gap?.text else ""}{one_from(closing_marks, style)}")
  }

  text
}

// Each piece, and whether a space that counts comes before it.
fn Sentence.meaning(self) -> List<(Piece, Bool)> {
  List.filled_by(@pieces.size, i => {
    Written { piece, gap_before, .. } = @pieces[i]
    is_between_alike = i > 0 and @pieces[i - 1].piece.kind == piece.kind
    (piece, gap_before is not none and is_between_alike and piece.kind is :letters | :digits)
  })
}

// The second is the first, typed afresh and with at most one piece changed.
test "two questions are the same just if they differ in quotes, closing marks and idle spaces" (
  first: Sentence,
  retyping: Sentence,
  change: (u8, Piece)?,
) {
  var pieces = copy first.pieces
  for i, other in retyping.pieces {
    if i < pieces.size { pieces[i] = Written { ..other, piece: pieces[i].piece } }
  }

  if change is some((at, piece)) and at < pieces.size { pieces[at].piece = piece }
  second = Sentence { pieces, closings: retyping.closings }
  expect is_refused_beside(first.typed(), second.typed()) == (first.meaning() == second.meaning())
}

test "all that Unicode calls a quotation mark is one mark" {
  ranges = unicode.property_ranges("Quotation_Mark") else panic("it's one of Unicode's properties")
  for range in ranges.chunks(2) {
    for code in range[0]..=range[1] { expect words_of("it{Char(code)}s") == words_of("it's") }
  }
}

test "an exclamation mark counts, and so does a question mark that doesn't close the question" {
  expect words_of(each("Why!", "Why！", "Why?!", "¿Why?", "Wh?y", "\"Why?\"")) != words_of("Why?")
}

// How words were compared before the test took in every script.
fn narrower_words_of(text: Str) -> Text {
  visible = text.chars.list().filter(char => not unicode.is_default_ignorable(char))
  var plain = visible.map(char => Text("{char}")).join("")
  for (curly, straight) in [("‘", "'"), ("’", "'"), ("“", "\""), ("”", "\"")] {
    plain = plain.replace(curly, straight)
  }

  (sentence, _) = unicode.split_suffix_where(plain, char => char is '?' | '.' or char.is_space())
  unicode.name_key(unicode.words(sentence).join(" "))
}

test "words that the first, narrower test took to be the same still are" (
  start: Text,
  middle: Sentence,
  end: Text,
) {
  text = "{start}{middle.typed()}{end}"
  expect words_of(narrower_words_of(text)) == words_of(text)
}
