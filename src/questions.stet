// Suggesting questions, and reading the ones that have been accepted.
import calls { Edit, Seen }
import unicode
import server/backend { Tx, User }
import ../share/question { isolated, Question, Status, Wording }
import ../share/round { suggestions_closed }
import ./access
import ./rounds
import ./state { SavedQuestion, State }
import ./true_count

// This keeps one member from burying the coordinators, who have to answer every suggestion.
// They can have more, if some come back from a merge.
const max_waiting = 10

// `home` is the question that it's merged into, if it is.
pub data Suggestion { question: Question, status: Status, home: Question? }

export query accepted(_: User, db: State, round: Int) -> List<Question> {
  claim succeeds
    and if db.rounds.row(round)?.stage == :canceled {
      result.is_empty()
    } else {
      true_count.are_on_the_ballot(result, db, round)
    }

  if not access.shows_questions(db, round) { return [] }
  db.on_the_ballot(round)
}

export query mine(user: User, db: State, round: Int) -> List<Suggestion> {
  claim succeeds and every suggestion in result {
    db.questions.row((round, suggestion.question.id)) is some(saved)
      and saved.author_id == user.id
      and saved.wording == suggestion.question.wording
      and saved.status == suggestion.status
  }

  // The only other words that it gives are the current ones of each merged suggestion's home.
  claim succeeds and every suggestion in result {
    match suggestion.status {
      :merged(home_id) =>
        suggestion.home == db.questions.row((round, home_id))?.shown(round, home_id)
      else => suggestion.home is none
    }
  }

  if not access.shows_questions(db, round) { return [] }
  access.own_questions(db, user, round).map(((id, saved)) => Suggestion {
    question: saved.shown(round, id),
    status: saved.status,
    home: match saved.status {
      :merged(home_id) => db.questions.get((round, home_id))?.shown(round, home_id)
      else => none
    },
  })
}

export mutation suggest(user: User, edit db: State, edit tx: Tx, round: Int, wording: Wording) {
  check_taking_suggestions(db, round)
  check_not_listed(db, round, wording)
  waiting = access.own_questions(db, user, round).count(((_, saved)) => saved.status is :waiting)
  if waiting >= max_waiting {
    fail calls.invalid(
      "You have {waiting} suggestions waiting. You can add more once they've been read."
    )
  }

  db.questions.insert((round, tx.new_id()), SavedQuestion { author_id: user.id, wording })
}

export mutation reword(
  user: User,
  edit db: State,
  round: Int,
  id: Text,
  change: Edit<Wording>,
) -> Wording {
  var saved = access.own_question(db, user, round, id)
  check_taking_suggestions(db, round)
  if saved.status is not :waiting {
    fail calls.invalid("A coordinator has already answered that suggestion, so it can't change.")
  }

  saved.wording = change.over(saved.wording)
  db.questions.put((round, id), saved)
  saved.wording
}

export mutation withdraw(user: User, edit db: State, seen: Seen<Question>) {
  Question { round, id, .. } = seen.value
  saved = access.own_question(db, user, round, id)
  check_collecting(db, round)
  if saved.status is :accepted {
    fail calls.invalid("That question has been accepted, so only a coordinator can remove it.")
  }

  seen.check_unchanged(saved.shown(round, id))
  db.questions.remove((round, id))
}

pub fn check_collecting(db: State, round: Int) {
  if rounds.find(db, round).stage is not :collecting {
    fail calls.invalid("This round has stopped collecting questions, so they can't change now.")
  }
}

fn check_taking_suggestions(db: State, round: Int) {
  check_collecting(db, round)
  if rounds.find(db, round).are_suggestions_stopped { fail calls.invalid(suggestions_closed) }
}

// A question that's listed twice would split its votes. `except` is this one's id, if it has one.
pub fn check_not_listed(db: State, round: Int, wording: Wording, except: Str = "") {
  words = words_of(wording.text)
  listed = db.questions_with(round, :accepted)
  if listed.any(other => other.id != except and words_of(other.wording.text) == words) {
    fail calls.invalid("That question is already on the ballot.")
  }
}

// An earlier release's test was narrower, so a ballot that it began, or that's copied from one of
// its ballots, may have the same words twice.
pub fn check_no_repeats(listed: [Question]) {
  claim succeeds == every i, one in listed {
    every j, other in listed {
      i == j or words_of(one.wording.text) != words_of(other.wording.text)
    }
  }

  var by_words = Map<Text, Text>()
  for done, question in listed {
    invariant every key: Text {
      by_words.has(key) == listed[..done].any(it => words_of(it.wording.text) == key)
    }

    invariant listed[..done].all_distinct(it => words_of(it.wording.text))

    (text, words) = (question.wording.text, words_of(question.wording.text))
    if by_words.get(words) is some(first) {
      fail calls.invalid(
        "“{isolated(first)}” and “{isolated(text)}” have the same words, and would split their votes. Merge, reword or decline one of them first."
      )
    }

    by_words[words] = text
  }
}

// ## Telling whether two questions have the same words

// Leaves out what depends on how a question was typed. Other signs stay, since "<5" isn't ">5".
pub fn words_of(text: Str) -> Text {
  var visible = ""
  for char in text.chars {
    if not unicode.is_default_ignorable(char) { visible.push_char(char) }
  }

  key = unicode.name_key(visible)
  (sentence, _) = unicode.split_suffix_where(key, char => char.is_space() or is_closing_mark(char))
  var words = "", previous = CharKind.other, is_after_space = false
  for char in sentence.chars {
    if char.is_space() {
      is_after_space = true
      continue
    }

    kind = kind_of(char)
    if is_after_space and kind == previous and kind is :letter | :digit { words.push(' ') }
    words.push_char(if kind is :quote { '\'' } else { char })
    (previous, is_after_space) = (kind, false)
  }

  words
}

type CharKind = letter | digit | quote | other

// A combining mark is part of a letter. Most words in Hindi end with one.
fn kind_of(char: Char) -> CharKind {
  if is_quote(char) { return :quote }
  if unicode.is_digit(char) { return :digit }
  if unicode.is_letter(char) or unicode.mark_category(char) is not none { :letter } else { :other }
}

const quotation_marks = unicode.property_ranges("Quotation_Mark") else panic("Unicode has it")
const sentence_ends = unicode.property_ranges("Sentence_Terminal") else panic("Unicode has it")

fn is_quote(char: Char) -> Bool {
  match char {
    '`' | '´' => true  // Many keyboards have these where people look for an apostrophe.
    '\u{2bb}'..='\u{2bd}' | '\u{2ee}' => true  // apostrophes that Unicode counts as letters
    '\u{55a}' | '\u{5f3}' | '\u{5f4}' => true  // Armenian's and Hebrew's
    // ornaments
    '\u{275b}'..='\u{2760}' | '\u{276e}' | '\u{276f}' | '\u{1f676}'..='\u{1f678}' => true
    else => is_among(quotation_marks, char)
  }
}

// Whether it's a question mark or a full stop. Unicode lists those along with exclamation marks.
fn is_closing_mark(char: Char) -> Bool {
  match char {
    '!' | '\u{7f9}' | '\u{1944}' | '\u{2e53}' | '\u{fe15}' | '\u{fe57}' | '\u{ff01}' => false
    '‼' | '‽' | '⁈' | '⁉' => false
    ';' => true  // This is Greek's question mark, which `name_key` can't tell from a semicolon.
    '\u{55e}' | '\u{f0d}' | '\u{f0e}' | '\u{2cfe}' => true  // Armenian's, Tibetan's and Coptic's
    '❓' | '❔' => true
    else => is_among(sentence_ends, char)
  }
}

// `ranges` has the first and the last code point of each range, in order.
fn is_among(ranges: [Int], char: Char) -> Bool {
  at = ranges.partition_point(bound => bound < Int(char))
  at % 2 == 1 or ranges.get(at) == Int(char)
}
