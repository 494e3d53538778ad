// Erasing a question's words, in a community that has had several rounds.
import calls { Edit, Seen }
import tasks
import test_tabs { BrowserTab, css, open_tab }
import server/saved_state
import server/scenarios { TestClient, anonymous, becomes_true, kill, start, stored_rows }
import ../share/question { Question, QuestionText }
import ../share/round { Details }
import ./account { joined, signed_in }
import ./ballots
import ./candidates { Candidate }
import ./erasing { about_jo }
import ./helpers/answering {
  as_it_is, decline_as_it_is, decline_one, erase_from_list, erase_on_page, erase_while_merged,
  merge_into, suggested, with_one_key,
}
import ./helpers/reading { download, is_in_a_row, overview, removed, texts_of }
import ./helpers/running {
  asking, ballot_of, cancel_round, cast, close_voting, latest_round, named, open_voting,
  publish_list, publish_vote, start_next, started, three_pick, Votes, with_questions,
}
import ./main { play }
import ./merging
import ./questions
import ./results
import ./review
import ./state { SavedQuestion, SavedRound, State }

// Publishes round 1, which has Q1 to Q12 in that order, and starts round 2 with the same questions.
// Q1 is about Jo, and all three patients picked it.
fn second_round() -> TestClient {
  desk = started()
  desk.send(Server.review.add(1, asking(about_jo)))
  for number in 2..=12 { desk.send(Server.review.add(1, asking("Q{number}"))) }
  publish_vote(desk, Votes { patients: three_pick([about_jo]) })
  start_next(desk, [])
  desk
}

const second_votes = Votes {
  patients: three_pick(["Q8", "Q9", "Q10", "Q11", "Q12"]),
  caregivers: three_pick(["Q2", "Q3", "Q4", "Q5", "Q6"]),
}

fn ten_of(round: Int) -> List<Text> {
  ten = anonymous().send(Server.results.report(round)).outcome.top_ten()
  ten.map(it => Text(it.question.wording.text))
}

fn expect_nothing_of_jo() {
  for round in [1, 2] {
    tab = open_tab("/results/{round}", browser: "library")
    expect tab.count(css(".top-ten .question")) == 10
    expect not download(tab).any(line => line.contains("Jo Example"))
    expect not tab.received_text().contains("Jo Example")
  }

  expect not is_in_a_row("Jo Example")
}

test "words that are erased while a round is collecting leave the earlier list too"
    with scenarios, test_tabs {
  is_merged = each(false, true)
  play(() => {
    desk = second_round()
    visitor = open_tab("/results/1", browser: "phone")
    if is_merged {
      merge_into(desk, [about_jo], "Q2")
      erase_while_merged(desk, about_jo)
    } else {
      decline_one(desk, about_jo, :personal)
    }

    expect becomes_true(5s, () => visitor.texts(css(".top-ten .question"))[0] == removed)
    expect visitor.texts(css("tbody tr:nth-child(1) td"))
      == [removed, "Treatment", "1", "100%", "100.0"]
    publish_vote(desk, second_votes)
    expect_nothing_of_jo()
    kill()
    start([])
    expect_nothing_of_jo()
  })
}

test "declining a question for another reason changes no earlier list" with scenarios {
  play(() => {
    desk = second_round()
    before = anonymous().send(Server.results.report(1))
    decline_one(desk, about_jo, each(:duplicate, :answered, :off_topic))
    expect anonymous().send(Server.results.report(1)) == before
  })
}

test "erasing on either list's page takes the words off both, and what's merged off just its own"
    with scenarios, test_tabs {
  (page, is_merged) = (each(1, 2), each(false, true))
  play(() => {
    desk = second_round()
    if is_merged { merge_into(desk, ["Q7"], about_jo) }
    publish_vote(desk, second_votes)
    erase_on_page(desk, page, about_jo)
    expect_nothing_of_jo()
    expect ten_of(1) == [Text(removed)] + named([2, 3, 4, 5, 6, 7, 8, 9, 10])
    expect ten_of(2) == named([2, 3, 4, 5, 6, 8, 9, 10, 11, 12])
    expect rows_with("Q7") == if is_merged { 1 } else { 2 }
  })
}

test "an earlier list's copy takes along what was merged into it, and that round's copies of those"
    with scenarios {
  play(() => {
    (desk, ann) = (started(), joined("ann"))
    for text in ["A", "B"] { desk.send(Server.review.add(1, asking(text))) }
    for _ in 0..2 { _ = suggested(ann, "C") }
    merge_into(desk, ["C"], "A")
    decline_one(desk, "C", :answered)
    publish_vote(desk, Votes { patients: three_pick(["A"]) })
    start_next(desk, ["C"])
    decline_one(desk, "A", :personal)

    report = anonymous().send(Server.results.report(1))
    expect ten_of(1) == [removed, "B"]
    expect report.merged.get(report.outcome.standings[0].question.id) == 1
    expect texts_of(ann.send(Server.questions.mine(1)).map(it => copy it.question))
      == [removed, removed]
    expect overview(desk) == "B C | "
  })
}

// Counts the questions' own rows that have just these words.
fn rows_with(text: Str) -> Int {
  stored_rows().count(row => row.table == "questions" and row.value.contains("\"{text}\""))
}

test "an open ballot keeps an erased question, and a canceled one loses it with the next erasure"
    with scenarios {
  play(() => {
    desk = second_round()
    open_voting(desk)
    cast(desk, Votes { patients: three_pick([about_jo, "Q2"]) })
    member = signed_in("patients2-0")
    (ballot, picks) =
      (member.send(Server.questions.accepted(2)), member.send(Server.ballots.my_picks(2)))
    erase_from_list(desk, 1, about_jo)
    expect ten_of(1)[0] == removed and ballot[0].wording.text == about_jo
    expect member.send(Server.questions.accepted(2)) == ballot
    expect member.send(Server.ballots.my_picks(2)) == picks

    if each(false, true) { close_voting(desk) }
    cancel_round(desk)
    start_next(desk, [])
    decline_one(desk, about_jo, :personal)
    expect not is_in_a_row("Jo Example")
  })
}

test "a question that's erased can't be read from the canceled round that it came from"
    with scenarios {
  play(() => {
    (coordinator, ann) = (with_questions(1), joined("ann"))
    coordinator.send(Server.review.accept(Seen.of(suggested(ann, "Why does Tom fall?"))))
    open_voting(coordinator)
    cancel_round(coordinator)
    start_next(coordinator, [])
    carried = copy coordinator.send(Server.questions.accepted(2))[1]
    decline_as_it_is(coordinator, carried, :personal)
    expect ballot_of(joined("stranger"), round: 1).is_empty()
    expect ann.send(Server.questions.mine(1)).is_empty()
  })
}

fn expect_what_goes_and_stays(tab: BrowserTab) {
  for words in [
    "The same words are erased in every round, even a canceled one",
    "what was merged into them is erased too, but only in that round",
    "A copy that's waiting or on the ballot stays while its round is collecting or voting",
    "This can't be undone.",
  ] {
    expect tab.has_text(css("dialog"), words)
  }
}

test "each dialog that erases says what goes and what stays" with scenarios, test_tabs {
  play(() => {
    desk = second_round()
    merge_into(desk, ["Q7"], "Q2")
    tab = desk.open_tab("/results/1")
    tab.click("Erase Q3")
    expect_what_goes_and_stays(tab)
    tab.click("Keep it")

    tab.visit("/coordinate")
    tab.click("1 merged suggestion")
    tab.click("Erase Q7")
    expect_what_goes_and_stays(tab)
    tab.click("Keep it")

    tab.click("Decline Q2")
    tab.type("Reason to give its author", "personal")
    expect_what_goes_and_stays(tab)
    expect tab.has_text(css("dialog"), "So will any with the same words. The others keep theirs.")
    tab.type("Reason to give its author", "answered")
    expect not tab.has_text(css("dialog"), "same words")
    tab.click("Decline it")
    expect ten_of(1)[1] == "Q2" and tab.texts(css("#waiting .question")) == ["Q7"]
  })
}

test "a repeat of a rewording in one round is withheld once its words are erased from another"
    with scenarios {
  play(() => {
    (desk, ann) = (with_questions(2), joined("ann"))
    first = suggested(ann, "Why?")
    change = Edit.of(first.wording, asking(about_jo))
    save = with_one_key(ann).new_call(Server.questions.reword(1, first.id, change))
    expect save.send().contains("Jo Example")
    decline_one(desk, about_jo, :off_topic)
    publish_vote(desk, Votes { patients: [["Q1"]] })
    start_next(desk, [about_jo])
    decline_one(desk, about_jo, :personal)
    expect not save.send().contains("Jo Example") and not is_in_a_row("Jo Example")
  })
}

test "a vote is over at its deadline, even if it hasn't been counted yet" {
  (deadline, saved) = (Moment.epoch() + 12h, SavedQuestion.listed(asking(about_jo)))
  (now, expected) = each((deadline - 1ms, about_jo), (deadline, removed[..]))
  var db = State {}, tx = saved_state.fake_tx("cora", now)
  db.rounds.insert(1, SavedRound { details: Details { title: "Again" }, stage: :voting(deadline) })
  db.questions.insert((1, "listed"), saved)
  erasing.erase_everywhere(edit db, edit tx, saved)
  expect db.questions.get((1, "listed"))?.wording.text == expected
}

test "if an erasure races the closing of the next vote, that list has the words whole or not at all"
    with scenarios {
  play(() => {
    desk = second_round()
    open_voting(desk)
    cast(desk, Votes { patients: [[about_jo]] })
    simulate(only: [], () => {
      _ = tasks.map_index(2, i => if i == 0 {
        erase_from_list(desk, 1, about_jo)
      } else {
        close_voting(desk)
      })

      listed = copy desk.send(Server.results.report(2)).outcome.standings[0].question
      expect ten_of(1)[0] == removed and desk.send(Server.questions.accepted(2))[0] == listed
      expect is_in_a_row("Jo Example") == not listed.wording.is_erased_in_place()
    })
  })
}

// ## A slow, plain model of how far an erasure reaches, which shares no code with the server

type Subject = Int where 0 <= it <= 3
type Answer = unanswered | listed | declined | merged(home: Subject)
data Drawn { subject: Subject, answer: Answer, is_retyped: Bool }

// Only the last round can be under way, so an earlier one that's drawn that way is published.
type Progress = collecting | voting | closed | published | canceled | counted_and_canceled
data DrawnRound { rows: [Drawn; 5], progress: Progress }

// A suggestion as it was really answered.
data Asked { question: Question, subject: Subject, answer: Answer, progress: Progress }

fn Progress.is_under_way(self) -> Bool { self is :collecting | :voting }

fn Asked.is_erasable(self) -> Bool {
  match @progress {
    :collecting => @answer is not :declined
    :closed | :published => @answer is :listed
    else => false
  }
}

fn Asked.loses_words(self, chosen: Asked, everything: [Asked]) -> Bool {
  if self == chosen { return true }
  is_answered = @answer is :declined | :merged(_)
  if @progress.is_under_way() { return is_answered and @subject == chosen.subject }
  was_merged_into_it = everything.any(it => {
    (it.question.round, it.subject, it.answer)
      == (@question.round, @subject, Answer.merged(chosen.subject))
  })

  @subject == chosen.subject or (is_answered and was_merged_into_it)
}

// Ann suggests each row. One whose answer can't be given is declined.
fn run_round(desk: TestClient, ann: TestClient, rows: [Drawn], progress: Progress) -> List<Asked> {
  round = latest_round(desk).number
  for row in rows {
    text: QuestionText = if row.is_retyped { "why  {row.subject}." } else { "Why {row.subject}?" }
    _ = suggested(ann, text)
  }

  var asked = List<Asked>()
  for i, question in desk.send(Server.review.waiting(round)) {
    listed = asked.filter(it => it.answer is :listed)
    var answer = rows[i].answer
    if answer is :listed and not listed.any(it => it.subject == rows[i].subject) {
      desk.send(Server.review.accept(Seen.of(question)))
    } else if answer is :merged(subject)
        and listed.first_where(it => it.subject == subject) is some(home) {
      ticked: Seen<List<Candidate>> = Seen.of([as_it_is(desk, question)])
      desk.send(Server.merging.into_listed(round, ticked, Seen.of(as_it_is(desk, home.question))))
    } else if answer is not :unanswered or progress is not :collecting {
      decline_as_it_is(desk, question, :duplicate)
      answer = :declined
    }

    asked.push(Asked { question, subject: rows[i].subject, answer, progress })
  }

  if progress is :collecting { return asked }
  open_voting(desk)
  cast(desk, Votes { patients: [["Q1"]] })
  if progress is not :voting | :canceled { close_voting(desk) }
  if progress is :published { publish_list(desk) }
  if progress is :canceled | :counted_and_canceled { cancel_round(desk) }
  asked
}

fn erase_chosen(desk: TestClient, chosen: Asked) {
  if chosen.progress is not :collecting {
    desk.send(Server.review.erase(chosen.question.round, chosen.question.id))
  } else if chosen.answer is :merged(_) {
    desk.send(Server.review.erase_merged(Seen.of(chosen.question)))
  } else {
    decline_as_it_is(desk, chosen.question, :personal)
  }
}

test "an erasure takes just the words that the model says, from any three rounds" (
  history: [DrawnRound; 3],
  pick: u8,
) with scenarios {
  set_time_limit(5m)
  play(() => {
    (desk, ann) = (with_questions(2), joined("ann"))
    var everything = List<Asked>()
    for i, round in history {
      if i > 0 { start_next(desk, ["Q1", "Q2"], keeps_questions: false) }
      is_too_early = i < 2 and round.progress is :collecting | :voting | :closed
      progress = if is_too_early { Progress.published } else { round.progress }
      everything.append(run_round(desk, ann, round.rows, progress))
    }

    erasable = everything.filter(it => it.is_erasable())
    chosen = erasable.get(pick % max(erasable.size, 1)) else return
    erase_chosen(desk, chosen)

    (rows, outcomes) = (stored_rows("questions"), stored_rows("outcomes"))
    for asked in everything {
      Question { id, round, wording } = asked.question
      keeps_words = not asked.loses_words(chosen, everything)
      row = rows.first_where(it => it.key.contains(id)) else panic("no row is removed")
      expect row.value.contains(wording.text) == keeps_words
      if asked.answer is :listed and outcomes.first_where(it => it.key == "{round}") is some(list) {
        expect list.value.contains(wording.text) == keeps_words
      }
    }
  })
}
