// Erasing a question's words, in a community that has had several rounds.
import test_tabs { css, open_tab }
import server/scenarios { TestClient, anonymous, becomes_true, kill, start, stored_rows }
import ../share/question { removed_text }
import ./account { signed_in }
import ./comparing { Bloc, erase, publish_vote, start_next, vote }
import ./main { play }
import ./merging { decline_one, erase_one, merge_into }
import ./questions { asking }
import ./results { named }
import ./review { about_a_liver, is_in_a_row }
import ./rounds { cancel_round, started }
import ./voting { close_voting }
import ./ballots

// Publishes round 1, which has Q1 to Q12 in that order, and starts round 2 with the same questions.
// Q1 is about Jo, and all three patients picked it.
fn second_round() -> TestClient {
  desk = started()
  desk.send(Server.review.add(1, asking(about_a_liver)))
  for number in 2..=12 { desk.send(Server.review.add(1, asking("Q{number}"))) }
  publish_vote(desk, [Bloc { group: :patients, picks: [about_a_liver] }])
  start_next(desk, [])
  desk
}

const second_votes: List<Bloc> = [
  Bloc { group: :patients, picks: ["Q8", "Q9", "Q10", "Q11", "Q12"] },
  Bloc { group: :caregivers, picks: ["Q2", "Q3", "Q4", "Q5", "Q6"] },
]

fn ten_of(round: Int) -> List<Text> {
  ten = anonymous().send(Server.results.report(round)).outcome.top_ten()
  ten.map(it => Text(it.question.wording.text))
}

fn expect_nothing_of_jo() {
  for round in [1, 2] {
    tab = open_tab("/results/{round}", browser: "library")
    tab.click("Download as CSV")
    expect tab.count(css(".top-ten .question")) == 10
    expect not tab.downloads().any(file => file.text().contains("Jo Example"))
    expect not tab.received_text().contains("Jo Example")
  }

  expect not is_in_a_row("Jo Example")
}

test "words that are erased while a round is collecting leave the earlier list too"
    with scenarios, test_tabs {
  is_merged = each(false, true)
  play(() => {
    desk = second_round()
    visitor = open_tab("/results/1", browser: "library")
    if is_merged {
      merge_into(desk, [about_a_liver], "Q2", round: 2)
      erase_one(desk, about_a_liver, round: 2)
    } else {
      decline_one(desk, about_a_liver, :personal, round: 2)
    }

    expect becomes_true(5s, () => visitor.texts(css(".top-ten .question"))[0] == removed_text)
    expect visitor.texts(css("tbody tr:nth-child(1) td"))
      == [removed_text, "Treatment", "1", "100%", "100.0"]
    publish_vote(desk, second_votes)
    expect_nothing_of_jo()
    kill()
    start([])
    expect_nothing_of_jo()
  })
}

test "declining a question for another reason changes no earlier list" with scenarios {
  play(() => {
    desk = second_round()
    before = anonymous().send(Server.results.report(1))
    decline_one(desk, about_a_liver, each(:duplicate, :answered, :off_topic), round: 2)
    expect anonymous().send(Server.results.report(1)) == before
  })
}

test "erasing on either list's page takes the words off both, and what's merged off just its own"
    with scenarios, test_tabs {
  (page, is_merged) = (each(1, 2), each(false, true))
  play(() => {
    desk = second_round()
    if is_merged { merge_into(desk, ["Q7"], about_a_liver, round: 2) }
    publish_vote(desk, second_votes)
    tab = desk.open_tab("/results/{page}")
    tab.click("Erase {about_a_liver}")
    tab.click("Yes, erase it")
    expect_nothing_of_jo()
    expect ten_of(1) == [Text(removed_text)] + named([2, 3, 4, 5, 6, 7, 8, 9, 10])
    expect ten_of(2) == named([2, 3, 4, 5, 6, 8, 9, 10, 11, 12])
    expect rows_with("Q7") == if is_merged { 1 } else { 2 }
  })
}

// Counts the questions' own rows that have just these words.
fn rows_with(text: Str) -> Int {
  stored_rows().count(row => row.table == "questions" and row.value.contains("\"{text}\""))
}

test "an open ballot keeps an erased question, and a canceled one loses it with the next erasure"
    with scenarios {
  play(() => {
    desk = second_round()
    vote(desk, [Bloc { group: :patients, picks: [about_a_liver, "Q2"] }])
    member = signed_in("patients2-0")
    (ballot, picks) =
      (member.send(Server.questions.accepted(2)), member.send(Server.ballots.my_picks(2)))
    erase(desk, 1, about_a_liver)
    expect ten_of(1)[0] == removed_text and ballot[0].wording.text == about_a_liver
    expect member.send(Server.questions.accepted(2)) == ballot
    expect member.send(Server.ballots.my_picks(2)) == picks

    if each(false, true) { close_voting(desk) }
    cancel_round(desk)
    start_next(desk, [])
    decline_one(desk, about_a_liver, :personal, round: 3)
    expect not is_in_a_row("Jo Example")
  })
}
