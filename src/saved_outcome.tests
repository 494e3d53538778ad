import test_tabs { css, open_tab }
import server/saved_state
import server/scenarios { anonymous, kill, start }
import ../share/outcome { Place }
import ../share/question { Wording }
import ../share/round { Details }
import ./account { signed_in }
import ./comparing { expect_second_page }
import ./helpers/answering { erase_from_list }
import ./helpers/old_release { play_after_upgrade }
import ./helpers/reading { removed }
import ./helpers/running { named }
import ./results
import ./state { SavedQuestion, SavedRound }

// The tables that a published list needs, as the release with version 1 had them.
type WithVersion1 {
  rounds: store.Table<Int, SavedRound> = store.Table(),
  outcomes: store.Table<Int, OutcomeV1> = store.Table(),
  questions: store.Table<(Int, Text), SavedQuestion> = store.Table(),
}

WithVersion1 is store.Tables

WithVersion1 is saved_state.Stored {
  fn rules(_before: WithVersion1, _after: WithVersion1, edit _tx: saved_state.Tx) {}
}

// How many patients and caregivers picked Q1 to Q13, of four each.
const patients: List<u32> = [2, 1, 1, 1, 0, 0, 0, 0, 0, 0, 0, 0, 0]
const caregivers: List<u32> = [0, 1, 0, 0, 2, 1, 1, 0, 0, 0, 0, 0, 0]

// `order` has the questions' numbers, with the highest score first.
fn old_outcome(order: [Int], clinicians: u32) -> OutcomeV1 {
  standings = List.filled_by(order.size, i => {
    number = order[i]
    StandingV1 {
      question: Question {
        id: number.zero_pad(2),
        round: 1,
        wording: Wording { text: "Q{number}", topic: :causes },
      },
      rank: if i < 10 { some(i + 1) } else { none },
      support: Headcount { patients: patients[number - 1], caregivers: caregivers[number - 1] },
      first_choice_of: match number {
        1 => [:patients]
        5 => [:caregivers]
        else => []
      },
      score: none,
    }
  })

  OutcomeV1 { voters: Headcount { patients: 4, caregivers: 4, clinicians }, standings }
}

fn publish(edit db: WithVersion1, now: Moment, outcome: OutcomeV1) {
  (round, details) = (db.rounds.size() + 1, Details { title: "Priorities" })
  db.rounds.insert(round, SavedRound { details, stage: :published(now) })
  for row in outcome.standings {
    db.questions.insert((round, row.question.id), SavedQuestion.listed(row.question.wording))
  }

  db.outcomes.insert(round, outcome)
}

// Its list is of the vote in which one clinician picked Q3, Q6 and Q9.
fn save_one_list(edit db: WithVersion1, edit tx: saved_state.Tx) {
  publish(edit db, tx.now, old_outcome([3, 6, 9, 1, 2, 5, 4, 7, 8, 10, 11, 12], 1))
}

fn save_two_lists(edit db: WithVersion1, edit tx: saved_state.Tx) {
  publish(edit db, tx.now, old_outcome([1, 2, 3, 4, 5, 6, 7, 8, 9, 10, 11, 12], 0))
  var second = old_outcome([3, 2, 12, 13, 1, 4, 5, 6, 7, 8, 9, 10, 11], 0)
  for edit row in second.standings { row.question.round = 2 }
  publish(edit db, tx.now, second)
}

test "two lists that an earlier release published are compared" with scenarios, test_tabs {
  play_after_upgrade(save_two_lists, () => { expect_second_page(open_tab("/results/2")) })
}

test "a list that was published with a lone clinician's picks on top is now unranked"
    with scenarios, test_tabs {
  play_after_upgrade(save_one_list, () => {
    tab = open_tab("/results/1")
    expect tab.texts(css(".top-ten .question")) == named([1, 2, 3, 4, 5, 6, 7, 8, 9, 10])
    expect tab.count(css(".rank")) == 0
    expect tab.has_text(css(".top-ten > li:nth-child(1)"), "Patients' first choice")
    expect tab.has_text(css(".top-ten > li:nth-child(5)"), "Caregivers' first choice")
    expect tab.texts(css("tbody tr:nth-child(2) td"))
      == ["Q2", "Causes and course", "Yes", "25%", "25%"]
    expect tab.texts(css("tbody tr:nth-child(11) td"))
      == ["Q11", "Causes and course", "No", "0%", "0%"]
  })
}

test "a question can be erased from a list that an earlier release published" with scenarios {
  play_after_upgrade(save_one_list, () => {
    var expected = anonymous().send(Server.results.report(1))
    erase_from_list(signed_in("admin"), 1, "Q3")
    kill()
    start([])
    expected.outcome.standings[2].question.wording.text = removed
    expect anonymous().send(Server.results.report(1)) == expected
  })
}

test "an old list keeps its ten and every figure, and its order only if no group was small" {
  clinicians = each(u32(0), 1, 2, 3)
  var saved = old_outcome([12, 1, 2, 5, 3, 4, 6, 7, 8, 9, 11, 10], clinicians)
  if clinicians is 0 | 3 { saved.standings[0].score = 100.0 }
  standings = from_version_1(saved).standings
  order: List<Int> = if clinicians is 1 | 2 {
    [1, 2, 3, 4, 5, 6, 7, 8, 9, 12, 11, 10]
  } else {
    [12, 1, 2, 5, 3, 4, 6, 7, 8, 9, 11, 10]
  }

  expect standings.map(it => Text(it.question.wording.text)) == named(order)
  for i, standing in standings {
    place: Place = if clinicians is 1 | 2 { :listed } else { :ranked(i + 1) }
    expect standing.place == if i < 10 { place } else { :missed }
    expect saved.standings.any(it => {
      (it.question, it.support, it.first_choice_of, it.score)
        == (standing.question, standing.support, standing.first_choice_of, standing.score)
    })
  }
}
