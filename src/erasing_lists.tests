// Erasing a question from a list, once its voting has closed.
import calls { Edit, Seen }
import tasks
import test_tabs { css, open_tab }
import server/scenarios { TestClient, anonymous, becomes_true, kill, start, wait }
import ../share/outcome { Outcome }
import ./account { joined }
import ./erasing { about_jo }
import ./helpers/answering {
  decline_as_it_is, erase_from_list, erase_on_page, merge_into_new, suggested, with_one_key,
}
import ./helpers/example { cast_and_close, Example, example_vote }
import ./helpers/reading { download, is_in_a_row, overview, removed, texts_of }
import ./helpers/running {
  asking, ballot_of, cancel_round, cast, close_voting, hold_vote, named, on_ballot, open_voting,
  publish_list, start_next, started, three_pick, Votes, with_questions,
}
import ./main { play }
import ./merging
import ./questions
import ./results
import ./review

// Opens a vote on Q1 to Q12, casts its ballots, and returns its coordinator and Ann. Q2 is hers,
// and is about Jo. The ten will be Q2, Q5, Q1, Q3, Q4 and Q6 to Q10.
fn vote_about_jo() -> (TestClient, TestClient) {
  (coordinator, ann) = (with_questions(1), joined("ann"))
  coordinator.send(Server.review.accept(Seen.of(suggested(ann, about_jo))))
  for number in 3..=12 { coordinator.send(Server.review.add(1, asking("Q{number}"))) }
  open_voting(coordinator)
  votes = Votes { patients: three_pick([about_jo]), caregivers: three_pick([about_jo, "Q5"]) }
  cast(coordinator, votes)
  (coordinator, ann)
}

test "personal details can be taken off a published list" with scenarios, test_tabs {
  play(() => {
    (coordinator, _) = vote_about_jo()
    close_voting(coordinator)
    publish_list(coordinator)
    visitor = open_tab("/results/1", browser: "library")
    expect visitor.texts(css(".top-ten .question"))[0] == about_jo

    erase_on_page(coordinator, 1, about_jo)
    expect becomes_true(5s, () => visitor.texts(css(".top-ten .question"))[0] == removed)
    expect not visitor.screen().contains("Jo Example")
  })
}

fn outcome_for(reader: TestClient) -> Outcome { reader.send(Server.results.report(1)).outcome }

test "an erased question keeps its place and figures in the list, chart, table and spreadsheet"
    with scenarios, test_tabs {
  play(() => {
    (coordinator, ann) = vote_about_jo()
    close_voting(coordinator)
    publish_list(coordinator)
    var expected = outcome_for(ann)
    for text in [about_jo, "Q12"] { erase_on_page(coordinator, 1, text) }
    kill()
    start([])
    for row in [0, 11] { expected.standings[row].question.wording.text = removed }
    expect outcome_for(ann) == expected

    ten = [Text(removed)] + named([5, 1, 3, 4, 6, 7, 8, 9, 10])
    for reader in [anonymous(), copy ann, copy coordinator] {
      tab = reader.open_tab("/results/1", browser: "phone")
      expect tab.texts(css(".top-ten .question")) == ten
      expect tab.texts(css(".top-ten > li:nth-child(1) .first-choice"))
        == ["Patients' first choice", "Caregivers' first choice"]
      expect tab.texts(css("#agreed .question"))[0] == "1. {removed}"
      expect tab.texts(css("tbody td:nth-child(1)")) == ten + ["Q11", removed]
      expect tab.texts(css("tbody tr:nth-child(1) td"))[1..6]
        == ["Treatment", "1", "100%", "100%", "200.0"]

      lines = download(tab)
      expect lines.size == 13 and lines[1] == "1,{removed},Treatment,3,3,,200.0"
      expect lines[11..] == [",Q11,Treatment,0,0,,0.0", ",{removed},Treatment,0,0,,0.0"]

      tab.visit("/")
      expect tab.received_text().contains(removed)
      expect not tab.received_text().contains("Jo Example")
    }
  })
}

test "only a coordinator has a button to erase a question, and it asks first"
    with scenarios, test_tabs {
  play(() => {
    (coordinator, ann) = vote_about_jo()
    close_voting(coordinator)
    tab = coordinator.open_tab("/results/1")
    tab.click("Erase {about_jo}")
    expect tab.has_text(css("dialog"), about_jo)
    expect tab.has_text(css("dialog"), "This can't be undone.")
    tab.click("Keep it")
    expect texts_of(ballot_of(ann)).has(about_jo) and tab.count(css("tbody button")) == 12

    tab.click("Erase {about_jo}")
    tab.click("Yes, erase it")
    expect not tab.screen().contains("Jo Example") and tab.count(css("tbody button")) == 11
    publish_list(coordinator)
    for reader in [ann, anonymous()] {
      public = reader.open_tab("/results/1")
      expect public.count(css("tbody tr")) == 12 and public.count(css("tbody button")) == 0
    }
  })
}

test "a question can't be erased from a list while voting is open, or by its author"
    with scenarios {
  play(() => {
    (coordinator, ann) = vote_about_jo()
    expect erase_from_list(coordinator, 1, about_jo) fails e
      and e.message == "A question can only be erased from a list once voting has closed."
    close_voting(coordinator)
    publish_list(coordinator)
    counted = outcome_for(ann)
    expect erase_from_list(ann, 1, about_jo) fails e and e.kind is :forbidden
    expect coordinator.send(Server.review.erase(1, "made-up")) fails e and e.kind is :not_found
    expect outcome_for(ann) == counted and texts_of(ballot_of(ann))[1] == about_jo
  })
}

test "the next round leaves out an erased question, and a canceled round can't be erased from"
    with scenarios {
  play(() => {
    (coordinator, _) = vote_about_jo()
    close_voting(coordinator)
    erase_from_list(coordinator, 1, about_jo)
    first = on_ballot(coordinator, "Q1").id
    cancel_round(coordinator)
    expect coordinator.send(Server.review.erase(1, first)) fails e
      and e.message == "This round was canceled."

    start_next(coordinator, [])
    expect texts_of(ballot_of(coordinator)) == named([1, 3, 4, 5, 6, 7, 8, 9, 10, 11, 12])
  })
}

test "erasing a question from an earlier list leaves the new round as it was"
    with scenarios, test_tabs {
  play(() => {
    (coordinator, ann) = vote_about_jo()
    close_voting(coordinator)
    publish_list(coordinator)
    start_next(coordinator, [])
    carried = ann.send(Server.questions.accepted(2))
    erase_on_page(coordinator, 1, "Q5")
    expect ann.open_tab("/results/1").texts(css("tbody tr:nth-child(2) td"))
      == [removed, "Treatment", "2", "0%", "100%", "100.0"]
    expect carried.size == 12 and ann.send(Server.questions.accepted(2)) == carried
  })
}

test "going back to a list doesn't bring back words that were erased meanwhile"
    with scenarios, test_tabs {
  play(() => {
    (coordinator, ann) = vote_about_jo()
    close_voting(coordinator)
    publish_list(coordinator)
    tab = ann.open_tab(each("/", "/results/1"))
    expect tab.screen().contains("Jo Example")
    tab.click("How it works")
    erase_from_list(coordinator, 1, about_jo)
    tab.back()
    expect tab.screen().contains(removed) and not tab.screen().contains("Jo Example")
  })
}

test "an erasure whose reply is lost ends as any other does" with scenarios, test_tabs {
  play(() => {
    (coordinator, _) = vote_about_jo()
    close_voting(coordinator)
    tab = coordinator.open_tab("/results/1")
    tab.click("Erase {about_jo}")
    tab.set_network(:lost_reply(1))
    tab.click("Yes, erase it")
    wait(10s)
    expect tab.screen().contains(removed)
    expect tab.screen() == coordinator.open_tab("/results/1").screen()
  })
}

test "erasures that race each other and the publishing are all kept" with scenarios {
  play(() => {
    (coordinator, ann) = vote_about_jo()
    close_voting(coordinator)
    (jos, fifth) = (on_ballot(ann, about_jo, round: 1), on_ballot(ann, "Q5", round: 1))
    ids = [jos.id, jos.id, fifth.id]
    simulate(only: [], () => {
      _ = tasks.map_index(4, i => match ids.get(i) {
        some(id) => coordinator.send(Server.review.erase(1, id))
        none => publish_list(coordinator)
      })

      expect outcome_for(ann).standings[..3].map(it => Text(it.question.wording.text))
        == [removed, removed, "Q1"]
    })
  })
}

// ## What was merged into it

test "erasing a question from a list erases all that was merged into it, in that round alone"
    with scenarios {
  play(() => {
    Example { desk, ann, bo, cy } = example_vote()
    cast_and_close(desk)
    publish_list(desk)
    start_next(desk, [])
    var expected = ann.send(Server.results.report(1))
    erase_from_list(desk, 1, "F")
    expected.outcome.standings[0].question.wording.text = removed
    expect ann.send(Server.results.report(1)) == expected
    expect overview(desk) == "F Q2 S5 | "
      and ann.send(Server.questions.mine(1)).any(it => it.question.wording.text == "S5")

    for reader in [desk, ann, bo, cy, anonymous()] {
      replies = [
        reader.post_call(Server.results.report(1)),
        reader.post_call(Server.questions.accepted(1)),
        reader.post_call(Server.questions.mine(1)),
        reader.post_call(Server.review.waiting(1)),
        reader.post_call(Server.merging.by_home(1)),
      ]
      for text in ["F", "S1", "S3", "Q4"] {
        expect not replies.any(reply => reply.contains("\"{text}\""))
      }
    }
  })
}

test "erasing from a list reaches a merged suggestion's copies, but no other listed question"
    with scenarios {
  play(() => {
    (desk, ann) = (started(), joined("ann"))
    first = suggested(ann, "Why?")
    change = Edit.of(first.wording, asking("Why does Tom fall?"))
    save = with_one_key(ann).new_call(Server.questions.reword(1, first.id, change))
    expect save.send().contains("Tom")
    decline_as_it_is(desk, suggested(ann, "why does Tom fall"), :duplicate)
    for text in ["Does rest help?", "Does sleep help?"] { _ = suggested(ann, text) }
    merge_into_new(desk, ["Why does Tom fall?", "Does rest help?"], "F")
    merge_into_new(desk, ["Does sleep help?"], "Does rest help?")
    hold_vote(desk, Votes { patients: [["F"]] })

    erase_from_list(desk, 1, "F")
    expect not save.send().contains("Tom") and not is_in_a_row("Tom")
    expect overview(desk) == "{removed} Does rest help? | "
    expect ann.send(Server.questions.mine(1)).map(it => Text(it.question.wording.text))
      == [removed, removed, removed, "Does sleep help?"]
  })
}
