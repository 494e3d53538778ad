import calls { Edit }
import tasks
import test_tabs { css, open_tab }
import server/scenarios { TestClient, anonymous, becomes_true, kill, start, wait }
import ../share/group { Headcount }
import ../share/outcome { Outcome }
import ../share/round { Details }
import ./account { joined, signed_in }
import ./ballots
import ./helpers/answering { decline_as_it_is, suggested }
import ./helpers/reading { download }
import ./helpers/running {
  asking, cancel_round, cast, close_voting, hold_vote, latest_round, named, on_ballot, open_voting,
  publish_list, publish_vote, start_next, started, vote, voter, Votes, with_questions,
}
import ./main { play }
import ./people { invited }
import ./review
import ./rounds
import ./voting

// Runs a vote on 13 questions, closes it and returns its coordinator. These are the percentages,
// worked out by hand. Q13 takes the tenth place from Q9, since it's the patients' first choice.
//
//                   Q1  Q2  Q3  Q4  Q5  Q6  Q7  Q8  Q9 Q10 Q11 Q12 Q13
//     5 patients    20  20   0  20  20   0  20   0  20   0   0   0  40
//     4 caregivers  25  75  50   0  25  50   0  25  25  50  25   0   0
//     3 clinicians  33  33 100  67   0   0  33  33   0   0   0   0   0
//     sum           78 128 150  87  45  50  53  58  45  50  25   0  40
pub fn closed_vote() -> TestClient {
  coordinator = with_questions(13)
  hold_vote(coordinator, Votes {
    patients: [["Q13", "Q1", "Q2"], ["Q13"], ["Q4", "Q5"], ["Q7"], ["Q9"]],
    caregivers: [
      ["Q2", "Q3", "Q6", "Q10", "Q1"],
      ["Q2", "Q3", "Q6", "Q10", "Q5"],
      ["Q2", "Q8", "Q9"],
      ["Q11"],
    ],
    clinicians: [["Q3", "Q4", "Q1", "Q2"], ["Q3", "Q4", "Q7"], ["Q3", "Q8"]],
  })

  coordinator
}

test "a coordinator previews the list and publishes it, and a visitor reads it"
    with scenarios, test_tabs {
  play(() => {
    desk = closed_vote().open_tab("/coordinate")
    desk.type("What happens next", "We're taking it to the funders.")
    desk.click("Save changes")
    desk.click("Preview")
    expect desk.is_visible("A preview, which only coordinators can see")
    desk.back()
    desk.click("Publish")
    desk.click("Yes, publish it")
    expect desk.is_visible("Our top ten, published on March 1, 2027")

    visitor = open_tab("/", browser: "library")
    visitor.click("Read Priorities")
    expect visitor.texts(css(".top-ten .question"))
      == ["Q3", "Q2", "Q4", "Q1", "Q8", "Q7", "Q6", "Q10", "Q5", "Q13"]
    expect visitor.texts(css(".rank")) == ["1", "2", "3", "4", "5", "6", "7", "8", "9", "10"]
    expect visitor.texts(css(".turnout dd")) == ["5 voters", "4 voters", "3 voters"]
    expect visitor.count(css(".first-choice")) == 3
    for (place, group) in [(1, "Clinicians"), (2, "Caregivers"), (10, "Patients")] {
      expect visitor.has_text(css(".top-ten > li:nth-child({place})"), "{group}' first choice")
    }

    expect visitor.is_visible("We're taking it to the funders.")

    home = signed_in("patients1-0").open_tab("/")
    expect home.texts(css(".top-ten .question")) == visitor.texts(css(".top-ten .question"))
  })
}

test "pressing Publish doesn't lose what was typed under What happens next"
    with scenarios, test_tabs {
  play(() => {
    desk = closed_vote().open_tab("/coordinate")
    desk.type("What happens next", "We're taking it to the funders.")
    desk.click("Publish")
    if desk.is_visible("Yes, publish it") { desk.click("Yes, publish it") }
    desk.click("Coordinate")
    expect desk.value("What happens next") == "We're taking it to the funders."
  })
}

test "a coordinator is told of unsaved words, and can undo them and publish"
    with scenarios, test_tabs {
  play(() => {
    desk = closed_vote().open_tab("/coordinate")
    desk.type("Title", "Oops")
    desk.click("Preview")
    desk.back()
    desk.click("Publish")
    expect desk.is_visible("First save or undo your changes under “About this round”.")
    desk.click("Undo changes")
    expect desk.value("Title") == "Priorities"
    desk.type("What happens next", "Funders.")
    desk.click("Save changes")
    desk.type("What happens next", "Oops")
    desk.click("Undo changes")
    expect desk.value("What happens next") == "Funders."
    desk.click("Publish")
    desk.click("Yes, publish it")
    expect desk.is_visible("Our top ten, published on March 1, 2027")
  })
}

test "words that have been saved, here or by another coordinator, don't hold up publishing"
    with scenarios, test_tabs {
  play(() => {
    coordinator = closed_vote()
    desk = coordinator.open_tab("/coordinate")
    if each(true, false) {
      desk.type("Title", "Our ten")
      desk.click("Save changes")
    } else {
      renaming = Edit.of(latest_round(coordinator).details, Details { title: "Our ten" })
      _ = coordinator.send(Server.rounds.describe(1, renaming))
      expect becomes_true(5s, () => desk.texts(css("h1")) == ["Our ten"])
    }

    desk.click("Publish")
    expect desk.is_visible("Publish the list?")
  })
}

test "the chart draws each group's support, from the closest agreement to the widest gap"
    with scenarios, test_tabs {
  play(() => {
    publish_list(closed_vote())
    tab = open_tab("/results/1", browser: "library")
    expect tab.texts(css("#agreed .gap")) == ["13 points apart"]
    expect tab.texts(css("#agreed .question")) == ["4. Q1"]
    expect tab.texts(css("#differed .question"))
      == ["9. Q5", "5. Q8", "6. Q7", "10. Q13", "7. Q6", "8. Q10", "2. Q2", "3. Q4", "1. Q3"]

    second = "#differed li:nth-child(7)"
    expect tab.texts(css("{second} .lane"))
      == ["Patients: 20%", "Caregivers: 75%", "Clinicians: 33%"]
    expect tab.texts(css("{second} .gap")) == ["55 points apart"]
    expect tab.attribute(css("{second} .group-caregivers .stem"), "style") == "width: 75%;"
    expect tab.attribute(css("{second} .band"), "style") == "left: 20%; width: 55%;"
  })
}

test "the list, the table and the spreadsheet have every figure" with scenarios, test_tabs {
  play(() => {
    tab = closed_vote().open_tab("/results/1")
    scores = ["150.0", "128.3", "86.7", "78.3", "58.3", "53.3", "50.0", "50.0", "45.0", "40.0"]
    expect tab.texts(css(".score")) == scores.map(score => Text("Score {score}"))
    expect tab.count(css("tbody tr")) == 13
    expect tab.texts(css("tbody tr:nth-child(3) td"))
      == ["Q4", "Treatment", "3", "20%", "0%", "67%", "86.7", "Erase"]
    expect tab.texts(css("tbody tr:nth-child(11) td"))
      == ["Q9", "Treatment", "", "20%", "25%", "0%", "45.0", "Erase"]

    lines = download(tab)
    expect lines.size == 14 and lines[0].contains("Caregivers who picked it (of 4)")
    expect lines[2] == "2,Q2,Treatment,1,3,1,128.3" and lines[13] == ",Q12,Treatment,0,0,0,0.0"
  })
}

test "a lone clinician's first choice is listed, but their figures are shown nowhere"
    with scenarios, test_tabs {
  play(() => {
    coordinator = with_questions(12)
    hold_vote(coordinator, Votes {
      patients: [["Q1", "Q2"], ["Q1"], ["Q3"]],
      caregivers: [["Q1"], ["Q2"], ["Q2"]],
      clinicians: [["Q12"]],
    })

    tab = coordinator.open_tab("/results/1")
    expect tab.texts(css(".top-ten .question")) == named([1, 2, 3, 4, 5, 6, 7, 8, 9, 12])
    expect tab.has_text(css(".alert"), "Fewer than 3 clinicians voted, so a ranking could show")
    expect tab.texts(css(".first-choice")) == ["Patients' first choice", "Caregivers' first choice"]
    expect tab.count(css(".lane")) == 20 and tab.count(css(".lane.group-clinicians")) == 0
    expect tab.count(css(".score")) == 0
    expect tab.texts(css("tbody tr:nth-child(10) td"))
      == ["Q12", "Treatment", "Yes", "0%", "0%", "Erase"]
    expect download(tab)[10] == "Yes,Q12,Treatment,0,0,,"
  })
}

// Runs a vote on 12 questions, in which only the clinicians' ballots vary, and closes it.
fn vote_with_clinicians(ballots: List<List<Text>>) -> TestClient {
  coordinator = with_questions(12)
  hold_vote(coordinator, Votes {
    patients: [["Q1"], ["Q1", "Q2"], ["Q3"], ["Q4"]],
    caregivers: [["Q5"], ["Q5", "Q6"], ["Q7"], ["Q2"]],
    clinicians: ballots,
  })

  coordinator
}

const clinicians_notice = "The listed questions are oldest first, in no order of priority. Fewer than 3 clinicians voted, so a ranking could show what they picked."

test "with one or two clinicians, the ten are oldest first and unnumbered"
    with scenarios, test_tabs {
  ballots: List<List<Text>> =
    each([["Q3", "Q6", "Q9"]], [["Q4", "Q7", "Q8"]], [["Q3", "Q6", "Q9"], ["Q4"]])
  play(() => {
    coordinator = vote_with_clinicians(ballots)
    preview = coordinator.open_tab("/results/1")
    publish_list(coordinator)
    visitor = open_tab("/results/1", browser: "library")
    home = signed_in("patients1-0").open_tab("/")
    for tab in [preview, visitor, home] {
      expect tab.texts(css(".top-ten .question")) == named([1, 2, 3, 4, 5, 6, 7, 8, 9, 10])
      expect tab.count(css(".rank")) == 0 and tab.count(css("ol.top-ten")) == 0
      expect tab.has_text(css(".alert"), clinicians_notice)
      expect tab.count(css(".first-choice")) == 2
      expect tab.has_text(css(".top-ten > li:nth-child(1)"), "Patients' first choice")
      expect tab.has_text(css(".top-ten > li:nth-child(5)"), "Caregivers' first choice")
    }
  })
}

test "with one or two clinicians, the chart, the table and the spreadsheet are unranked too"
    with scenarios, test_tabs {
  ballots: List<List<Text>> =
    each([["Q3", "Q6", "Q9"]], [["Q4", "Q7", "Q8"]], [["Q3", "Q6", "Q9"], ["Q4"]])
  play(() => {
    tab = vote_with_clinicians(ballots).open_tab("/results/1")
    expect tab.texts(css("#agreed .question")) == named([2, 8, 9, 10])
    expect tab.texts(css("#differed .question")) == named([1, 3, 4, 5, 6, 7])
    expect tab.texts(css("#differed li:nth-child(1) .lane")) == ["Patients: 50%", "Caregivers: 0%"]
    expect tab.count(css("p", text: clinicians_notice)) == 2  // by the chart and the table
    expect tab.texts(css("thead th"))
      == ["Question", "Topic", "In the ten", "Patients", "Caregivers", "Erase"]
    expect tab.texts(css("tbody td:nth-child(1)")) == named([1, 2, 3, 4, 5, 6, 7, 8, 9, 10, 11, 12])

    lines = download(tab)
    expect lines[0].contains("In the ten ({clinicians_notice})")
    expect lines[1..].join("\n") == """
      Yes,Q1,Treatment,2,0,,
      Yes,Q2,Treatment,1,1,,
      Yes,Q3,Treatment,1,0,,
      Yes,Q4,Treatment,1,0,,
      Yes,Q5,Treatment,0,2,,
      Yes,Q6,Treatment,0,1,,
      Yes,Q7,Treatment,0,1,,
      Yes,Q8,Treatment,0,0,,
      Yes,Q9,Treatment,0,0,,
      Yes,Q10,Treatment,0,0,,
      No,Q11,Treatment,0,0,,
      No,Q12,Treatment,0,0,,
      """
  })
}

test "the table and the spreadsheet say which questions missed an unranked list"
    with scenarios, test_tabs {
  play(() => {
    tab = vote_with_clinicians([["Q12"]]).open_tab("/results/1")
    ten = named([1, 2, 3, 4, 5, 6, 7, 8, 9, 12])
    expect tab.texts(css(".top-ten .question")) == ten and tab.count(css(".rank")) == 0
    expect tab.texts(css("tbody td:nth-child(1)")) == ten + named([10, 11])
    expect tab.texts(css("tbody td:nth-child(3)"))[9..] == ["Yes", "No", "No"]
    lines = download(tab)
    expect lines[10..]
      == ["Yes,Q12,Treatment,0,0,,", "No,Q10,Treatment,0,0,,", "No,Q11,Treatment,0,0,,"]
  })
}

test "with three clinicians or none, the ten are numbered and have scores"
    with scenarios, test_tabs {
  (ballots, order, scores): (List<List<Text>>, List<Int>, Str) = each(
    (
      [["Q3", "Q6", "Q9"], ["Q4"], ["Q3"]],
      [3, 4, 6, 1, 2, 5, 9, 7, 8, 10],
      "91.7 58.3 58.3 50.0 50.0 50.0 33.3 25.0 0.0 0.0",
    ),
    ([], [1, 2, 5, 3, 4, 6, 7, 8, 9, 10], "50.0 50.0 50.0 25.0 25.0 25.0 25.0 0.0 0.0 0.0"),
  )
  play(() => {
    tab = vote_with_clinicians(ballots).open_tab("/results/1")
    expect tab.texts(css("ol.top-ten .question")) == named(order)
    expect tab.texts(css(".rank")) == ["1", "2", "3", "4", "5", "6", "7", "8", "9", "10"]
    expect tab.texts(css(".score")).join(" ").replace("Score ", "") == scores
    expect not tab.screen().contains("no order of priority")
  })
}

test "groups that are exactly 20 points apart agreed" with scenarios, test_tabs {
  play(() => {
    coordinator = with_questions(2)
    hold_vote(coordinator, Votes {
      patients: [["Q1", "Q2"], ["Q1", "Q2"], ["Q1", "Q2"], ["Q1"], ["Q2"]],
      caregivers: [["Q1", "Q2"], ["Q1"], ["Q1"]],
    })

    tab = coordinator.open_tab("/results/1")
    expect tab.texts(css("#agreed .gap")) == ["20 points apart"]
    expect tab.texts(css("#differed .gap")) == ["47 points apart"]
  })
}

test "with only one group to show, there's no chart" with scenarios, test_tabs {
  play(() => {
    coordinator = with_questions(2)
    hold_vote(coordinator, Votes { patients: [["Q2"], ["Q2"], ["Q1"]] })
    tab = coordinator.open_tab("/results/1")
    expect tab.texts(css(".top-ten .question")) == ["Q2", "Q1"] and tab.count(css(".lane")) == 0
    expect tab.has_text(css(".empty"), "at least two groups")
  })
}

test "a visitor can read how it works, and sees that nothing is published yet"
    with scenarios, test_tabs {
  play(() => {
    tab = open_tab("/")
    tab.click("How it works")
    expect tab.texts(css(".share > strong")) == ["30%", "50%", "75%"]
    expect tab.screen().contains("If 100% of your group picked a question")
    expect tab.screen().contains("0% tells them that you didn't")
    expect tab.screen().contains("A voter can also subtract their own picks")
    expect tab.screen().contains("a coordinator can merge them into one question on the ballot")
    expect tab.screen().contains("it's as old as the oldest of itself and them")
    expect tab.texts(css("nav [aria-current]")) == ["How it works"]
    tab.click("Results")
    expect tab.is_visible("Nothing is published yet")
    tab.click("Take part")
    expect tab.is_visible("Sign in to take part")
  })
}

test "nobody sees a result while voting is open, and only coordinators before it's published"
    with scenarios {
  play(() => {
    coordinator = with_questions(2)
    open_voting(coordinator)
    ann = voter("ann", :patients, ["Q2"])
    expect coordinator.send(Server.results.report(1)) fails e and e.kind is :not_found
    expect publish_list(coordinator) fails e and e.message.contains("once its voting has closed")

    close_voting(coordinator)
    for outsider in [copy ann, anonymous()] {
      expect outsider.send(Server.results.report(1)) fails e
        and e.message == "That list hasn't been published."
      expect outsider.send(Server.results.published()).is_empty()
    }

    expect publish_list(ann) fails e and e.kind is :forbidden
    preview = coordinator.send(Server.results.report(1))
    publish_list(coordinator)
    kill()
    start([])
    expect anonymous().send(Server.results.report(1)).outcome == preview.outcome
  })
}

test "a round in which nobody voted can't be published" with scenarios, test_tabs {
  play(() => {
    coordinator = with_questions(2)
    open_voting(coordinator, length: 1m)
    wait(2m)
    desk = coordinator.open_tab("/coordinate")
    expect desk.is_visible("Nobody voted before the deadline, so there's no list to publish.")
    expect desk.count(css("button", text: "Publish")) == 0
    expect publish_list(coordinator) fails e and e.message == "Nobody voted, so there's no list."
  })
}

test "a vote that closes by itself counts every pick, even a disabled member's" with scenarios {
  play(() => {
    (admin, (ann, ann_id)) = (with_questions(2), invited("ann"))
    open_voting(admin, length: 1h)
    vote(ann, :patients, ["Q2"])
    cast(admin, Votes { patients: [["Q1"], ["Q2"]] })
    admin.send(Server.people.set_disabled(ann_id, true))
    kill()
    wait(2h)
    start([])
    expect becomes_true(5s, () => latest_round(admin).stage is :closed)

    Outcome { voters, standings } = admin.send(Server.results.report(1)).outcome
    expect voters == Headcount { patients: 3 }
    expect standings.map(it => Text(it.question.wording.text)) == named([2, 1])
    expect standings.map(it => it.support.patients) == [2, 1]
  })
}

// The proofs know a question's age by its id, and take it on trust that a later id sorts later.
test "a tie goes to the question that was suggested first, however late it was reworded or accepted"
    with scenarios {
  play(() => {
    (_, (cora, _), ann) = (started(), invited("cora", :coordinator), joined("ann"))
    (declined, first) = (suggested(ann, "Is it Tuesday?"), suggested(ann, "Why?"))
    kill()
    start([])
    cora.send(Server.review.add(1, asking("Does diet help?")))
    _ = cora.send(Server.review.reword(1, first.id, Edit.of(first.wording, asking("Why me?"))))
    decline_as_it_is(cora, declined, :off_topic)
    cora.send(Server.review.accept(Seen.of(cora.send(Server.review.waiting(1))[0])))
    publish_vote(cora, Votes {
      patients: [["Why me?", "Does diet help?"], ["Why me?"], ["Does diet help?"]],
    })

    standings = anonymous().send(Server.results.report(1)).outcome.standings
    expect standings.map(it => Text(it.question.wording.text)) == ["Why me?", "Does diet help?"]
    expect standings.map(it => it.first_choice_of.size) == [1, 0]
  })
}

test "editing a published list's words leaves it public, with the same outcome" with scenarios {
  play(() => {
    coordinator = with_questions(2)
    publish_vote(coordinator, Votes { patients: [["Q2"]] })
    Report { round, outcome, .. } = anonymous().send(Server.results.report(1))
    details = Details { title: "Our ten", next_steps: "It went to the funders." }
    _ = coordinator.send(Server.rounds.describe(1, Edit.of(round.details, details)))
    expect anonymous().send(Server.results.report(1))
      == Report { round: Round { ..round, details }, outcome }
    expect anonymous().send(Server.results.published()) == [Round { ..round, details }]
  })
}

test "a pick that races the close is either counted or refused" with scenarios {
  play(() => {
    coordinator = with_questions(2)
    open_voting(coordinator)
    members = ["ann", "bo", "cy"].map(name => voter(name, :patients, ["Q1"]))
    (second, seen) = (on_ballot(coordinator, "Q2").id, Seen.of(latest_round(coordinator)))
    simulate(only: [], () => {
      replies = tasks.map_index(4, i => match members.get(i) {
        some(member) => member.post_call(Server.ballots.set_pick(second, 1, true))
        none => coordinator.post_call(Server.voting.close_early(seen))
      })

      saved = replies[..3].count(reply => reply.status() == 200)
      expect replies[..3].count(reply => reply.contains("Voting has closed.")) == 3 - saved
      outcome = coordinator.send(Server.results.report(1)).outcome
      expect outcome.standings[1].support.patients == saved
    })
  })
}

test "a coordinator can still edit a published list once the next round has started"
    with scenarios, test_tabs {
  play(() => {
    coordinator = closed_vote()
    publish_list(coordinator)
    coordinator.send(Server.rounds.start(Details { title: "Again" }))
    tab = coordinator.open_tab("/results")
    tab.click("Read Priorities")
    tab.type("What happens next", "Two of these now have funding.")
    tab.click("Save changes")
    expect open_tab("/results/1", browser: "library").is_visible("Two of these now have funding.")
    expect latest_round(coordinator).details == Details { title: "Again" }
  })
}

test "coordinators alone can edit each published list, whatever has happened since"
    with scenarios, test_tabs {
  since = each("nothing", "collecting", "voting", "canceled", "published")
  play(() => {
    coordinator = with_questions(2)
    open_voting(coordinator)
    ann = voter("ann", :patients, ["Q1"])
    close_voting(coordinator)
    publish_list(coordinator)
    if since != "nothing" { take_second_round_to(since, coordinator, ann) }

    lists = anonymous().send(Server.results.published())
    expect lists.size == if since == "published" { 2 } else { 1 }
    for list in lists {
      address: Text = "/results/{list.number}"
      tab = coordinator.open_tab(address)
      tab.type("Title", "List {list.number}")
      tab.click("Save changes")
      for reader in [ann.open_tab(address), open_tab(address, browser: "library")] {
        expect reader.texts(css("h1")) == ["List {list.number}"]
        expect not reader.is_visible("Save changes")
      }
    }
  })
}

fn take_second_round_to(stage: Str, coordinator: TestClient, member: TestClient) {
  start_next(coordinator, [])
  if stage == "collecting" { return }
  open_voting(coordinator)
  if stage == "canceled" { cancel_round(coordinator) }
  if stage != "published" { return }
  vote(member, :patients, ["Q1"])
  close_voting(coordinator)
  publish_list(coordinator)
}
