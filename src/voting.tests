import calls { Edit }
import test_tabs { css }
import server/scenarios { becomes_true, kill, start, wait }
import ../share/group { Group }
import ./account { joined }
import ./ballots
import ./helpers/answering { as_it_is, suggested }
import ./helpers/running {
  asking, close_voting, latest_round, on_ballot, open_voting, voter, with_questions,
}
import ./main { play }
import ./questions
import ./review

test "a coordinator opens voting, and moves its deadline" with scenarios, test_tabs {
  play(() => {
    desk = with_questions(12).open_tab("/coordinate")
    expect desk.is_visible("The ballot is ready, with 12 questions.")
    desk.type("Last day to vote", "2027-03-14")
    desk.click("Open voting")
    desk.click("Yes, open voting")
    expect desk.has_text(css(".next-step"), "Voting closes on March 14, 2027 at 11:59")

    desk.type("New last day", "2027-02-28")
    desk.click("Move the deadline")
    expect desk.is_visible("That day has passed. Choose a later one.")
    desk.type("New last day", "2027-03-21")
    desk.click("Move the deadline")
    expect desk.has_text(css(".next-step"), "Voting closes on March 21, 2027 at 11:59")
  })
}

test "voting can't open with a suggestion unanswered" with scenarios, test_tabs {
  play(() => {
    coordinator = with_questions(2)
    _ = suggested(joined("ann"), "Does rest help?")
    desk = coordinator.open_tab("/coordinate")
    expect desk.is_disabled("Open voting")
    expect desk.is_visible("First answer the 1 suggestion that's waiting.")
    expect open_voting(coordinator) fails e and e.message.contains("still waiting")
  })
}

test "voting needs a coordinator, two questions and a deadline, and opens once" with scenarios {
  play(() => {
    coordinator = with_questions(1)
    expect open_voting(coordinator) fails e and e.message.contains("at least two questions")
    coordinator.send(Server.review.add(1, asking("Q2")))
    expect open_voting(joined("ann")) fails e and e.kind is :forbidden
    expect open_voting(coordinator, length: -1s) fails e and e.message.contains("has passed")
    expect open_voting(coordinator, length: 9_000h) fails e and e.message.contains("next year")
    open_voting(coordinator)
    expect open_voting(coordinator) fails e and e.message == "Voting has already been opened."
  })
}

test "voting doesn't open on a ballot that has changed since it was seen" with scenarios {
  play(() => {
    coordinator = with_questions(2)
    seen = Seen.of(coordinator.send(Server.questions.accepted(1)))
    coordinator.send(Server.review.add(1, asking("Q3")))
    expect coordinator.send(Server.voting.open(1, seen, Clock.now() + 1h)) fails e
      and e.message == "The ballot has changed. Look it over, and try again."
    expect latest_round(coordinator).stage is :collecting
  })
}

test "once voting opens, nobody can change the questions" with scenarios {
  play(() => {
    coordinator = with_questions(2)
    open_voting(coordinator)
    first = copy coordinator.send(Server.questions.accepted(1))[0]
    replies = [
      coordinator.post_call(Server.questions.suggest(1, asking("Too late?"))),
      coordinator.post_call(Server.review.add(1, asking("Too late?"))),
      coordinator.post_call(Server.review.reword(1, first.id, Edit.of(first.wording, asking("X")))),
      coordinator.post_call(
        Server.review.decline(first.id, Seen.of(as_it_is(coordinator, first)), :answered)
      ),
    ]
    expect replies.all(reply => reply.contains("This round has stopped collecting questions"))
  })
}

test "once voting opens a group is fixed, though a latecomer can choose one" with scenarios {
  play(() => {
    (coordinator, early, late) = (with_questions(2), joined("ann"), joined("bo"))
    early.send(Server.ballots.choose_group(1, :patients))
    open_voting(coordinator)
    late.send(Server.ballots.choose_group(1, :patients))
    for member in [early, late] {
      expect member.send(Server.ballots.choose_group(1, :clinicians)) fails e
        and e.message == "You count as a patient. That can't change after voting opens."
      expect member.send(Server.ballots.my_group(1)) == Group.patients
    }
  })
}

test "a coordinator watches the turnout, is warned of a small group, and closes voting"
    with scenarios, test_tabs {
  play(() => {
    coordinator = with_questions(2)
    open_voting(coordinator)
    desk = coordinator.open_tab("/coordinate")
    expect desk.is_disabled("Close voting now")
    expect close_voting(coordinator) fails e and e.message == "Nobody has voted yet."

    for name in ["ann", "bo", "cy"] { _ = voter(name, :patients, ["Q1", "Q2"]) }
    home = voter("di", :clinicians, ["Q1"]).open_tab("/")
    expect becomes_true(
      5s,
      () => desk.texts(css(".turnout dd")) == ["3 voters", "0 voters", "1 voter"],
    )
    expect home.texts(css(".turnout dd")) == ["3 voters", "0 voters", "1 voter"]
    expect desk.has_text(css(".alert"), "Fewer than 3 clinicians have voted.")
    expect desk.has_text(css(".alert"), "oldest first, in no order of priority")
    expect desk.has_text(css(".alert"), "the published ten could show them, even all of them.")

    desk.click("Close voting now")
    desk.click("Yes, close voting")
    expect becomes_true(5s, () => home.is_visible("Voting has closed"))
  })
}

test "voting closes by itself at its deadline, even if the server was down then" with scenarios {
  play(() => {
    coordinator = with_questions(2)
    open_voting(coordinator, length: 1h)
    wait(59m)
    expect latest_round(coordinator).stage is :voting(_)
    is_down = each(false, true)
    if is_down { kill() }
    wait(2m)
    if is_down { start([]) }
    expect becomes_true(5s, () => latest_round(coordinator).stage is :closed)
  })
}

test "a vote whose deadline has moved stays open until the new one" with scenarios {
  play(() => {
    coordinator = with_questions(2)
    open_voting(coordinator, length: 1h)
    as_it_was = Seen.of(latest_round(coordinator))
    coordinator.send(Server.voting.move_deadline(as_it_was, Clock.now() + 3h))
    wait(2h)
    _ = voter("ann", :patients, ["Q1"])
    expect coordinator.send(Server.voting.close_early(as_it_was)) fails e
      and e.code == "changed_elsewhere"
  })
}

test "a closed vote can't be reopened or changed, and shows nobody their picks" with scenarios {
  play(() => {
    coordinator = with_questions(2)
    open_voting(coordinator)
    ann = voter("ann", :patients, ["Q1"])
    expect close_voting(ann) fails e and e.kind is :forbidden
    close_voting(coordinator)
    closed = Seen.of(latest_round(coordinator))
    replies = [
      coordinator.post_call(Server.voting.move_deadline(closed, Clock.now() + 1h)),
      coordinator.post_call(Server.voting.close_early(closed)),
      ann.post_call(Server.ballots.set_pick(on_ballot(ann, "Q1").id, 1, false)),
    ]
    expect replies.all(reply => reply.contains("Voting has closed."))
    expect ann.send(Server.ballots.my_picks(1)).ids.is_empty()
  })
}
