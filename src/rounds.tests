import test_tabs { css }
import server/scenarios { becomes_true }
import ./account { joined }
import ./ballots
import ./helpers/running {
  ballot_of, cancel_round, close_voting, latest_round, on_ballot, open_voting, pick, publish_list,
  started, vote, voter, with_questions,
}
import ./main { play }
import ./people { invited }
import ./results

test "a coordinator starts a round and renames it, as a member watches" with scenarios, test_tabs {
  play(() => {
    (desk, home) = (invited("cora", :coordinator).0.open_tab("/"), joined("ann").open_tab("/"))
    expect home.is_visible("No round is under way") and not home.is_visible("Start a round")
    desk.click("Start a round")
    desk.type("Title", "Priorities")
    desk.type("Introduction", "Tell us what matters.")
    desk.click("Start collecting questions")
    expect becomes_true(5s, () => home.is_visible("Tell us what matters."))
    expect home.has_text(css("[aria-current=step]"), "Collect questions")

    desk.type("Title", "Priorities for 2027")
    desk.click("Save changes")
    expect becomes_true(5s, () => home.texts(css("h1")) == ["Priorities for 2027"])
  })
}

test "a round can't start while another is under way" with scenarios {
  play(() => {
    expect started().send(Server.rounds.start(Details { title: "Another" })) fails e
      and e.message == "“Priorities” is still under way, so a new round can't start."
  })
}

test "a member can't start a round, change it or open the coordinator's screen"
    with scenarios, test_tabs {
  play(() => {
    (ann, mine) = (joined("ann"), Details { title: "Mine" })
    expect ann.send(Server.rounds.start(mine)) fails e and e.kind is :forbidden
    renaming = Server.rounds.describe(1, Edit.of(latest_round(started()).details, mine))
    expect ann.send(renaming) fails e and e.kind is :forbidden
    expect not ann.open_tab("/coordinate").is_visible("Save changes")
  })
}

test "a vote that was opened by mistake is canceled, and its questions are used again"
    with scenarios, test_tabs {
  play(() => {
    coordinator = with_questions(3)
    open_voting(coordinator)
    (desk, ann) = (coordinator.open_tab("/coordinate"), voter("ann", :patients, ["Q1"]))
    second = on_ballot(ann, "Q2").id
    desk.click("Cancel this round")
    desk.click("Yes, cancel the round")
    expect ann.open_tab("/").is_visible("“Priorities” was canceled.")
    expect ann.send(Server.ballots.set_pick(second, 1, true)) fails e
      and e.message == "This round was canceled."
    expect publish_list(coordinator) fails e and e.message == "This round was canceled."

    desk.type("Title", "Second try")
    desk.click("Begin with the last round's questions")
    desk.click("Start collecting questions")
    expect desk.texts(css("#accepted .question")) == ["Q1", "Q2", "Q3"]
  })
}

test "a round can't be canceled by a member, before voting opens or once it's published"
    with scenarios {
  play(() => {
    coordinator = with_questions(2)
    expect cancel_round(coordinator) fails e and e.message.starts_with("Voting hasn't opened")
    open_voting(coordinator)
    expect cancel_round(voter("ann", :patients, ["Q1"])) fails e and e.kind is :forbidden
    close_voting(coordinator)
    publish_list(coordinator)
    expect cancel_round(coordinator) fails e and e.message == "This round is already over."
  })
}

test "a second round starts afresh, and the first one's list stays as it was"
    with scenarios, test_tabs {
  play(() => {
    coordinator = with_questions(2)
    open_voting(coordinator)
    ann = voter("ann", :caregivers, ["Q2"])
    close_voting(coordinator)
    publish_list(coordinator)
    first = ann.send(Server.results.report(1))

    desk = coordinator.open_tab("/coordinate")
    desk.click("Start another round")
    desk.type("Title", "Again")
    desk.click("Begin with the last round's questions")
    desk.click("Start collecting questions")
    vote(ann, :patients, [])
    ballot = ballot_of(ann)
    open_voting(coordinator)
    expect ann.send(Server.ballots.turnout(2)).total() == 0
    expect ann.send(Server.ballots.set_pick(on_ballot(ann, "Q1", round: 1).id, 2, true)) fails e
      and e.message == "That question isn't on the ballot."
    pick(ann, ["Q1"])
    close_voting(coordinator)

    second = coordinator.send(Server.results.report(2)).outcome
    expect second.voters.patients == 1 and second.voters.total() == 1
    expect second.standings.map(it => copy it.question) == ballot
    expect ann.send(Server.results.report(1)) == first
  })
}

test "no button on a coordinator's desk loses their unsaved words" with scenarios, test_tabs {
  (stage, position) = (each("voting", "closed", "published"), each(0..4))
  play(() => {
    coordinator = with_questions(2)
    open_voting(coordinator)
    _ = voter("ann", :patients, ["Q1"])
    if stage != "voting" { close_voting(coordinator) }
    if stage == "published" { publish_list(coordinator) }

    desk = coordinator.open_tab("/coordinate")
    if stage == "voting" { desk.type("New last day", "2027-03-21") }
    desk.type("Introduction", "Thank you all.")
    buttons = desk.texts(css("main button")).filter(it => it != "Undo changes")
    expect buttons.size <= 4
    desk.click(buttons.get(position) else return)
    for answer in desk.texts(css("dialog button")).filter(it => it.starts_with("Yes")) {
      desk.click(answer)
    }

    desk.click("Coordinate")
    expect desk.value("Introduction") == "Thank you all."
  })
}
