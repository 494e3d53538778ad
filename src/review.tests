import tasks
import test_tabs { css }
import server/scenarios { TestClient, becomes_true, kill, start, wait }
import ../share/group { Group }
import ./account { joined }
import ./ballots
import ./helpers/answering { fill_in, suggested }
import ./helpers/reading { overview, texts_of }
import ./helpers/running {
  asking, ballot_of, cancel_round, latest_round, open_voting, start_next, started, voter,
  with_questions,
}
import ./main { play }
import ./questions

test "a coordinator rewords and accepts a suggestion, and adds another" with scenarios, test_tabs {
  play(() => {
    (coordinator, ann) = (started(), joined("ann"))
    _ = suggested(ann, "rest??")
    (desk, home) = (coordinator.open_tab("/coordinate"), ann.open_tab("/"))
    expect desk.is_visible("Waiting to be read (1)") and desk.is_visible("On the ballot (0)")
    fill_in(desk, "Does diet help?")
    desk.click("Add to the ballot")
    desk.click("Reword rest??")
    desk.type("New wording", "Does rest help?")
    desk.click("Save")
    desk.click("Accept Does rest help?")
    expect desk.is_visible("Waiting to be read (0)") and desk.is_visible("On the ballot (2)")

    // Ann's comes first, since a question's age is counted from when it was suggested.
    listed = css("#accepted .question")
    expect becomes_true(5s, () => home.texts(listed) == ["Does rest help?", "Does diet help?"])
    expect home.texts(css("#mine .badge")) == ["On the ballot"]
    home.type("Search the questions", "help DIET")
    expect home.texts(listed) == ["Does diet help?"]
    home.type("Show a topic", "treatment")
    expect home.is_visible("No question matches. Try fewer words, or another topic.")
  })
}

test "a question isn't accepted if its author has reworded it since it was read" with scenarios {
  play(() => {
    (coordinator, ann) = (started(), joined("ann"))
    seen = suggested(ann, "Does rest help?")
    _ = ann.send(Server.questions.reword(1, seen.id, Edit.of(seen.wording, asking("Buy my pills"))))
    expect coordinator.send(Server.review.accept(Seen.of(seen))) fails e
      and e.code == "changed_elsewhere"
    expect ballot_of(ann).is_empty()
  })
}

test "if an author and a coordinator both reword a suggestion, the second is asked whose to keep"
    with scenarios, test_tabs {
  (is_author_first, keeps_own) = (each(true, false), each(true, false))
  play(() => {
    (desk, ann) = (started(), joined("ann"))
    _ = suggested(ann, "Rest?")
    tabs = [ann.open_tab("/"), desk.open_tab("/coordinate")]
    texts = ["Does sleep help?", "Does rest help?"]
    for i, verb in ["Edit", "Reword"] {
      tabs[i].click("{verb} Rest?")
      tabs[i].type("New wording", texts[i])
    }

    (first, second) = if is_author_first { (0, 1) } else { (1, 0) }
    for i in [first, second] { tabs[i].click("Save") }
    expect overview(desk) == " | {texts[first]}" and tabs[first].count(css("li form")) == 0
    expect tabs[second].has_text(css("li form"), "This changed to “{texts[first]}”")
    expect tabs[second].is_visible("Keep mine") and tabs[second].is_visible("Use theirs")

    tabs[second].click(if keeps_own { "Keep mine" } else { "Use theirs" })
    tabs[second].click("Save")
    expect overview(desk) == " | {texts[if keeps_own { second } else { first }]}"
  })
}

test "once a question is accepted, its author can't reword or withdraw it" with scenarios {
  play(() => {
    (coordinator, ann) = (started(), joined("ann"))
    seen = suggested(ann, "Does rest help?")
    expect ann.send(Server.review.accept(Seen.of(seen))) fails e and e.kind is :forbidden
    coordinator.send(Server.review.accept(Seen.of(seen)))
    rewording = Server.questions.reword(1, seen.id, Edit.of(seen.wording, asking("Buy my pills")))
    expect ann.send(rewording) fails e and e.message.contains("already answered")
    expect ann.send(Server.questions.withdraw(Seen.of(seen))) fails e
      and e.message.contains("only a coordinator can remove it")
  })
}

// ## Stopping suggestions

test "a member who keeps suggesting can't keep voting from opening" with scenarios, test_tabs {
  play(() => {
    (coordinator, ann) = (with_questions(2), joined("ann"))
    _ = suggested(ann, "Does rest help?")
    desk = coordinator.open_tab("/coordinate")
    desk.click("Stop suggestions")
    desk.click("Accept Does rest help?")
    _ = ann.post_call(Server.questions.suggest(1, asking("And another thing?")))
    desk.type("Last day to vote", "2027-03-14")
    desk.click("Open voting")
    desk.click("Yes, open voting")
    expect desk.is_visible("Voting is open")
  })
}

const have_closed = "Suggestions have closed, and the ballot is being prepared."

fn set_suggestions_stopped(client: TestClient, is_stopped: Bool) {
  client.send(Server.review.set_stopped(1, is_stopped))
}

test "while suggestions are stopped, a member can't suggest or reword, and a coordinator goes on"
    with scenarios {
  play(() => {
    (coordinator, ann) = (with_questions(2), voter("ann", :patients, []))
    hers = suggested(ann, "Does rest help?")
    rewording = Edit.of(hers.wording, asking("Does sleep help?"))
    set_suggestions_stopped(coordinator, true)
    if each(false, true) {
      kill()
      start([])
    }

    expect suggested(ann, "And another thing?") fails e and e.message == have_closed
    expect ann.send(Server.questions.reword(1, hers.id, rewording)) fails e
      and e.message == have_closed
    ann.send(Server.ballots.choose_group(1, :caregivers))
    expect ann.send(Server.ballots.my_group(1)) == Group.caregivers
    expect open_voting(coordinator) fails e and e.message.contains("still waiting")

    _ = coordinator.send(Server.review.reword(1, hers.id, rewording))
    coordinator.send(Server.review.accept(Seen.of(coordinator.send(Server.review.waiting(1))[0])))
    coordinator.send(Server.review.add(1, asking("Does diet help?")))
    open_voting(coordinator)
    expect texts_of(ballot_of(ann)) == ["Q1", "Q2", "Does sleep help?", "Does diet help?"]
  })
}

test "a member sees that suggestions have closed, and only a coordinator can allow them again"
    with scenarios, test_tabs {
  play(() => {
    (coordinator, ann) = (with_questions(2), joined("ann"))
    _ = (suggested(ann, "Why?"), suggested(ann, "How?"))
    (desk, home) = (coordinator.open_tab("/coordinate"), ann.open_tab("/"))
    home.click("Edit Why?")
    desk.click("Stop suggestions")
    expect becomes_true(5s, () => home.is_visible(have_closed))
    expect home.count(css("textarea")) == 0 and not home.is_visible("Edit How?")
    expect home.texts(css("#accepted .question")) == ["Q1", "Q2"]
    home.click("Withdraw Why?")
    home.click(css("dialog button", text: "Withdraw"))
    desk.click("Decline How?")
    desk.type("Reason to give its author", "answered")
    desk.click("Decline it")
    expect becomes_true(5s, () => home.texts(css("#mine .badge")) == ["Declined"])
    expect set_suggestions_stopped(ann, false) fails e and e.kind is :forbidden

    desk.click("Allow suggestions")
    expect becomes_true(5s, () => not home.is_visible(have_closed))
    fill_in(home, "Does rest help?")
    home.click("Send suggestion")
    expect becomes_true(5s, () => desk.texts(css("#waiting .question")) == ["Does rest help?"])
  })
}

test "a suggestion that arrives after the stop is refused, and its author is told why"
    with scenarios, test_tabs {
  play(() => {
    coordinator = started()
    home = joined("ann").open_tab("/")
    fill_in(home, "Does rest help?")
    home.set_network(:late_request(1s))
    home.click("Send suggestion")
    set_suggestions_stopped(coordinator, true)
    wait(10s)
    expect home.screen().contains(have_closed) and not home.screen().contains("Thank you")
    expect coordinator.send(Server.review.waiting(1)).is_empty()
  })
}

test "a suggestion that races the stop is either there as it stops, or refused" with scenarios {
  play(() => {
    coordinator = started()
    members = ["ann", "bo", "cy"].map(name => joined(name))
    simulate(only: [], () => {
      replies = tasks.map_index(4, i => match members.get(i) {
        some(member) => member.post_call(Server.questions.suggest(1, asking("Why {i}?")))
        none => {
          set_suggestions_stopped(coordinator, true)
          coordinator.post_call(Server.review.waiting(1))
        }
      })

      waiting = coordinator.send(Server.review.waiting(1))
      expect waiting.all(it => replies[3].contains(it.id))
      expect replies[..3].count(reply => reply.contains(have_closed)) == 3 - waiting.size
    })
  })
}

test "a stop ends when voting opens, and the next round allows suggestions" with scenarios {
  play(() => {
    (coordinator, ann) = (with_questions(2), joined("ann"))
    set_suggestions_stopped(coordinator, true)
    open_voting(coordinator, length: 1m)
    expect not latest_round(ann).are_suggestions_stopped
    expect set_suggestions_stopped(coordinator, true) fails e
      and e.message.contains("stopped collecting")
    wait(2m)
    expect latest_round(ann).stage is :closed

    cancel_round(coordinator)
    start_next(coordinator, [])
    ann.send(Server.questions.suggest(2, asking("Does rest help?")))
  })
}
