import tasks
import test_tabs { css, open_tab }
import server/scenarios {
  Call, TestClient, anonymous, becomes_true, kill, start, stored_rows, wait,
}
import ./account { joined }
import ./helpers/answering { decline_as_it_is, fill_in, suggested }
import ./helpers/reading { texts_of }
import ./helpers/running { asking, ballot_of, started }
import ./main { play }
import ./questions

test "a coordinator rewords and accepts a suggestion, and adds another" with scenarios, test_tabs {
  play(() => {
    (coordinator, ann) = (started(), joined("ann"))
    _ = suggested(ann, "rest??")
    (desk, home) = (coordinator.open_tab("/coordinate"), ann.open_tab("/"))
    expect desk.is_visible("Waiting to be read (1)") and desk.is_visible("On the ballot (0)")
    fill_in(desk, "Does diet help?")
    desk.click("Add to the ballot")
    desk.click("Reword rest??")
    desk.type("New wording", "Does rest help?")
    desk.click("Save")
    desk.click("Accept Does rest help?")
    expect desk.is_visible("Waiting to be read (0)") and desk.is_visible("On the ballot (2)")

    // Ann's comes first, since a question's age is counted from when it was suggested.
    listed = css("#accepted .question")
    expect becomes_true(5s, () => home.texts(listed) == ["Does rest help?", "Does diet help?"])
    expect home.texts(css("#mine .badge")) == ["On the ballot"]
    home.type("Search the questions", "help DIET")
    expect home.texts(listed) == ["Does diet help?"]
    home.type("Show a topic", "treatment")
    expect home.is_visible("No question matches. Try fewer words, or another topic.")
  })
}

test "a question isn't accepted if its author has reworded it since it was read" with scenarios {
  play(() => {
    (coordinator, ann) = (started(), joined("ann"))
    seen = suggested(ann, "Does rest help?")
    _ = ann.send(Server.questions.reword(1, seen.id, Edit.of(seen.wording, asking("Buy my pills"))))
    expect coordinator.send(Server.review.accept(Seen.of(seen))) fails e
      and e.code == "changed_elsewhere"
    expect ballot_of(ann).is_empty()
  })
}

test "once a question is accepted, its author can't reword or withdraw it" with scenarios {
  play(() => {
    (coordinator, ann) = (started(), joined("ann"))
    seen = suggested(ann, "Does rest help?")
    expect ann.send(Server.review.accept(Seen.of(seen))) fails e and e.kind is :forbidden
    coordinator.send(Server.review.accept(Seen.of(seen)))
    rewording = Server.questions.reword(1, seen.id, Edit.of(seen.wording, asking("Buy my pills")))
    expect ann.send(rewording) fails e and e.message.contains("already answered")
    expect ann.send(Server.questions.withdraw(Seen.of(seen))) fails e
      and e.message.contains("only a coordinator can remove it")
  })
}

test "a declined question leaves the ballot, and a late Accept doesn't bring it back"
    with scenarios {
  play(() => {
    coordinator = started()
    seen = Seen.of(suggested(joined("ann"), "Does rest help?"))
    coordinator.send(Server.review.accept(seen))
    decline_as_it_is(coordinator, seen.value, :answered)
    expect coordinator.send(Server.review.accept(seen)) fails e
      and e.message == "That question has already been declined."
    expect ballot_of(coordinator).is_empty()
  })
}

test "a declined question can't be reworded, but it can be suggested again" with scenarios {
  play(() => {
    (coordinator, ann) = (started(), joined("ann"))
    first = suggested(ann, "Does rest help?")
    decline_as_it_is(coordinator, first, :off_topic)
    change = Edit.of(first.wording, asking("Does sleep help?"))
    expect ann.send(Server.questions.reword(1, first.id, change)) fails e
      and e.message.contains("already answered")
    expect coordinator.send(Server.review.reword(1, first.id, change)) fails e
      and e.message == "That question has already been declined."

    coordinator.send(Server.review.accept(Seen.of(suggested(ann, "Does rest help?"))))
    expect texts_of(ballot_of(ann)) == ["Does rest help?"]
  })
}

test "the same question can't get on the ballot twice, by any route" with scenarios {
  play(() => {
    (coordinator, ann, twin) = (started(), joined("ann"), asking("does REST help?"))
    (early, other) = (suggested(ann, twin.text), suggested(ann, "Does diet help?"))
    coordinator.send(Server.review.add(1, asking("Does rest help?")))
    coordinator.send(Server.review.accept(Seen.of(other)))
    replies = [
      ann.post_call(Server.questions.suggest(1, twin)),
      coordinator.post_call(Server.review.add(1, twin)),
      coordinator.post_call(Server.review.accept(Seen.of(early))),
      coordinator.post_call(Server.review.reword(1, other.id, Edit.of(other.wording, twin))),
    ]
    expect replies.all(reply => reply.contains("That question is already on the ballot."))
  })
}

test "a stray space doesn't make a question a new one" with scenarios {
  play(() => {
    coordinator = started()
    coordinator.send(Server.review.add(1, asking("Does rest help?")))
    expect coordinator.send(Server.review.add(1, asking("Does rest  help?"))) fails e
      and e.message == "That question is already on the ballot."
  })
}
