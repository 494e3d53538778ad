// state.tests has the ballots on which an earlier release let the same words twice.
import calls { Edit, Seen }
import server/scenarios
import ./account { joined }
import ./helpers/answering { suggested }
import ./helpers/running { asking, ballot_of, started }
import ./main { play }
import ./questions
import ./review

test "the same question can't get on the ballot twice, by any route" with scenarios {
  play(() => {
    (coordinator, ann, twin) = (started(), joined("ann"), asking("does REST help?"))
    (early, other) = (suggested(ann, twin.text), suggested(ann, "Does diet help?"))
    coordinator.send(Server.review.add(1, asking("Does rest help?")))
    coordinator.send(Server.review.accept(Seen.of(other)))
    replies = [
      ann.post_call(Server.questions.suggest(1, twin)),
      coordinator.post_call(Server.review.add(1, twin)),
      coordinator.post_call(Server.review.accept(Seen.of(early))),
      coordinator.post_call(Server.review.reword(1, other.id, Edit.of(other.wording, twin))),
    ]
    expect replies.all(reply => reply.contains("That question is already on the ballot."))
  })
}

test "a stray space doesn't make a question a new one" with scenarios {
  play(() => {
    coordinator = started()
    coordinator.send(Server.review.add(1, asking("Does rest help?")))
    expect coordinator.send(Server.review.add(1, asking("Does rest  help?"))) fails e
      and e.message == "That question is already on the ballot."
  })
}

test "a closing mark or another apostrophe makes no new question, but any other sign does"
    with scenarios {
  play(() => {
    desk = started()
    for text in ["Τι φταίει;", "Is it Crohn´s?", "Why?"] {
      desk.send(Server.review.add(1, asking(text)))
    }

    for text in ["Τι φταίει", "is it Crohn's"] {
      expect desk.send(Server.review.add(1, asking(text))) fails e
        and e.message == "That question is already on the ballot."
    }

    for text in ["Why!", "¿Why?", "Is it Crohns?"] { desk.send(Server.review.add(1, asking(text))) }
    expect ballot_of(desk).size == 6
  })
}
