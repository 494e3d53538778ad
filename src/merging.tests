// The calls that merge questions and take them out. merging_page.tests has the screens.
import calls { Edit }
import tasks
import server/scenarios { anonymous, kill, start }
import ../share/question { Reason }
import ./account { joined }
import ./ballots
import ./helpers/answering {
  accept_one, decline_as_it_is, decline_one, looked_at, merge_into, merge_into_new, merged_one, own,
  reword_one, suggested, take_out_one, ticking,
}
import ./helpers/example {
  at_first, cast_and_close, example, Example, example_vote, merged_example,
}
import ./helpers/reading { overview, removed, texts_of }
import ./helpers/running {
  asking, ballot_of, hold_vote, named, open_voting, publish_list, start_next, started, voter, Votes,
}
import ./main { play }
import ./questions
import ./results
import ./review
import ./voting

test "suggestions and a question on the ballot are merged into a new one, stopped or not"
    with scenarios {
  play(() => {
    Example { desk, .. } = example()
    expect overview(desk) == at_first
    desk.send(Server.review.set_stopped(1, each(false, true)))
    merge_into_new(desk, ["S1", "S3", "Q4"], "F")
    expect overview(desk) == "F(S1 S3 Q4) Q2 | S5"
  })
}

test "nobody can reword, accept, decline or merge into a merged suggestion" with scenarios {
  play(() => {
    Example { desk, bo, .. } = example()
    (seen, ticked) = (looked_at(desk, "S3"), ticking(desk, ["S3"]))
    merge_into(desk, ["S3"], "Q2")
    change = Edit.of(seen.question.wording, asking("Buy my pills"))
    expect bo.send(Server.questions.reword(1, seen.question.id, change)) fails e
      and e.message.contains("already answered")
    replies = [
      desk.post_call(Server.review.reword(1, seen.question.id, change)),
      desk.post_call(Server.review.accept(Seen.of(seen.question))),
      desk.post_call(Server.review.decline(seen.question.id, Seen.of(seen), :answered)),
    ]
    expect replies.all(reply => reply.contains("That question has been merged into another."))
    expect desk.send(Server.merging.into_new(1, ticked, asking("F"))) fails e
      and e.code == "changed_elsewhere"
    expect desk.send(Server.merging.into_listed(1, ticking(desk, ["S1"]), Seen.of(seen))) fails e
      and e.message.contains("isn't on the ballot")
    expect overview(desk) == "Q2(S3) Q4 | S1 S5"
  })
}

test "a question takes its merged suggestions along, and declining their home sends them back"
    with scenarios {
  play(() => {
    Example { desk, .. } = merged_example()
    merge_into(desk, ["F", "S5"], "Q2")
    expect overview(desk) == "Q2(S1 S3 Q4 S5 F) | "
    reason = each(Reason.all)
    decline_one(desk, "Q2", reason)
    expect overview(desk) == " | S1 S3 Q4 S5 F"
  })
}

type Change = reworded | withdrawn | accepted | declined | merged | added_to | taken_from

test "a merge is refused whole if a ticked question has changed or gone" with scenarios {
  (change, is_into_new) = (each(Change.all), each(true, false))
  play(() => {
    Example { desk, ann, bo, .. } = example()
    merge_into(desk, ["S5"], "Q4")
    (ticked, home) = (ticking(desk, ["S1", "S3", "Q4"]), Seen.of(looked_at(desk, "Q2")))
    third = own(bo, "S3")
    match change {
      :reworded => {
        _ = bo.send(Server.questions.reword(1, third.id, Edit.of(third.wording, asking("X"))))
      }
      :withdrawn => bo.send(Server.questions.withdraw(Seen.of(third)))
      :accepted => desk.send(Server.review.accept(Seen.of(third)))
      :declined => decline_as_it_is(desk, third, :answered)
      :merged => merge_into_new(desk, ["S3"], "G")
      :added_to => merge_into(desk, [suggested(bo, "S6").wording.text], "Q4")
      :taken_from => ann.send(Server.questions.withdraw(Seen.of(own(ann, "S5"))))
    }

    before = overview(desk)
    reply = if is_into_new {
      desk.post_call(Server.merging.into_new(1, ticked, asking("F")))
    } else {
      desk.post_call(Server.merging.into_listed(1, ticked, home))
    }

    expect reply.contains("A ticked question has changed or gone, so nothing was merged.")
    expect overview(desk) == before
  })
}

test "a merge is refused if the question that they're going into has changed or gone"
    with scenarios {
  change = each(Change.reworded, :declined, :merged, :added_to)
  play(() => {
    Example { desk, .. } = example()
    (ticked, home) = (ticking(desk, ["S1", "S3"]), looked_at(desk, "Q2"))
    match change {
      :reworded => reword_one(desk, "Q2", asking("X"))
      :declined => desk.send(Server.review.decline(home.question.id, Seen.of(home), :answered))
      :merged => merge_into(desk, ["Q2"], "Q4")
      else => merge_into(desk, ["S5"], "Q2")
    }

    before = overview(desk)
    expect desk.send(Server.merging.into_listed(1, ticked, Seen.of(home))) fails e
      and e.message.starts_with("The question that they're going into")
    expect overview(desk) == before
  })
}

test "a merge needs a coordinator, something to merge, and another question for the ballot"
    with scenarios {
  play(() => {
    Example { desk, ann, .. } = example()
    expect ann.send(Server.merging.into_new(1, ticking(desk, ["S1"]), asking("F"))) fails e
      and e.kind is :forbidden
    expect merge_into(desk, ["S1"], "S3") fails e and e.message.contains("isn't on the ballot")
    expect merge_into(desk, ["S1", "Q2"], "Q2") fails e
      and e.message == "A question can't be merged into itself."
    expect merge_into(desk, ["Q2"], "Q2") fails e
      and e.message == "A question can't be merged into itself."
    expect merge_into_new(desk, [], "F") fails e and e.message == "Tick the questions to merge."
    expect merge_into_new(desk, ["S1"], "q4?") fails e
      and e.message == "That question is already on the ballot."
    expect overview(desk) == at_first

    merge_into_new(desk, ["S1", "Q4", "S1"], "Q4")
    expect overview(desk) == "Q4(S1 Q4) Q2 | S3 S5"
  })
}

// ## Age

test "a question is as old as the oldest suggestion that's merged into it now" with scenarios {
  play(() => {
    Example { desk, ann, .. } = example()
    merge_into(desk, ["S5"], "Q2")
    expect overview(desk) == "Q2(S5) Q4 | S1 S3"
    merge_into(desk, ["S1"], "Q4")
    expect overview(desk) == "Q4(S1) Q2(S5) | S3"
    ann.send(Server.questions.withdraw(Seen.of(own(ann, "S1"))))
    expect overview(desk) == "Q2(S5) Q4 | S3"
  })
}

test "a new question wins the ties of its oldest suggestion, and leads the next ballot too"
    with scenarios {
  play(() => {
    Example { desk, .. } = example_vote()
    cast_and_close(desk)
    publish_list(desk)
    kill()
    start([])
    standings = anonymous().send(Server.results.report(1)).outcome.standings
    expect texts_of(standings.map(it => copy it.question)) == ["F", "Q2", "S5"]
    expect standings.map(it => it.place.rank() else 0) == [1, 2, 3]
    expect standings.map(it => it.score else 0) == [200.0, 200.0, 100.0]
    expect standings.map(it => copy it.first_choice_of) == [[:patients, :caregivers], [], []]

    start_next(desk, [])
    expect overview(desk) == "F Q2 S5 | "
  })
}

// Q12 is the oldest by its suggestion. Q11 has three merged into it, which are no votes.
test "age decides the tenth place and an unnumbered list's order, and a suggestion is no vote"
    with scenarios {
  voters = each(1, 3)
  play(() => {
    (desk, ann) = (started(), joined("ann"))
    _ = suggested(ann, "Early")
    for number in 1..=12 { desk.send(Server.review.add(1, asking("Q{number}"))) }
    for number in 1..=3 { _ = suggested(ann, "Late{number}") }
    merge_into(desk, ["Early"], "Q12")
    merge_into(desk, ["Late1", "Late2", "Late3"], "Q11")
    expect texts_of(ballot_of(desk))[..2] == ["Q12", "Q1"]
    hold_vote(desk, Votes { patients: List.filled(voters, named([1])) })
    ten = desk.send(Server.results.report(1)).outcome.top_ten()
    first_two: List<Int> = if voters == 1 { [12, 1] } else { [1, 12] }
    expect ten.map(it => Text(it.question.wording.text))
      == named(first_two + [2, 3, 4, 5, 6, 7, 8, 9])
  })
}

// ## Changing one's mind

test "a suggestion that's taken out waits at its own age, and an author can remove a merged one"
    with scenarios {
  play(() => {
    Example { desk, bo, .. } = merged_example()
    take_out_one(desk, "S1")
    expect overview(desk) == "Q2 F(S3 Q4) | S1 S5"
    desk.send(Server.review.set_stopped(1, each(false, true)))
    bo.send(Server.questions.withdraw(Seen.of(own(bo, "S3"))))
    expect overview(desk) == "Q2 F(Q4) | S1 S5"
  })
}

test "a suggestion is taken out even if its author then has more than ten waiting" with scenarios {
  play(() => {
    Example { desk, ann, .. } = merged_example()
    for number in 2..=10 { _ = suggested(ann, "More {number}?") }
    take_out_one(desk, "S1")
    expect desk.send(Server.review.waiting(1)).size == 11
    expect suggested(ann, "One more?") fails e and e.message.starts_with("You have 11 suggestions")
  })
}

test "a late Take out or Erase doesn't undo what has happened since" with scenarios {
  play(() => {
    Example { desk, ann, .. } = merged_example()
    (first, home_id) = merged_one(desk, "S1")
    (taking, erasing) =
      (Server.merging.take_out(Seen.of(first), home_id), Server.review.erase_merged(Seen.of(first)))
    expect ann.send(taking) fails e and e.kind is :forbidden
    expect ann.send(erasing) fails e and e.kind is :forbidden
    desk.send(taking)
    expect desk.send(taking) fails e and e.message == "That suggestion is no longer merged."
    expect desk.send(erasing) fails e and e.message == "That suggestion is no longer merged."

    merge_into(desk, ["S1"], "Q2")
    expect desk.send(taking) fails e and e.message.contains("moved to another question")
    desk.send(erasing)
    expect desk.send(taking) fails e and e.code == "changed_elsewhere"
    expect overview(desk) == "Q2({removed}) F(S3 Q4) | S5"
  })
}

test "once voting opens, nothing is merged, taken out, erased or removed, or picked if it's merged"
    with scenarios {
  play(() => {
    Example { desk, ann, cy, .. } = merged_example()
    ((first, home_id), fourth) = (merged_one(desk, "S1"), own(cy, "Q4"))
    accept_one(desk, "S5")
    (ticked, home) = (ticking(desk, ["S5"]), Seen.of(looked_at(desk, "Q2")))
    open_voting(desk)
    replies = [
      desk.post_call(Server.merging.into_listed(1, ticked, home)),
      desk.post_call(Server.merging.into_new(1, ticked, asking("G"))),
      desk.post_call(Server.merging.take_out(Seen.of(first), home_id)),
      desk.post_call(Server.review.erase_merged(Seen.of(first))),
      ann.post_call(Server.questions.withdraw(Seen.of(first))),
    ]
    expect replies.all(reply => reply.contains("This round has stopped collecting questions"))
    expect voter("di", :patients, []).send(Server.ballots.set_pick(fourth.id, 1, true)) fails e
      and e.message == "That question isn't on the ballot."
    expect overview(desk) == "F Q2 S5 | "
  })
}

// ## Races

test "of two merges, a rewording and a decline that race, each is done whole or not at all"
    with scenarios {
  play(() => {
    Example { desk, bo, .. } = example()
    (third, home) = (own(bo, "S3"), looked_at(desk, "Q2"))
    (for_new, for_listed) = (ticking(desk, ["S1", "S3"]), ticking(desk, ["S1", "S5"]))
    simulate(only: [], () => {
      done = tasks.map_index(4, i => {
        reply = match i {
          0 => desk.post_call(Server.merging.into_new(1, for_new, asking("F")))
          1 => desk.post_call(Server.merging.into_listed(1, for_listed, Seen.of(home)))
          2 => bo.post_call(
            Server.questions.reword(1, third.id, Edit.of(third.wording, asking("X")))
          )
          else => desk.post_call(Server.review.decline(home.question.id, Seen.of(home), :answered))
        }

        reply.status() == 200
      })

      expect done[1] != done[3] and done[0] != done[2]
      expect overview(desk) == match (done[0], done[1]) {
        (true, _) => "F(S1 S3) Q4 | S5"
        (_, true) => "Q2(S1 S5) Q4 | X"
        else => "Q4 | S1 X S5"
      }
    })
  })
}

test "if taking one out races the opening of the vote, just one of them is done" with scenarios {
  play(() => {
    Example { desk, ann, .. } = merged_example()
    desk.send(Server.review.accept(Seen.of(own(ann, "S5"))))
    ((third, home_id), ballot) = (merged_one(desk, "S3"), desk.send(Server.questions.accepted(1)))
    simulate(only: [], () => {
      replies = tasks.map_index(2, i => match i {
        0 => desk.post_call(Server.merging.take_out(Seen.of(third), home_id))
        else => desk.post_call(Server.voting.open(1, Seen.of(ballot), Clock.now() + 1h))
      })

      is_out = replies[0].status() == 200
      expect (replies[1].status() == 200) != is_out
      expect overview(desk) == if is_out { "F(S1 Q4) Q2 S5 | S3" } else { "F Q2 S5 | " }
    })
  })
}
