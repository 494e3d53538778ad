import tasks
import test_tabs { BrowserTab, css }
import server/scenarios { TestClient, anonymous, becomes_true, checkpoint, kill, start, wait }
import ./account { joined }
import ./helpers/running { close_voting, on_ballot, open_voting, started, voter, with_questions }
import ./main { play }
import ./questions

fn picks_of(member: TestClient) -> List<Text> { member.send(Server.ballots.my_picks(1)).ids }

test "a member chooses a group, and can change it before voting opens" with scenarios, test_tabs {
  play(() => {
    _ = started()
    tab = joined("ann").open_tab("/")
    expect tab.count(css("[aria-pressed=true]")) == 0
    tab.click("Take part as a patient")
    tab.click("Take part as a caregiver")
    tab.reload()
    expect tab.texts(css("[aria-pressed=true] strong")) == ["I'm a caregiver"]
  })
}

test "nobody can choose a group in a round that doesn't exist" with scenarios {
  play(() => {
    expect started().send(Server.ballots.choose_group(each(0, 2), :patients)) fails e
      and e.message == "There's no such round."
  })
}

test "a latecomer chooses a group, picks five questions and swaps one" with scenarios, test_tabs {
  play(() => {
    open_voting(with_questions(7))
    tab = joined("ann").open_tab("/")
    tab.click("Take part as a clinician")
    tab.click("Yes, I'm a clinician")
    expect tab.is_visible("You count as a clinician.")
    for number in 1..=5 { tab.click(css("input[aria-label=Q{number}]")) }
    expect tab.is_visible("5 of 5 picked") and tab.is_disabled(css("input[aria-label=Q7]"))

    tab.click("Remove Q2")
    expect tab.is_visible("4 of 5 picked")
    tab.click(css("input[aria-label=Q7]"))
    tab.reload()
    expect tab.texts(css("#picked p")).sorted() == ["Q1", "Q3", "Q4", "Q5", "Q7"]
  })
}

test "each member gets every question, in an order of their own that stays put"
    with scenarios, test_tabs {
  play(() => {
    open_voting(with_questions(9))
    (ann, bo) =
      (voter("ann", :patients, []).open_tab("/"), voter("bo", :patients, []).open_tab("/"))
    listed = css("#ballot .question")
    order = ann.texts(listed)
    expect order.sorted() == ["Q1", "Q2", "Q3", "Q4", "Q5", "Q6", "Q7", "Q8", "Q9"]
    expect order != bo.texts(listed)
    ann.click(css("input[aria-label=Q4]"))
    ann.reload()
    expect ann.texts(listed) == order
  })
}

test "a pick that can't be saved is never called saved, and goes back" with scenarios, test_tabs {
  play(() => {
    open_voting(with_questions(2))
    tab = voter("ann", :patients, []).open_tab("/")
    tab.set_network(:offline)
    tab.click(css("input[aria-label=Q1]"))
    expect tab.is_visible("1 of 5 picked") and tab.is_visible("Saving…")
    wait(1m)
    expect tab.is_visible("0 of 5 picked") and tab.has_text(css("body"), "can't be reached")
  })
}

test "of seven picks that are sent at once, just five are saved" with scenarios {
  play(() => {
    open_voting(with_questions(7))
    ann = voter("ann", :patients, [])
    ids = ann.send(Server.questions.accepted(1)).map(question => copy question.id)
    simulate(only: [], () => {
      replies = tasks.map_index(7, i => ann.post_call(Server.ballots.set_pick(ids[i], 1, true)))
      expect replies.count(reply => reply.contains("You've used all 5 of your picks.")) == 2
      expect picks_of(ann).size == 5
    })
  })
}

test "picking a question twice counts once, and lasts through a crash" with scenarios {
  play(() => {
    open_voting(with_questions(2))
    ann = voter("ann", :patients, ["Q2", "Q2"])
    kill()
    start([])
    expect picks_of(ann) == [on_ballot(ann, "Q2").id]
  })
}

test "a pick needs an account, an open vote, a group and a question on the ballot" with scenarios {
  play(() => {
    (coordinator, ann) = (with_questions(2), voter("ann", :patients, []))
    picking = Server.ballots.set_pick(on_ballot(ann, "Q1").id, 1, true)
    expect ann.send(picking) fails e and e.message == "Voting hasn't opened yet."
    open_voting(coordinator, length: 1h)
    expect anonymous().send(picking) fails e and e.kind is :signed_out
    expect coordinator.send(picking) fails e and e.message.starts_with("Choose your group")
    expect ann.send(Server.ballots.set_pick("made-up", 1, true)) fails e
      and e.message == "That question isn't on the ballot."

    wait(1h)
    expect ann.send(picking) fails e and e.message == "Voting has closed."
    expect coordinator.send(Server.ballots.choose_group(1, :patients)) fails e
      and e.message == "Voting has closed."
  })
}

test "the turnout counts members who have a pick, and not picks or onlookers" with scenarios {
  play(() => {
    open_voting(with_questions(3))
    _ = (
      voter("ann", :patients, ["Q1", "Q2", "Q3"]),
      voter("bo", :patients, ["Q1"]),
      voter("cy", :patients, []),
    )
    (_, ed) = (voter("di", :clinicians, ["Q2"]), voter("ed", :caregivers, ["Q3"]))
    ed.send(Server.ballots.set_pick(on_ballot(ed, "Q3").id, 1, false))
    expect ed.send(Server.ballots.turnout(1)) == Headcount { patients: 2, clinicians: 1 }
  })
}

test "the server's log doesn't say which question a member picked" with scenarios {
  play(() => {
    open_voting(with_questions(2))
    since = checkpoint()
    ann = voter("ann", :patients, ["Q2"])
    expect since.places_reached(on_ballot(ann, "Q2").id).is_empty()
  })
}

test "a lone clinician isn't promised that nobody can see their picks" with scenarios, test_tabs {
  play(() => {
    open_voting(with_questions(2))
    for name in ["ann", "bo", "cy"] { _ = voter(name, :patients, ["Q1"]) }
    screen = voter("di", :clinicians, []).open_tab("/").screen()
    expect not screen.contains("Only you can see your picks")
    expect screen.contains("the published ten could show them, even all of them")
  })
}

const could_show = "count in full, and the published ten could show them, even all of them."

// Whether the warning is above the questions. The promise has to be there just if it isn't.
fn is_warned(tab: BrowserTab) -> Bool {
  (above, questions) = tab.screen().cut_text("Search the questions")
  expect questions is not none
  expect above.contains(could_show) != tab.screen().contains("Only you can see your picks")
  above.contains(could_show)
}

test "a ballot has the warning just while fewer than three of its own group have voted"
    with scenarios, test_tabs {
  (mine, others) = (each(Group.all), each(0, 3))
  play(() => {
    open_voting(with_questions(2))
    for group in Group.all.filter(it => it != mine) {
      for i in 0..others { _ = voter("{group.name}{i}", group, ["Q1"]) }
    }

    _ = voter("onlooker", mine, [])
    tab = voter("ann", mine, []).open_tab("/")
    for name in ["bo", "cy"] {
      expect is_warned(tab)
      _ = voter(name, mine, ["Q1", "Q2"])
      wait(5s)
    }

    expect is_warned(tab)
    di = voter("di", mine, ["Q2"])
    expect becomes_true(5s, () => not is_warned(tab))

    // It comes back if one of the three withdraws, and her own vote counts toward them.
    di.send(Server.ballots.set_pick(on_ballot(di, "Q2").id, 1, false))
    expect becomes_true(5s, () => is_warned(tab))
    tab.click(css("input[aria-label=Q2]"))
    expect becomes_true(5s, () => not is_warned(tab))
  })
}

test "no screen promises a lone voter secrecy, and each that warns of it does so plainly"
    with scenarios, test_tabs {
  play(() => {
    coordinator = with_questions(2)
    open_voting(coordinator)
    ann = voter("ann", :clinicians, ["Q1"])
    var warnings = List<Text>()
    for address in ["/", "/how-it-works"] { warnings.push(ann.open_tab(address).screen()) }
    warnings.push(coordinator.open_tab("/coordinate").screen())
    welcome = anonymous().open_tab("/").screen()
    close_voting(coordinator)
    warnings.push(coordinator.open_tab("/coordinate").screen())

    expect warnings.all(screen => screen.contains(could_show))
    for screen in warnings + [welcome] {
      for promise in ["Only you can see", "never show", "hint"] {
        expect not screen.contains(promise)
      }
    }
  })
}
