// Erasing words while their round is collecting, and leaving no trace of them. erasing_lists.tests
// has erasing from a result, and erasing_rounds.tests how far an erasure reaches in other rounds.
import calls { Edit, Seen }
import test_tabs { css }
import server/scenarios { Call, TestClient, anonymous, becomes_true, kill, start, wait }
import ./account { joined }
import ./candidates { Candidate }
import ./helpers/answering {
  as_it_is, decline_as_it_is, decline_one, erase_on_page, erase_while_merged, looked_at, merge_into,
  merge_into_new, own, suggested, take_out_one, ticking, with_one_key,
}
import ./helpers/example { Example, example, merged_example }
import ./helpers/reading { is_in_a_row, overview, removed, texts_of }
import ./helpers/running { asking, hold_vote, publish_list, started, Votes, with_questions }
import ./main { play }
import ./merging
import ./people { invited }
import ./questions
import ./results
import ./review

pub const about_jo = "Why did my son Jo Example's liver fail at 6?"

// ## Declining for personal details

test "a suggestion with personal details is erased, and its author is told"
    with scenarios, test_tabs {
  play(() => {
    (coordinator, ann) = (started(), joined("ann"))
    _ = suggested(ann, "Why does Tom fall?")
    desk = coordinator.open_tab("/coordinate")
    desk.click("Decline Why does Tom fall?")
    desk.type("Reason to give its author", "personal")
    desk.set_network(each(:ok, :lost_reply(1)))
    desk.click("Decline it")
    wait(10s)
    expect desk.is_visible("Waiting to be read (0)")
    expect desk.screen() == coordinator.open_tab("/coordinate").screen()

    home = ann.open_tab("/")
    expect home.texts(css("#mine .question")) == ["This was erased, since it had personal details."]
    expect home.is_visible("Please ask again in general terms.")
  })
}

test "declining for personal details erases the declined and merged copies too" with scenarios {
  play(() => {
    (desk, ann, bo) = (started(), joined("ann"), joined("bo"))
    copies = List.filled_by(3, _ => suggested(ann, about_jo))
    _ = suggested(bo, "Why do livers fail?")
    desk.send(Server.review.accept(Seen.of(copies[0])))
    decline_one(desk, about_jo, :duplicate)
    home = Candidate { question: copies[0], is_on_ballot: true }
    ticked = ticking(desk, [about_jo, "Why do livers fail?"])
    desk.send(Server.merging.into_listed(1, ticked, Seen.of(home)))
    decline_one(desk, about_jo, :personal)

    mine = ann.send(Server.questions.mine(1))
    expect not mine.any(it => it.question.wording.text.contains("Jo Example"))
    expect mine.map(it => copy it.status)
      == [:declined(:personal), :declined(:duplicate), :declined(:personal)]
    expect overview(desk) == " | Why do livers fail?" and not is_in_a_row("Jo Example")
  })
}

test "the copies of a question that's declined as personal keep their answers, and a waiting one its words"
    with scenarios {
  play(() => {
    (desk, ann, text) = (with_questions(1), joined("ann"), "Why does Tom fall?")
    copies = List.filled_by(4, _ => suggested(ann, text))
    decline_as_it_is(desk, copies[1], :off_topic)
    (ticked, home) = (as_it_is(desk, copies[2]), looked_at(desk, "Q1"))
    desk.send(Server.merging.into_listed(1, Seen.of([ticked]), Seen.of(home)))
    decline_as_it_is(desk, copies[0], :personal)

    mine = ann.send(Server.questions.mine(1))
    expect texts_of(mine.map(it => copy it.question))
      == ["This was erased, since it had personal details.", removed, removed, text]
    expect mine.map(it => copy it.status)
      == [:declined(:personal), :declined(:off_topic), :merged(home.question.id), :waiting]
  })
}

test "a repeat of a rewording isn't answered with words that were declined as personal"
    with scenarios {
  play(() => {
    (desk, ann) = (started(), joined("ann"))
    first = suggested(ann, "Kidneys")
    change = Edit.of(first.wording, asking("Tom's kidneys"))
    save = with_one_key(ann).new_call(Server.questions.reword(1, first.id, change))
    expect save.send().contains("Tom's kidneys")
    decline_one(desk, "Tom's kidneys", :personal)
    expect not save.send().contains("Tom's kidneys")
  })
}

// ## Erasing a merged suggestion

test "an erased suggestion stays merged, and its home stays as old" with scenarios {
  play(() => {
    Example { desk, .. } = merged_example()
    erase_while_merged(desk, "S1")
    expect overview(desk) == "F({removed} S3 Q4) Q2 | S5"
  })
}

test "an erased suggestion is declined for personal details where it would go back to waiting"
    with scenarios {
  play(() => {
    Example { desk, bo, .. } = merged_example()
    merge_into(desk, ["F", "S5"], "Q2")
    erase_while_merged(desk, "S3")
    expect overview(desk) == "Q2(S1 {removed} Q4 S5 F) | "
    if each(false, true) { take_out_one(desk, removed) }
    decline_one(desk, "Q2", :answered)
    expect overview(desk) == " | S1 Q4 S5 F"
    expect bo.send(Server.questions.mine(1)).map(it => copy it.status) == [:declined(:personal)]
  })
}

test "an author still sees where an erased suggestion went, and then that it was declined"
    with scenarios, test_tabs {
  play(() => {
    Example { desk, ann, .. } = merged_example()
    erase_while_merged(desk, "S1")
    tab = ann.open_tab("/")
    expect tab.texts(css("#mine .question")) == ["S5", removed]
    expect tab.texts(css("#mine .merged-into")) == ["It went into: F"]
    expect not tab.received_text().contains(`"S1"`)

    take_out_one(desk, removed)
    expect becomes_true(5s, () => tab.is_visible("This was erased, since it had personal details."))
    expect tab.texts(css("#mine .badge")) == ["Waiting to be read", "Declined"]
    expect tab.count(css("#mine .merged-into")) == 0
  })
}

test "erasing a merged suggestion leaves a copy that's waiting or on the ballot to be answered"
    with scenarios {
  play(() => {
    Example { desk, bo, .. } = example()
    merge_into_new(desk, ["S1"], "S1")
    _ = suggested(bo, "S3")
    merge_into(desk, ["S3"], "Q2")
    for text in ["S1", "S3"] { erase_while_merged(desk, text) }
    expect overview(desk) == "S1({removed}) Q2({removed}) Q4 | S5 S3"
  })
}

// ## Leaving no trace

test "a merged suggestion's erased words are in no row and no reply, even as a copy or a repeat"
    with scenarios {
  is_by_author = each(true, false)
  play(() => {
    (Example { desk, ann, bo, .. }, (cora, _)) = (example(), invited("cora", :coordinator))
    first = own(ann, "S1")
    change = Edit.of(first.wording, asking("Why does Tom fall?"))
    save = if is_by_author {
      with_one_key(ann).new_call(Server.questions.reword(1, first.id, change))
    } else {
      with_one_key(cora).new_call(Server.review.reword(1, first.id, change))
    }

    expect save.send().contains("Tom")
    decline_as_it_is(desk, suggested(ann, "why does Tom fall"), :duplicate)
    merge_into(desk, [suggested(bo, "WHY does Tom fall?").wording.text], "Q2")
    merge_into_new(desk, ["Why does Tom fall?", "S3"], "F")
    erase_while_merged(desk, "Why does Tom fall?")
    kill()
    start([])
    expect overview(desk) == "F({removed} S3) Q2({removed}) Q4 | S5"
    expect not save.send().contains("Tom") and not is_in_a_row("Tom")
  })
}

// How the words about Jo get onto the ballot.
type Way = added | accepted | reworded_by_author | reworded_by_coordinator | suggested_twice

// Puts them last on the ballot. Returns the last save that had them, which a page may send again.
fn list_words_about_jo(way: Way, cora: TestClient, ann: TestClient) -> Call {
  (by_cora, by_ann) = (with_one_key(cora), with_one_key(ann))
  save = match way {
    :added => by_cora.new_call(Server.review.add(1, asking(about_jo)))
    :accepted | :suggested_twice => by_ann.new_call(Server.questions.suggest(1, asking(about_jo)))
    :reworded_by_author | :reworded_by_coordinator => {
      first = suggested(ann, "Why?")
      change = Edit.of(first.wording, asking(about_jo))
      if way is :reworded_by_author {
        by_ann.new_call(Server.questions.reword(1, first.id, change))
      } else {
        by_cora.new_call(Server.review.reword(1, first.id, change))
      }
    }
  }

  expect save.send().status() == 200
  if way is :suggested_twice { _ = suggested(ann, about_jo.replace("Why", "why ")) }
  for i, question in cora.send(Server.review.waiting(1)) {
    seen = Seen.of(question)
    if i == 0 {
      cora.send(Server.review.accept(seen))
    } else {
      decline_as_it_is(cora, question, :duplicate)
    }
  }

  save
}

test "erased words are in no row and no reply, however they got there and left a collecting round"
    with scenarios {
  (way, is_merged) = (each(Way.all), each(true, false))
  play(() => {
    (admin, (cora, _), ann) = (with_questions(1), invited("cora", :coordinator), joined("ann"))
    save = list_words_about_jo(way, cora, ann)
    if is_merged {
      merge_into(admin, [about_jo], "Q1")
      erase_while_merged(admin, about_jo)
    } else {
      decline_one(admin, about_jo, :personal)
    }

    kill()
    start([])
    expect not save.send().contains("Jo Example") and not is_in_a_row("Jo Example")
  })
}

test "erased words are in no row and no reply, however they got there and wherever they placed"
    with scenarios, test_tabs {
  (way, is_in_the_ten, is_published) = (each(Way.all), each(true, false), each(true, false))
  play(() => {
    (admin, (cora, _), ann) = (with_questions(10), invited("cora", :coordinator), joined("ann"))
    save = list_words_about_jo(way, cora, ann)
    hold_vote(admin, Votes { patients: [[if is_in_the_ten { about_jo } else { "Q1" }]] })
    if is_published { publish_list(admin) }
    expect is_in_a_row("Jo Example")

    erase_on_page(admin, 1, about_jo)
    kill()
    start([])
    expect not save.send().contains("Jo Example")
    for reader in [admin, ann, anonymous()] {
      replies = [
        reader.post_call(Server.results.report(1)),
        reader.post_call(Server.questions.accepted(1)),
        reader.post_call(Server.questions.mine(1)),
      ]
      expect not replies.any(reply => reply.contains("Jo Example"))
    }

    expect not is_in_a_row("Jo Example")
  })
}
