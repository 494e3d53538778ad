import calls { Edit }
import tasks
import test_tabs { BrowserTab, css }
import server/scenarios { TestClient, anonymous, becomes_true, kill, start, wait }
import ../share/question { QuestionText, Reason }
import ./account { joined }
import ./ballots
import ./helpers/answering {
  accept_one, decline_as_it_is, decline_one, erase_from_list, looked_at, merge_into, merge_into_new,
  merged_one, own, reword_one, suggested, take_out_one, ticking,
}
import ./helpers/example { cast_and_close, Example, example, example_vote, merged_example }
import ./helpers/reading { download, overview, removed, texts_of }
import ./helpers/running {
  asking, ballot_of, close_voting, hold_vote, named, open_voting, publish_list, publish_vote,
  start_next, started, vote, voter, Votes, with_questions,
}
import ./main { play }
import ./people { invited }
import ./questions
import ./results
import ./review
import ./voting

const at_first = "Q2 Q4 | S1 S3 S5"

test "suggestions and a question on the ballot are merged into a new one, stopped or not"
    with scenarios {
  play(() => {
    Example { desk, .. } = example()
    expect overview(desk) == at_first
    desk.send(Server.review.set_stopped(1, each(false, true)))
    merge_into_new(desk, ["S1", "S3", "Q4"], "F")
    expect overview(desk) == "F(S1 S3 Q4) Q2 | S5"
  })
}

test "nobody can reword, accept, decline or merge into a merged suggestion" with scenarios {
  play(() => {
    Example { desk, bo, .. } = example()
    (seen, ticked) = (looked_at(desk, "S3"), ticking(desk, ["S3"]))
    merge_into(desk, ["S3"], "Q2")
    change = Edit.of(seen.question.wording, asking("Buy my pills"))
    expect bo.send(Server.questions.reword(1, seen.question.id, change)) fails e
      and e.message.contains("already answered")
    replies = [
      desk.post_call(Server.review.reword(1, seen.question.id, change)),
      desk.post_call(Server.review.accept(Seen.of(seen.question))),
      desk.post_call(Server.review.decline(seen.question.id, Seen.of(seen), :answered)),
    ]
    expect replies.all(reply => reply.contains("That question has been merged into another."))
    expect desk.send(Server.merging.into_new(1, ticked, asking("F"))) fails e
      and e.code == "changed_elsewhere"
    expect desk.send(Server.merging.into_listed(1, ticking(desk, ["S1"]), Seen.of(seen))) fails e
      and e.message.contains("isn't on the ballot")
    expect overview(desk) == "Q2(S3) Q4 | S1 S5"
  })
}

test "a question takes its merged suggestions along, and declining their home sends them back"
    with scenarios {
  play(() => {
    Example { desk, .. } = merged_example()
    merge_into(desk, ["F", "S5"], "Q2")
    expect overview(desk) == "Q2(S1 S3 Q4 S5 F) | "
    reason = each(Reason.all)
    decline_one(desk, "Q2", reason)
    expect overview(desk) == " | S1 S3 Q4 S5 F"
  })
}

type Change = reworded | withdrawn | accepted | declined | merged | added_to | taken_from

test "a merge is refused whole if a ticked question has changed or gone" with scenarios {
  (change, is_into_new) = (each(Change.all), each(true, false))
  play(() => {
    Example { desk, ann, bo, .. } = example()
    merge_into(desk, ["S5"], "Q4")
    (ticked, home) = (ticking(desk, ["S1", "S3", "Q4"]), Seen.of(looked_at(desk, "Q2")))
    third = own(bo, "S3")
    match change {
      :reworded => {
        _ = bo.send(Server.questions.reword(1, third.id, Edit.of(third.wording, asking("X"))))
      }
      :withdrawn => bo.send(Server.questions.withdraw(Seen.of(third)))
      :accepted => desk.send(Server.review.accept(Seen.of(third)))
      :declined => decline_as_it_is(desk, third, :answered)
      :merged => merge_into_new(desk, ["S3"], "G")
      :added_to => merge_into(desk, [suggested(bo, "S6").wording.text], "Q4")
      :taken_from => ann.send(Server.questions.withdraw(Seen.of(own(ann, "S5"))))
    }

    before = overview(desk)
    reply = if is_into_new {
      desk.post_call(Server.merging.into_new(1, ticked, asking("F")))
    } else {
      desk.post_call(Server.merging.into_listed(1, ticked, home))
    }

    expect reply.contains("A ticked question has changed or gone, so nothing was merged.")
    expect overview(desk) == before
  })
}

test "a merge is refused if the question that they're going into has changed or gone"
    with scenarios {
  change = each(Change.reworded, :declined, :merged, :added_to)
  play(() => {
    Example { desk, .. } = example()
    (ticked, home) = (ticking(desk, ["S1", "S3"]), looked_at(desk, "Q2"))
    match change {
      :reworded => reword_one(desk, "Q2", asking("X"))
      :declined => desk.send(Server.review.decline(home.question.id, Seen.of(home), :answered))
      :merged => merge_into(desk, ["Q2"], "Q4")
      else => merge_into(desk, ["S5"], "Q2")
    }

    before = overview(desk)
    expect desk.send(Server.merging.into_listed(1, ticked, Seen.of(home))) fails e
      and e.message.starts_with("The question that they're going into")
    expect overview(desk) == before
  })
}

test "a merge needs a coordinator, something to merge, and another question for the ballot"
    with scenarios {
  play(() => {
    Example { desk, ann, .. } = example()
    expect ann.send(Server.merging.into_new(1, ticking(desk, ["S1"]), asking("F"))) fails e
      and e.kind is :forbidden
    expect merge_into(desk, ["S1"], "S3") fails e and e.message.contains("isn't on the ballot")
    expect merge_into(desk, ["S1", "Q2"], "Q2") fails e
      and e.message == "A question can't be merged into itself."
    expect merge_into(desk, ["Q2"], "Q2") fails e
      and e.message == "A question can't be merged into itself."
    expect merge_into_new(desk, [], "F") fails e and e.message == "Tick the questions to merge."
    expect merge_into_new(desk, ["S1"], "q4?") fails e
      and e.message == "That question is already on the ballot."
    expect overview(desk) == at_first

    merge_into_new(desk, ["S1", "Q4", "S1"], "Q4")
    expect overview(desk) == "Q4(S1 Q4) Q2 | S3 S5"
  })
}

// ## Age

test "a question is as old as the oldest suggestion that's merged into it now" with scenarios {
  play(() => {
    Example { desk, ann, .. } = example()
    merge_into(desk, ["S5"], "Q2")
    expect overview(desk) == "Q2(S5) Q4 | S1 S3"
    merge_into(desk, ["S1"], "Q4")
    expect overview(desk) == "Q4(S1) Q2(S5) | S3"
    ann.send(Server.questions.withdraw(Seen.of(own(ann, "S1"))))
    expect overview(desk) == "Q2(S5) Q4 | S3"
  })
}

test "a new question wins the ties of its oldest suggestion, and leads the next ballot too"
    with scenarios {
  play(() => {
    Example { desk, .. } = example_vote()
    cast_and_close(desk)
    publish_list(desk)
    kill()
    start([])
    standings = anonymous().send(Server.results.report(1)).outcome.standings
    expect texts_of(standings.map(it => copy it.question)) == ["F", "Q2", "S5"]
    expect standings.map(it => it.place.rank() else 0) == [1, 2, 3]
    expect standings.map(it => it.score else 0) == [200.0, 200.0, 100.0]
    expect standings.map(it => copy it.first_choice_of) == [[:patients, :caregivers], [], []]

    start_next(desk, [])
    expect overview(desk) == "F Q2 S5 | "
  })
}

// Q12 is the oldest by its suggestion. Q11 has three merged into it, which are no votes.
test "age decides the tenth place and an unnumbered list's order, and a suggestion is no vote"
    with scenarios {
  voters = each(1, 3)
  play(() => {
    (desk, ann) = (started(), joined("ann"))
    _ = suggested(ann, "Early")
    for number in 1..=12 { desk.send(Server.review.add(1, asking("Q{number}"))) }
    for number in 1..=3 { _ = suggested(ann, "Late{number}") }
    merge_into(desk, ["Early"], "Q12")
    merge_into(desk, ["Late1", "Late2", "Late3"], "Q11")
    expect texts_of(ballot_of(desk))[..2] == ["Q12", "Q1"]
    hold_vote(desk, Votes { patients: List.filled(voters, named([1])) })
    ten = desk.send(Server.results.report(1)).outcome.top_ten()
    first_two: List<Int> = if voters == 1 { [12, 1] } else { [1, 12] }
    expect ten.map(it => Text(it.question.wording.text))
      == named(first_two + [2, 3, 4, 5, 6, 7, 8, 9])
  })
}

// ## Changing one's mind

test "a suggestion that's taken out waits at its own age, and an author can remove a merged one"
    with scenarios {
  play(() => {
    Example { desk, bo, .. } = merged_example()
    take_out_one(desk, "S1")
    expect overview(desk) == "Q2 F(S3 Q4) | S1 S5"
    desk.send(Server.review.set_stopped(1, each(false, true)))
    bo.send(Server.questions.withdraw(Seen.of(own(bo, "S3"))))
    expect overview(desk) == "Q2 F(Q4) | S1 S5"
  })
}

test "a suggestion is taken out even if its author then has more than ten waiting" with scenarios {
  play(() => {
    Example { desk, ann, .. } = merged_example()
    for number in 2..=10 { _ = suggested(ann, "More {number}?") }
    take_out_one(desk, "S1")
    expect desk.send(Server.review.waiting(1)).size == 11
    expect suggested(ann, "One more?") fails e and e.message.starts_with("You have 11 suggestions")
  })
}

test "a late Take out or Erase doesn't undo what has happened since" with scenarios {
  play(() => {
    Example { desk, ann, .. } = merged_example()
    (first, home_id) = merged_one(desk, "S1")
    (taking, erasing) =
      (Server.merging.take_out(Seen.of(first), home_id), Server.review.erase_merged(Seen.of(first)))
    expect ann.send(taking) fails e and e.kind is :forbidden
    expect ann.send(erasing) fails e and e.kind is :forbidden
    desk.send(taking)
    expect desk.send(taking) fails e and e.message == "That suggestion is no longer merged."
    expect desk.send(erasing) fails e and e.message == "That suggestion is no longer merged."

    merge_into(desk, ["S1"], "Q2")
    expect desk.send(taking) fails e and e.message.contains("moved to another question")
    desk.send(erasing)
    expect desk.send(taking) fails e and e.code == "changed_elsewhere"
    expect overview(desk) == "Q2({removed}) F(S3 Q4) | S5"
  })
}

test "once voting opens, nothing is merged, taken out, erased or removed, or picked if it's merged"
    with scenarios {
  play(() => {
    Example { desk, ann, cy, .. } = merged_example()
    ((first, home_id), fourth) = (merged_one(desk, "S1"), own(cy, "Q4"))
    accept_one(desk, "S5")
    (ticked, home) = (ticking(desk, ["S5"]), Seen.of(looked_at(desk, "Q2")))
    open_voting(desk)
    replies = [
      desk.post_call(Server.merging.into_listed(1, ticked, home)),
      desk.post_call(Server.merging.into_new(1, ticked, asking("G"))),
      desk.post_call(Server.merging.take_out(Seen.of(first), home_id)),
      desk.post_call(Server.review.erase_merged(Seen.of(first))),
      ann.post_call(Server.questions.withdraw(Seen.of(first))),
    ]
    expect replies.all(reply => reply.contains("This round has stopped collecting questions"))
    expect voter("di", :patients, []).send(Server.ballots.set_pick(fourth.id, 1, true)) fails e
      and e.message == "That question isn't on the ballot."
    expect overview(desk) == "F Q2 S5 | "
  })
}

// ## Telling authors

const homes = "#mine .merged-into"

test "each author sees which question theirs went into, in its current words, and no other's"
    with scenarios, test_tabs {
  play(() => {
    Example { desk, ann, bo, cy } = merged_example()
    tabs = [ann, bo, cy].map(member => member.open_tab("/"))
    for tab in tabs {
      expect tab.texts(css(homes)) == ["It went into: F"]
      expect tab.texts(css("#accepted .question")) == ["F", "Q2"]
    }

    expect tabs[0].texts(css("#mine .badge")) == ["Waiting to be read", "Merged"]
    expect tabs[1].texts(css("#mine .question")) == ["S3"] and not tabs[1].is_visible("Edit S3")
    reword_one(desk, "F", asking("Why tired?"))
    for tab in tabs {
      expect becomes_true(5s, () => tab.texts(css(homes)) == ["It went into: Why tired?"])
    }

    received = tabs[1].received_text()
    expect received.contains(`"S3"`) and not received.contains(`"S1"`)
    expect not received.contains(`"Q4"`)

    tabs[2].click("Remove Q4")
    tabs[2].click(css("dialog button", text: "Remove"))
    expect overview(desk) == "Why tired?(S1 S3) Q2 | S5"
  })
}

test "during the vote an author sees where theirs went, and can't change it"
    with scenarios, test_tabs {
  play(() => {
    Example { desk, ann, .. } = example_vote()
    if each(false, true) { ann.send(Server.ballots.choose_group(1, :patients)) }
    tab = ann.open_tab("/")
    expect tab.texts(css("#mine .question")) == ["S5", "S1"]
    expect tab.texts(css("#mine .badge")) == ["On the ballot", "Merged"]
    expect tab.texts(css(homes)) == ["It went into: F"] and tab.count(css("#mine button")) == 0
    expect not desk.open_tab("/").is_visible("Your suggestions")
  })
}

// ## The coordinator's page

fn tick_and_review(tab: BrowserTab, texts: [Str]) {
  for text in texts { tab.click("Tick {text}") }
  tab.click("Merge {texts.size} ticked")
}

fn word_the_new_one(tab: BrowserTab, text: Str) {
  tab.type("The new question", text)
  tab.type(css("dialog select"), "daily_life")
}

fn choose_home(tab: BrowserTab, text: Str) {
  tab.click("A question on the ballot")
  tab.type("Find it on the ballot", text)
  tab.click(css("[role=option]", text: text))
}

test "a coordinator ticks across searches, sees all that's ticked, and words the new question"
    with scenarios, test_tabs {
  play(() => {
    Example { desk, .. } = example()
    tab = desk.open_tab("/coordinate")
    tab.click("Tick S1")
    tab.click("Tick Q2")
    tab.type("Search the questions", "q4")
    expect tab.texts(css("#waiting .question, #accepted .question")) == ["Q4"]
    expect tab.is_visible("Showing 0 of 3.") and tab.is_visible("Showing 1 of 2.")
    tab.click("Tick all 1 shown")
    tab.type("Search the questions", "S3")
    tab.click("Tick S3")
    tab.type("Search the questions", "")
    tab.type("Show a topic", "daily_life")
    expect tab.count(css(".question-cards > li")) == 0 and tab.is_disabled("Tick all 0 shown")

    tab.click("Merge 4 ticked")
    expect tab.texts(css("#ticked .words")) == ["Q2", "Q4", "S1", "S3"]
    tab.click("Untick Q2")
    word_the_new_one(tab, "Q2")
    tab.click("Merge 3 questions")
    expect tab.has_text(css("dialog"), "That question is already on the ballot.")
    expect overview(desk) == at_first

    tab.type("The new question", "F")
    tab.set_network(each(:ok, :lost_reply(1), :repeat(5s)))
    tab.click("Merge 3 questions")
    wait(10s)
    expect overview(desk) == "F(S1 S3 Q4) Q2 | S5" and tab.count(css("dialog")) == 0
    expect tab.texts(css("#accepted .question")) == ["F"]
    tab.type("Show a topic", "")
    expect tab.texts(css("#waiting .question, #accepted .question")) == ["S5", "F", "Q2"]
    expect tab.count(css(".tick :checked")) == 0 and tab.is_disabled("Merge 0 ticked")
  })
}

test "a coordinator merges into a question on the ballot that isn't ticked"
    with scenarios, test_tabs {
  play(() => {
    Example { desk, .. } = merged_example()
    tab = desk.open_tab("/coordinate")
    tick_and_review(tab, ["F", "S5"])
    expect tab.texts(css("#ticked small"))
      == ["Treatment · On the ballot · 3 merged into it", "Treatment"]
    tab.click("A question on the ballot")
    tab.click("Merge 2 questions")
    expect tab.is_visible("Choose the question that they go into.")
    tab.press_in("Find it on the ballot", "down")
    expect tab.texts(css("[role=option]")) == ["Q2"]
    tab.click(css("[role=option]"))
    expect tab.texts(css("#home .words")) == ["Q2"]
    tab.click("Merge 2 questions")
    expect overview(desk) == "Q2(S1 S3 Q4 S5 F) | " and tab.count(css("dialog")) == 0
  })
}

test "a suggestion that's reworded after it's ticked stops the merge, until it's been looked at"
    with scenarios, test_tabs {
  is_drawn = each(false, true)
  play(() => {
    Example { desk, bo, .. } = example()
    tab = desk.open_tab("/coordinate")
    tick_and_review(tab, ["S1", "S3"])
    word_the_new_one(tab, "F")
    if not is_drawn {
      tab.set_network(:late_request(1s))
      tab.click("Merge 2 questions")
    }

    third = own(bo, "S3")
    _ = bo.send(Server.questions.reword(1, third.id, Edit.of(third.wording, asking("X"))))
    wait(10s)
    tab.set_network(:ok)
    if is_drawn { tab.click("Merge 2 questions") }
    expect tab.is_visible("A ticked question has changed or gone, so nothing was merged.")
    expect overview(desk) == "Q2 Q4 | S1 X S5"

    expect tab.texts(css("#ticked .words")) == ["S1", "X"]
    expect tab.texts(css("#ticked li:nth-child(2) .badge")) == ["Changed"]
    tab.click("Go on with what's shown now")
    tab.click("Merge 2 questions")
    expect overview(desk) == "F(S1 X) Q2 Q4 | S5"
  })
}

test "the merge dialog doesn't keep an erased question's words, or a home that has changed"
    with scenarios, test_tabs {
  play(() => {
    Example { desk, bo, .. } = example()
    tab = desk.open_tab("/coordinate")
    tick_and_review(tab, ["S1", "S3"])
    choose_home(tab, "Q4")
    decline_as_it_is(desk, own(bo, "S3"), :personal)
    merge_into(desk, ["S5"], "Q4")
    expect becomes_true(
      5s,
      () => tab.is_visible("The question that you chose has changed or gone."),
    )
    expect tab.is_visible(
      "1 of those that you ticked can't be merged any more, and left this list."
    )
    expect not tab.screen().contains("S3")
    tab.click("Merge 1 question")
    expect overview(desk) == "Q2 Q4(S5) | S1"
    tab.click("Go on with what's shown now")
    tab.click("Merge 1 question")
    expect overview(desk) == "Q4(S1 S5) Q2 | "
  })
}

test "a coordinator reads what's merged, takes one out, erases one and declines the question"
    with scenarios, test_tabs {
  play(() => {
    Example { desk, .. } = merged_example()
    (tab, under) = (desk.open_tab("/coordinate"), css("#accepted > li:nth-child(1) .merged p"))
    expect tab.texts(css("summary")) == ["3 merged suggestions"]
    tab.click("3 merged suggestions")
    expect tab.texts(under) == ["S1", "S3", "Q4"]

    tab.click("Erase S3")
    expect tab.has_text(css("dialog"), "“S3” will become")
    tab.click("Keep it")
    expect tab.texts(under) == ["S1", "S3", "Q4"]
    tab.click("Erase S3")
    tab.click("Yes, erase it")
    expect tab.texts(under) == ["S1", removed, "Q4"] and not tab.is_visible("Erase {removed}")

    tab.click("Take out S1")
    expect tab.texts(css("#waiting .question")) == ["S1", "S5"]
    expect tab.texts(css("#accepted .question")) == ["Q2", "F"]
    tab.click("Decline F")
    expect tab.has_text(css("dialog"), "Its 2 merged suggestions will go back to waiting.")
    tab.type("Reason to give its author", "answered")
    tab.click("Decline it")
    expect tab.texts(css("#waiting .question")) == ["S1", "Q4", "S5"]
    expect tab.texts(css("#accepted .question")) == ["Q2"] and tab.count(css("summary")) == 0
  })
}

// When another coordinator's change comes, after one has pressed Decline.
type Timing = before_confirming | while_late | while_offline

test "a Decline is refused if another coordinator has accepted the question since it was pressed"
    with scenarios, test_tabs {
  (timing, is_merged_into) = (each(Timing.all), each(true, false))
  play(() => {
    (desk, (cora, _), ann) = (started(), invited("cora", :coordinator), joined("ann"))
    for text in ["S1", "S2", "S3"] { _ = suggested(ann, text) }
    tab = cora.open_tab("/coordinate")
    tab.click("Decline S1")
    tab.type("Reason to give its author", "duplicate")
    if timing is not :before_confirming {
      tab.set_network(if timing is :while_late { :late_request(5s) } else { :offline })
      tab.click("Decline it")
    }

    accept_one(desk, "S1")
    if is_merged_into { merge_into(desk, ["S2", "S3"], "S1") }
    tab.set_network(:ok)
    wait(20s)
    if timing is :before_confirming { tab.click("Decline it") }
    expect overview(desk) == if is_merged_into { "S1(S2 S3) | " } else { "S1 | S2 S3" }
    expect tab.has_text(css("dialog"), "That question has changed since you pressed Decline")

    tab.click("Cancel")
    tab.click("Decline S1")
    expect tab.has_text(css("dialog"), "Its 2 merged suggestions will go back") == is_merged_into
    tab.type("Reason to give its author", "duplicate")
    tab.click("Decline it")
    expect overview(desk) == " | S2 S3" and tab.count(css("dialog")) == 0
    expect not tab.screen().contains("That question has changed")
  })
}

test "a Decline's dialog doesn't keep words that have gone, and says why it's refused"
    with scenarios, test_tabs {
  (change, why) = each(
    (Change.reworded, "That question has changed since you pressed Decline"),
    (Change.withdrawn, "That question was withdrawn."),
    (Change.declined, "That question has already been declined."),
  )
  play(() => {
    Example { desk, bo, .. } = example()
    (tab, third) = (desk.open_tab("/coordinate"), own(bo, "S3"))
    tab.click("Decline S3")
    tab.type("Reason to give its author", "answered")
    match change {
      :reworded => {
        _ = bo.send(Server.questions.reword(1, third.id, Edit.of(third.wording, asking("X"))))
      }
      :withdrawn => bo.send(Server.questions.withdraw(Seen.of(third)))
      else => decline_one(desk, "S3", :personal)
    }

    before = overview(desk)
    expect becomes_true(5s, () => not tab.screen().contains("S3"))
    tab.click("Decline it")
    expect tab.screen().contains(why) and overview(desk) == before
  })
}

test "a coordinator's own merging, erasing and taking out don't hold up their next press"
    with scenarios, test_tabs {
  play(() => {
    Example { desk, .. } = example()
    tab = desk.open_tab("/coordinate")
    tick_and_review(tab, ["S1", "S3", "S5"])
    choose_home(tab, "Q4")
    tab.click("Merge 3 questions")
    tab.click("3 merged suggestions")
    tab.click("Erase S1")
    tab.set_network(each(:ok, :lost_reply(1)))
    tab.click("Yes, erase it")
    wait(10s)
    tab.click("Take out {removed}")
    expect overview(desk) == "Q2 Q4(S3 S5) | "
    tab.type("Last day to vote", "2027-03-14")
    tab.click("Open voting")
    tab.click("Yes, open voting")
    expect tab.is_visible("Voting is open")
  })
}

test "the 30 of 300 suggestions that a search finds are merged in one step"
    with scenarios, test_tabs {
  set_time_limit(2m)
  play(() => {
    desk = started()
    for author in 0..30 {
      member = joined("member{author}")
      for i in 0..10 {
        word = if i == author % 10 { "Tired" } else { "sore" }
        member.send(Server.questions.suggest(1, asking("Why am I {word}, {author}.{i}?")))
      }
    }

    tab = desk.open_tab("/coordinate")
    tab.type("Search the questions", "tired")
    tab.click("Tick all 30 shown")
    tab.click("Merge 30 ticked")
    expect tab.count(css("#ticked li")) == 30
    word_the_new_one(tab, "What causes fatigue?")
    tab.click("Merge 30 questions")
    expect tab.is_visible("Waiting to be read (270)") and tab.is_visible("On the ballot (1)")
    expect looked_at(desk, "What causes fatigue?").merged_ids.size == 30
    expect desk.send(Server.review.waiting(1)).all(it => it.wording.text.contains("sore"))
  })
}

// ## The published list

test "the list, the table and the spreadsheet say how many were merged, even once they're erased"
    with scenarios, test_tabs {
  is_erased = each(false, true)
  play(() => {
    Example { desk, ann, .. } = example_vote()
    cast_and_close(desk)
    publish_list(desk)
    if is_erased { erase_from_list(desk, 1, "F") }

    kill()
    start([])
    first: Text = if is_erased { removed } else { "F" }
    tab = anonymous().open_tab("/results/1")
    for page in [tab, ann.open_tab("/")] {
      expect page.texts(css(".top-ten .question")) == [first, "Q2", "S5"]
      expect page.texts(css(".top-ten .merged")) == ["3 suggestions merged into it"]
      expect page.count(css(".top-ten > li:nth-child(1) .merged")) == 1
    }

    expect tab.texts(css("thead th"))
      == ["Question", "Topic", "Place", "Patients", "Caregivers", "Score", "Merged"]
    expect tab.texts(css("tbody td:nth-child(7)")) == ["3", "0", "0"]
    lines = download(tab)
    expect lines[0].ends_with(",Score,Suggestions merged into it")
    expect lines[1..].join("\n") == """
      1,{first},Treatment,3,3,,200.0,3
      2,Q2,Treatment,3,3,,200.0,0
      3,S5,Treatment,0,3,,100.0,0
      """
  })
}

test "a list has no column for merges if they were all undone, or were in another round"
    with scenarios, test_tabs {
  play(() => {
    Example { desk, ann, .. } = example_vote()
    cast_and_close(desk)
    publish_list(desk)
    start_next(desk, [])
    sixth = suggested(ann, "S6")
    merge_into(desk, ["S6"], "F")
    ann.send(Server.questions.withdraw(Seen.of(sixth)))
    open_voting(desk)
    vote(ann, :patients, ["F"])
    close_voting(desk)

    tab = desk.open_tab("/results/2")
    expect tab.texts(css("thead th")) == ["Question", "Topic", "In the ten", "Last time", "Erase"]
    expect not tab.screen().contains("merged")
    lines = download(tab)
    expect lines[0].ends_with(",Score,Last time") and lines[1] == "Yes,F,Treatment,,,,,1"
  })
}

test "once the list is published, a member sees what became of theirs, and nothing of it before"
    with scenarios, test_tabs {
  play(() => {
    Example { desk, ann, bo, .. } = merged_example()
    accept_one(desk, "S5")
    decline_as_it_is(desk, suggested(ann, "S6"), :off_topic)
    open_voting(desk)
    tab = ann.open_tab("/")
    cast_and_close(desk)
    tab.visit("/results/1")
    expect tab.is_visible("That list hasn't been published.")
    expect not tab.received_text().contains(`"ranked"`)

    publish_list(desk)
    start_next(desk, [])
    tab.reload()
    expect tab.received_text().contains(`"ranked"`)
    expect tab.texts(css("#mine .question")) == ["S1", "S5"]
    expect tab.texts(css("#mine li:nth-child(1) .merged-into")) == ["It went into: F"]
    expect tab.texts(css("#mine .badge")) == ["In the ten, at place 1", "In the ten, at place 3"]
    expect bo.open_tab("/results/1").texts(css("#mine .question")) == ["S3"]
    for reader in [desk, anonymous()] {
      other = reader.open_tab("/results/1")
      expect other.count(css(".top-ten > li")) == 3 and not other.is_visible("Your suggestions")
    }
  })
}

test "a member is told which of theirs missed, and no place if the ten are unnumbered"
    with scenarios, test_tabs {
  voters = each(1, 3)
  play(() => {
    (desk, ann) = (with_questions(11), joined("ann"))
    for text in ["Won", "Lost", "Accepted"] { _ = suggested(ann, text) }
    merge_into(desk, ["Won"], "Q11")
    merge_into(desk, ["Lost"], "Q10")
    accept_one(desk, "Accepted")
    publish_vote(desk, Votes { patients: List.filled(voters, named([11])) })
    won: Text = if voters == 1 { "In the ten" } else { "In the ten, at place 1" }
    expect ann.open_tab("/results/1").texts(css("#mine .badge"))
      == [won, "Missed the ten", "Missed the ten"]
  })
}

// ## Races

test "of two merges, a rewording and a decline that race, each is done whole or not at all"
    with scenarios {
  play(() => {
    Example { desk, bo, .. } = example()
    (third, home) = (own(bo, "S3"), looked_at(desk, "Q2"))
    (for_new, for_listed) = (ticking(desk, ["S1", "S3"]), ticking(desk, ["S1", "S5"]))
    simulate(only: [], () => {
      done = tasks.map_index(4, i => {
        reply = match i {
          0 => desk.post_call(Server.merging.into_new(1, for_new, asking("F")))
          1 => desk.post_call(Server.merging.into_listed(1, for_listed, Seen.of(home)))
          2 => bo.post_call(
            Server.questions.reword(1, third.id, Edit.of(third.wording, asking("X")))
          )
          else => desk.post_call(Server.review.decline(home.question.id, Seen.of(home), :answered))
        }

        reply.status() == 200
      })

      expect done[1] != done[3] and done[0] != done[2]
      expect overview(desk) == match (done[0], done[1]) {
        (true, _) => "F(S1 S3) Q4 | S5"
        (_, true) => "Q2(S1 S5) Q4 | X"
        else => "Q4 | S1 X S5"
      }
    })
  })
}

test "if taking one out races the opening of the vote, just one of them is done" with scenarios {
  play(() => {
    Example { desk, ann, .. } = merged_example()
    accept_one(desk, "S5")
    ((third, home_id), ballot) = (merged_one(desk, "S3"), desk.send(Server.questions.accepted(1)))
    simulate(only: [], () => {
      replies = tasks.map_index(2, i => match i {
        0 => desk.post_call(Server.merging.take_out(Seen.of(third), home_id))
        else => desk.post_call(Server.voting.open(1, Seen.of(ballot), Clock.now() + 1h))
      })

      is_out = replies[0].status() == 200
      expect (replies[1].status() == 200) != is_out
      expect overview(desk) == if is_out { "F(S1 Q4) Q2 S5 | S3" } else { "F Q2 S5 | " }
    })
  })
}

// ## A slow, plain model of the ticket, which shares no code with the server

// A question is known by a number, which counts up as they're written, and its words are N1, N2 and
// so on. One on the ballot holds those that are merged into it.
data Listed { number: Int, under: List<Int> = [] }

data Model {
  ballot: List<Listed>,
  waiting: List<Int>,
  erased: List<Int> = [],
  by_ann: List<Int>,
  written: Int,
}

fn Model.words(self, number: Int) -> Text {
  if @erased.has(number) { removed } else { "N{number}" }
}

fn Model.open_ones(self) -> List<Int> { @ballot.map(it => it.number) + @waiting }
fn Model.merged_ones(self) -> List<Int> { @ballot.flat_map(it => it.under) }

fn Model.overview(self) -> Text {
  oldest_first = @ballot.sorted_by(it => min(it.number, it.under.min() else it.number))
  listed = oldest_first.map(it => {
    under = it.under.sorted().map(number => @words(number)).join(" ")
    Text(if it.under.is_empty() { "N{it.number}" } else { "N{it.number}({under})" })
  })

  "{listed.join(" ")} | {@waiting.sorted().map(number => @words(number)).join(" ")}"
}

// Takes a question from wherever it is, and returns those that it held.
fn Model.lift(edit self, number: Int) -> List<Int> {
  held = @ballot.filter(it => it.number == number).flat_map(it => it.under)
  @ballot.retain(it => it.number != number)
  @waiting.retain(it => it != number)
  for edit listed in @ballot { listed.under.retain(it => it != number) }
  held
}

fn Model.wait_again(edit self, numbers: [Int]) {
  @waiting.append(numbers.filter(it => not @erased.has(it)))
}

fn Model.merge(edit self, ticked: [Int], home: Int) {
  for number in ticked {
    moving = @lift(number) + [number]
    for edit listed in @ballot {
      if listed.number == home { listed.under.extend(moving) }
    }
  }
}

type Action = suggest | accept | decline | into_new | into_listed | take_out | erase | remove

// `picks` choose among the questions that the action could be for.
data Step { action: Action, picks: [u8; 3] }

fn one_of(numbers: [Int], pick: u8) -> Int? { numbers.get(pick % max(numbers.size, 1)) }

// Returns the merged suggestion that has this number, which may have lost its words, and its home.
fn merged_at(desk: TestClient, model: Model, number: Int) -> (Question, Text) {
  home = model.ballot.first_where(it => it.under.has(number)) else panic("it isn't merged")
  home_id = looked_at(desk, "N{home.number}").question.id
  position = home.under.count(it => it < number)
  (copy desk.send(Server.merging.by_home(1))[home_id][position], home_id)
}

fn take_step(step: Step, edit model: Model, desk: TestClient, ann: TestClient) {
  pick = step.picks[0]
  ticked = step.picks[1..].filter_map(it => one_of(model.open_ones(), it))
  names = ticked.map(number => Text("N{number}"))
  match step.action {
    :suggest => {
      if model.waiting.size >= 10 { return }
      model.written += 1
      _ = suggested(ann, "N{model.written}")
      model.waiting.push(model.written)
      model.by_ann.push(model.written)
    }
    :accept => {
      number = one_of(model.waiting, pick) else return
      accept_one(desk, "N{number}")
      model.ballot.push(Listed { number, under: model.lift(number) })
    }
    :decline => {
      number = one_of(model.open_ones(), pick) else return
      decline_one(desk, "N{number}", :answered)
      model.wait_again(model.lift(number))
    }
    :into_new => {
      if ticked.is_empty() { return }
      model.written += 1
      merge_into_new(desk, names.map(it => it[..]), "N{model.written}")
      model.ballot.push(Listed { number: model.written })
      model.merge(ticked, model.written)
    }
    :into_listed => {
      others = model.ballot.map(it => it.number).filter(it => not ticked.has(it))
      home = one_of(others, pick) else return
      merge_into(desk, names.map(it => it[..]), "N{home}")
      model.merge(ticked, home)
    }
    :take_out => {
      number = one_of(model.merged_ones(), pick) else return
      (question, home_id) = merged_at(desk, model, number)
      desk.send(Server.merging.take_out(Seen.of(question), home_id))
      model.wait_again(model.lift(number) + [number])
    }
    :erase => {
      number = one_of(model.merged_ones(), pick) else return
      desk.send(Server.review.erase_merged(Seen.of(merged_at(desk, model, number).0)))
      model.erased.push(number)
    }
    :remove => {
      number = one_of(model.merged_ones().filter(it => model.by_ann.has(it)), pick) else return
      ann.send(Server.questions.withdraw(Seen.of(merged_at(desk, model, number).0)))
      _ = model.lift(number)
    }
  }
}

fn first_model(desk: TestClient, ann: TestClient) -> Model {
  for number in 1..=6 { _ = suggested(ann, "N{number}") }
  merge_into_new(desk, ["N2", "N5"], "N7")
  desk.send(Server.review.add(1, asking("N8")))
  Model {
    ballot: [Listed { number: 7, under: [2, 5] }, Listed { number: 8 }],
    waiting: [1, 3, 4, 6],
    by_ann: [1, 2, 3, 4, 5, 6],
    written: 8,
  }
}

test "the ballot and the waiting list match the model after every step" (steps: [Step; 12])
    with scenarios {
  set_time_limit(5m)
  play(() => {
    (desk, ann) = (started(), joined("ann"))
    var model = first_model(desk, ann)
    for step in steps {
      take_step(step, edit model, desk, ann)
      expect overview(desk) == model.overview()
    }
  })
}

// Whether a question is waiting, and what it holds if it's on the ballot.
fn Model.standing(self, number: Int) -> (Bool, List<Int>?) {
  (@waiting.has(number), @ballot.first_where(it => it.number == number)?.under.sorted())
}

test "a Decline is taken just if the question is as it was when that was pressed" (
  pick: u8,
  meanwhile: [Step; 3],
  is_confirmed_first: Bool,
) with scenarios, test_tabs {
  set_time_limit(5m)
  play(() => {
    (desk, ann) = (started(), joined("ann"))
    var model = first_model(desk, ann)
    number = one_of(model.open_ones(), pick) else panic("six are open")
    (tab, seen) = (desk.open_tab("/coordinate"), model.standing(number))
    tab.click("Decline N{number}")
    tab.type("Reason to give its author", "answered")
    if is_confirmed_first {
      tab.set_network(:offline)
      tab.click("Decline it")
    }

    for step in meanwhile { take_step(step, edit model, desk, ann) }
    tab.set_network(:ok)
    wait(20s)
    if not is_confirmed_first { tab.click("Decline it") }

    is_taken = model.standing(number) == seen
    if is_taken { model.wait_again(model.lift(number)) }
    expect overview(desk) == model.overview()
    expect tab.screen().contains("That question has") != is_taken
  })
}
