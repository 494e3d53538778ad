// What authors, coordinators and a list's readers see of merging.
import calls { Edit, Seen }
import test_tabs { BrowserTab, css }
import server/scenarios { anonymous, becomes_true, kill, start, wait }
import ./account { joined }
import ./ballots
import ./helpers/answering {
  accept_one, decline_as_it_is, erase_from_list, looked_at, merge_into, own, reword_one, suggested,
}
import ./helpers/example {
  at_first, cast_and_close, example, Example, example_vote, merged_example,
}
import ./helpers/reading { download, overview, removed }
import ./helpers/running {
  asking, close_voting, named, open_voting, publish_list, publish_vote, start_next, started, vote,
  Votes, with_questions,
}
import ./main { play }
import ./questions
import ./review

// ## Telling authors

const homes = "#mine .merged-into"

test "each author sees which question theirs went into, in its current words, and no other's"
    with scenarios, test_tabs {
  play(() => {
    Example { desk, ann, bo, cy } = merged_example()
    tabs = [ann, bo, cy].map(member => member.open_tab("/"))
    for tab in tabs {
      expect tab.texts(css(homes)) == ["It went into: F"]
      expect tab.texts(css("#accepted .question")) == ["F", "Q2"]
    }

    expect tabs[0].texts(css("#mine .badge")) == ["Waiting to be read", "Merged"]
    expect tabs[1].texts(css("#mine .question")) == ["S3"] and not tabs[1].is_visible("Edit S3")
    reword_one(desk, "F", asking("Why tired?"))
    for tab in tabs {
      expect becomes_true(5s, () => tab.texts(css(homes)) == ["It went into: Why tired?"])
    }

    received = tabs[1].received_text()
    expect received.contains(`"S3"`) and not received.contains(`"S1"`)
    expect not received.contains(`"Q4"`)

    tabs[2].click("Remove Q4")
    tabs[2].click(css("dialog button", text: "Remove"))
    expect overview(desk) == "Why tired?(S1 S3) Q2 | S5"
  })
}

test "during the vote an author sees where theirs went, and can't change it"
    with scenarios, test_tabs {
  play(() => {
    Example { desk, ann, .. } = example_vote()
    if each(false, true) { ann.send(Server.ballots.choose_group(1, :patients)) }
    tab = ann.open_tab("/")
    expect tab.texts(css("#mine .question")) == ["S5", "S1"]
    expect tab.texts(css("#mine .badge")) == ["On the ballot", "Merged"]
    expect tab.texts(css(homes)) == ["It went into: F"] and tab.count(css("#mine button")) == 0
    expect not desk.open_tab("/").is_visible("Your suggestions")
  })
}

// ## The coordinator's page

fn tick_and_review(tab: BrowserTab, texts: [Str]) {
  for text in texts { tab.click("Tick {text}") }
  tab.click("Merge {texts.size} ticked")
}

fn word_the_new_one(tab: BrowserTab, text: Str) {
  tab.type("The new question", text)
  tab.type(css("dialog select"), "daily_life")
}

fn choose_home(tab: BrowserTab, text: Str) {
  tab.click("A question on the ballot")
  tab.type("Find it on the ballot", text)
  tab.click(css("[role=option]", text: text))
}

test "a coordinator ticks across searches, sees all that's ticked, and words the new question"
    with scenarios, test_tabs {
  play(() => {
    Example { desk, .. } = example()
    tab = desk.open_tab("/coordinate")
    tab.click("Tick S1")
    tab.click("Tick Q2")
    tab.type("Search the questions", "q4")
    expect tab.texts(css("#waiting .question, #accepted .question")) == ["Q4"]
    expect tab.is_visible("Showing 0 of 3.") and tab.is_visible("Showing 1 of 2.")
    tab.click("Tick all 1 shown")
    tab.type("Search the questions", "S3")
    tab.click("Tick S3")
    tab.type("Search the questions", "")
    tab.type("Show a topic", "daily_life")
    expect tab.count(css(".question-cards > li")) == 0 and tab.is_disabled("Tick all 0 shown")

    tab.click("Merge 4 ticked")
    expect tab.texts(css("#ticked .words")) == ["Q2", "Q4", "S1", "S3"]
    tab.click("Untick Q2")
    word_the_new_one(tab, "Q2")
    tab.click("Merge 3 questions")
    expect tab.has_text(css("dialog"), "That question is already on the ballot.")
    expect overview(desk) == at_first

    tab.type("The new question", "F")
    tab.set_network(each(:ok, :lost_reply(1), :repeat(5s)))
    tab.click("Merge 3 questions")
    wait(10s)
    expect overview(desk) == "F(S1 S3 Q4) Q2 | S5" and tab.count(css("dialog")) == 0
    expect tab.texts(css("#accepted .question")) == ["F"]
    tab.type("Show a topic", "")
    expect tab.texts(css("#waiting .question, #accepted .question")) == ["S5", "F", "Q2"]
    expect tab.count(css(".tick :checked")) == 0 and tab.is_disabled("Merge 0 ticked")
  })
}

test "a coordinator merges into a question on the ballot that isn't ticked"
    with scenarios, test_tabs {
  play(() => {
    Example { desk, .. } = merged_example()
    tab = desk.open_tab("/coordinate")
    tick_and_review(tab, ["F", "S5"])
    expect tab.texts(css("#ticked small"))
      == ["Treatment · On the ballot · 3 merged into it", "Treatment"]
    tab.click("A question on the ballot")
    tab.click("Merge 2 questions")
    expect tab.is_visible("Choose the question that they go into.")
    tab.press_in("Find it on the ballot", "down")
    expect tab.texts(css("[role=option]")) == ["Q2"]
    tab.click(css("[role=option]"))
    expect tab.texts(css("#home .words")) == ["Q2"]
    tab.click("Merge 2 questions")
    expect overview(desk) == "Q2(S1 S3 Q4 S5 F) | " and tab.count(css("dialog")) == 0
  })
}

test "a suggestion that's reworded after it's ticked stops the merge, until it's been looked at"
    with scenarios, test_tabs {
  is_drawn = each(false, true)
  play(() => {
    Example { desk, bo, .. } = example()
    tab = desk.open_tab("/coordinate")
    tick_and_review(tab, ["S1", "S3"])
    word_the_new_one(tab, "F")
    if not is_drawn {
      tab.set_network(:late_request(1s))
      tab.click("Merge 2 questions")
    }

    third = own(bo, "S3")
    _ = bo.send(Server.questions.reword(1, third.id, Edit.of(third.wording, asking("X"))))
    wait(10s)
    tab.set_network(:ok)
    if is_drawn { tab.click("Merge 2 questions") }
    expect tab.is_visible("A ticked question has changed or gone, so nothing was merged.")
    expect overview(desk) == "Q2 Q4 | S1 X S5"

    expect tab.texts(css("#ticked .words")) == ["S1", "X"]
    expect tab.texts(css("#ticked li:nth-child(2) .badge")) == ["Changed"]
    tab.click("Go on with what's shown now")
    tab.click("Merge 2 questions")
    expect overview(desk) == "F(S1 X) Q2 Q4 | S5"
  })
}

test "the merge dialog doesn't keep an erased question's words, or a home that has changed"
    with scenarios, test_tabs {
  play(() => {
    Example { desk, bo, .. } = example()
    tab = desk.open_tab("/coordinate")
    tick_and_review(tab, ["S1", "S3"])
    choose_home(tab, "Q4")
    decline_as_it_is(desk, own(bo, "S3"), :personal)
    merge_into(desk, ["S5"], "Q4")
    expect becomes_true(
      5s,
      () => tab.is_visible("The question that you chose has changed or gone."),
    )
    expect tab.is_visible(
      "1 of those that you ticked can't be merged any more, and left this list."
    )
    expect not tab.screen().contains("S3")
    tab.click("Merge 1 question")
    expect overview(desk) == "Q2 Q4(S5) | S1"
    tab.click("Go on with what's shown now")
    tab.click("Merge 1 question")
    expect overview(desk) == "Q4(S1 S5) Q2 | "
  })
}

test "a coordinator reads what's merged, takes one out, erases one and declines the question"
    with scenarios, test_tabs {
  play(() => {
    Example { desk, .. } = merged_example()
    (tab, under) = (desk.open_tab("/coordinate"), css("#accepted > li:nth-child(1) .merged p"))
    expect tab.texts(css("summary")) == ["3 merged suggestions"]
    tab.click("3 merged suggestions")
    expect tab.texts(under) == ["S1", "S3", "Q4"]

    tab.click("Erase S3")
    expect tab.has_text(css("dialog"), "“S3” will become")
    tab.click("Keep it")
    expect tab.texts(under) == ["S1", "S3", "Q4"]
    tab.click("Erase S3")
    tab.click("Yes, erase it")
    expect tab.texts(under) == ["S1", removed, "Q4"] and not tab.is_visible("Erase {removed}")

    tab.click("Take out S1")
    expect tab.texts(css("#waiting .question")) == ["S1", "S5"]
    expect tab.texts(css("#accepted .question")) == ["Q2", "F"]
    tab.click("Decline F")
    expect tab.has_text(css("dialog"), "Its 2 merged suggestions will go back to waiting.")
    tab.type("Reason to give its author", "answered")
    tab.click("Decline it")
    expect tab.texts(css("#waiting .question")) == ["S1", "Q4", "S5"]
    expect tab.texts(css("#accepted .question")) == ["Q2"] and tab.count(css("summary")) == 0
  })
}

test "a coordinator's own merging, erasing and taking out don't hold up their next press"
    with scenarios, test_tabs {
  play(() => {
    Example { desk, .. } = example()
    tab = desk.open_tab("/coordinate")
    tick_and_review(tab, ["S1", "S3", "S5"])
    choose_home(tab, "Q4")
    tab.click("Merge 3 questions")
    tab.click("3 merged suggestions")
    tab.click("Erase S1")
    tab.set_network(each(:ok, :lost_reply(1)))
    tab.click("Yes, erase it")
    wait(10s)
    tab.click("Take out {removed}")
    expect overview(desk) == "Q2 Q4(S3 S5) | "
    tab.type("Last day to vote", "2027-03-14")
    tab.click("Open voting")
    tab.click("Yes, open voting")
    expect tab.is_visible("Voting is open")
  })
}

test "the 30 of 300 suggestions that a search finds are merged in one step"
    with scenarios, test_tabs {
  set_time_limit(2m)
  play(() => {
    desk = started()
    for author in 0..30 {
      member = joined("member{author}")
      for i in 0..10 {
        word = if i == author % 10 { "Tired" } else { "sore" }
        member.send(Server.questions.suggest(1, asking("Why am I {word}, {author}.{i}?")))
      }
    }

    tab = desk.open_tab("/coordinate")
    tab.type("Search the questions", "tired")
    tab.click("Tick all 30 shown")
    tab.click("Merge 30 ticked")
    expect tab.count(css("#ticked li")) == 30
    word_the_new_one(tab, "What causes fatigue?")
    tab.click("Merge 30 questions")
    expect tab.is_visible("Waiting to be read (270)") and tab.is_visible("On the ballot (1)")
    expect looked_at(desk, "What causes fatigue?").merged_ids.size == 30
    expect desk.send(Server.review.waiting(1)).all(it => it.wording.text.contains("sore"))
  })
}

// ## The published list

test "the list, the table and the spreadsheet say how many were merged, even once they're erased"
    with scenarios, test_tabs {
  is_erased = each(false, true)
  play(() => {
    Example { desk, ann, .. } = example_vote()
    cast_and_close(desk)
    publish_list(desk)
    if is_erased { erase_from_list(desk, 1, "F") }

    kill()
    start([])
    first: Text = if is_erased { removed } else { "F" }
    tab = anonymous().open_tab("/results/1")
    for page in [tab, ann.open_tab("/")] {
      expect page.texts(css(".top-ten .question")) == [first, "Q2", "S5"]
      expect page.texts(css(".top-ten .merged")) == ["3 suggestions merged into it"]
      expect page.count(css(".top-ten > li:nth-child(1) .merged")) == 1
    }

    expect tab.texts(css("thead th"))
      == ["Question", "Topic", "Place", "Patients", "Caregivers", "Score", "Merged"]
    expect tab.texts(css("tbody td:nth-child(7)")) == ["3", "0", "0"]
    lines = download(tab)
    expect lines[0].ends_with(",Score,Suggestions merged into it")
    expect lines[1..].join("\n") == """
      1,{first},Treatment,3,3,,200.0,3
      2,Q2,Treatment,3,3,,200.0,0
      3,S5,Treatment,0,3,,100.0,0
      """
  })
}

test "a list has no column for merges if they were all undone, or were in another round"
    with scenarios, test_tabs {
  play(() => {
    Example { desk, ann, .. } = example_vote()
    cast_and_close(desk)
    publish_list(desk)
    start_next(desk, [])
    sixth = suggested(ann, "S6")
    merge_into(desk, ["S6"], "F")
    ann.send(Server.questions.withdraw(Seen.of(sixth)))
    open_voting(desk)
    vote(ann, :patients, ["F"])
    close_voting(desk)

    tab = desk.open_tab("/results/2")
    expect tab.texts(css("thead th")) == ["Question", "Topic", "In the ten", "Last time", "Erase"]
    expect not tab.screen().contains("merged")
    lines = download(tab)
    expect lines[0].ends_with(",Score,Last time") and lines[1] == "Yes,F,Treatment,,,,,1"
  })
}

test "once the list is published, a member sees what became of theirs, and nothing of it before"
    with scenarios, test_tabs {
  play(() => {
    Example { desk, ann, bo, .. } = merged_example()
    accept_one(desk, "S5")
    decline_as_it_is(desk, suggested(ann, "S6"), :off_topic)
    open_voting(desk)
    tab = ann.open_tab("/")
    cast_and_close(desk)
    tab.visit("/results/1")
    expect tab.is_visible("That list hasn't been published.")
    expect not tab.received_text().contains(`"ranked"`)

    publish_list(desk)
    start_next(desk, [])
    tab.reload()
    expect tab.received_text().contains(`"ranked"`)
    expect tab.texts(css("#mine .question")) == ["S1", "S5"]
    expect tab.texts(css("#mine li:nth-child(1) .merged-into")) == ["It went into: F"]
    expect tab.texts(css("#mine .badge")) == ["In the ten, at place 1", "In the ten, at place 3"]
    expect bo.open_tab("/results/1").texts(css("#mine .question")) == ["S3"]
    for reader in [desk, anonymous()] {
      other = reader.open_tab("/results/1")
      expect other.count(css(".top-ten > li")) == 3 and not other.is_visible("Your suggestions")
    }
  })
}

test "a member is told which of theirs missed, and no place if the ten are unnumbered"
    with scenarios, test_tabs {
  voters = each(1, 3)
  play(() => {
    (desk, ann) = (with_questions(11), joined("ann"))
    for text in ["Won", "Lost", "Accepted"] { _ = suggested(ann, text) }
    merge_into(desk, ["Won"], "Q11")
    merge_into(desk, ["Lost"], "Q10")
    accept_one(desk, "Accepted")
    publish_vote(desk, Votes { patients: List.filled(voters, named([11])) })
    won: Text = if voters == 1 { "In the ten" } else { "In the ten, at place 1" }
    expect ann.open_tab("/results/1").texts(css("#mine .badge"))
      == [won, "Missed the ten", "Missed the ten"]
  })
}
