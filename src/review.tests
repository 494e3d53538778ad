import tasks
import test_tabs { css, open_tab }
import server/scenarios {
  Call, TestClient, anonymous, becomes_true, kill, start, stored_rows, wait,
}
import ../share/outcome { Outcome }
import ./account { joined }
import ./helpers/answering {
  decline_as_it_is, decline_one, erase_from_list, erase_on_page, erase_while_merged, fill_in,
  merge_into, suggested, ticking, with_one_key,
}
import ./helpers/reading { download, is_in_a_row, overview, removed, texts_of }
import ./helpers/running {
  asking, ballot_of, cancel_round, cast, close_voting, hold_vote, named, on_ballot, open_voting,
  publish_list, start_next, started, three_pick, Votes, with_questions,
}
import ./main { play }
import ./merging { Candidate }
import ./people { invited }
import ./questions
import ./results

test "a coordinator rewords and accepts a suggestion, and adds another" with scenarios, test_tabs {
  play(() => {
    (coordinator, ann) = (started(), joined("ann"))
    _ = suggested(ann, "rest??")
    (desk, home) = (coordinator.open_tab("/coordinate"), ann.open_tab("/"))
    expect desk.is_visible("Waiting to be read (1)") and desk.is_visible("On the ballot (0)")
    fill_in(desk, "Does diet help?")
    desk.click("Add to the ballot")
    desk.click("Reword rest??")
    desk.type("New wording", "Does rest help?")
    desk.click("Save")
    desk.click("Accept Does rest help?")
    expect desk.is_visible("Waiting to be read (0)") and desk.is_visible("On the ballot (2)")

    // Ann's comes first, since a question's age is counted from when it was suggested.
    listed = css("#accepted .question")
    expect becomes_true(5s, () => home.texts(listed) == ["Does rest help?", "Does diet help?"])
    expect home.texts(css("#mine .badge")) == ["On the ballot"]
    home.type("Search the questions", "help DIET")
    expect home.texts(listed) == ["Does diet help?"]
    home.type("Show a topic", "treatment")
    expect home.is_visible("No question matches. Try fewer words, or another topic.")
  })
}

test "a suggestion with personal details is erased, and its author is told"
    with scenarios, test_tabs {
  play(() => {
    (coordinator, ann) = (started(), joined("ann"))
    _ = suggested(ann, "Why does Tom fall?")
    desk = coordinator.open_tab("/coordinate")
    desk.click("Decline Why does Tom fall?")
    desk.type("Reason to give its author", "personal")
    desk.set_network(each(:ok, :lost_reply(1)))
    desk.click("Decline it")
    wait(10s)
    expect desk.is_visible("Waiting to be read (0)")
    expect desk.screen() == coordinator.open_tab("/coordinate").screen()

    home = ann.open_tab("/")
    expect home.texts(css("#mine .question")) == ["This was erased, since it had personal details."]
    expect home.is_visible("Please ask again in general terms.")
  })
}

pub const about_a_liver = "Why did my son Jo Example's liver fail at 6?"

test "declining for personal details erases the declined and merged copies too" with scenarios {
  play(() => {
    (desk, ann, bo) = (started(), joined("ann"), joined("bo"))
    copies = List.filled_by(3, _ => suggested(ann, about_a_liver))
    _ = suggested(bo, "Why do livers fail?")
    desk.send(Server.review.accept(Seen.of(copies[0])))
    decline_one(desk, about_a_liver, :duplicate)
    home = Candidate { question: copies[0], is_on_ballot: true }
    ticked = ticking(desk, [about_a_liver, "Why do livers fail?"])
    desk.send(Server.merging.into_listed(1, ticked, Seen.of(home)))
    decline_one(desk, about_a_liver, :personal)

    mine = ann.send(Server.questions.mine(1))
    expect not mine.any(it => it.question.wording.text.contains("Jo Example"))
    expect mine.map(it => copy it.status)
      == [:declined(:personal), :declined(:duplicate), :declined(:personal)]
    expect overview(desk) == " | Why do livers fail?" and not is_in_a_row("Jo Example")
  })
}

test "a repeat of a rewording isn't answered with words that were declined as personal"
    with scenarios {
  play(() => {
    (desk, ann) = (started(), joined("ann"))
    first = suggested(ann, "Kidneys")
    change = Edit.of(first.wording, asking("Tom's kidneys"))
    save = with_one_key(ann).new_call(Server.questions.reword(1, first.id, change))
    expect save.send().contains("Tom's kidneys")
    decline_one(desk, "Tom's kidneys", :personal)
    expect not save.send().contains("Tom's kidneys")
  })
}

test "a question that's erased can't be read from the canceled round that it came from"
    with scenarios {
  play(() => {
    (coordinator, ann) = (with_questions(1), joined("ann"))
    coordinator.send(Server.review.accept(Seen.of(suggested(ann, "Why does Tom fall?"))))
    open_voting(coordinator)
    cancel_round(coordinator)
    start_next(coordinator, [])
    carried = copy coordinator.send(Server.questions.accepted(2))[1]
    decline_as_it_is(coordinator, carried, :personal)
    expect ballot_of(joined("stranger"), round: 1).is_empty()
    expect ann.send(Server.questions.mine(1)).is_empty()
  })
}

test "a question isn't accepted if its author has reworded it since it was read" with scenarios {
  play(() => {
    (coordinator, ann) = (started(), joined("ann"))
    seen = suggested(ann, "Does rest help?")
    _ = ann.send(Server.questions.reword(1, seen.id, Edit.of(seen.wording, asking("Buy my pills"))))
    expect coordinator.send(Server.review.accept(Seen.of(seen))) fails e
      and e.code == "changed_elsewhere"
    expect ballot_of(ann).is_empty()
  })
}

test "once a question is accepted, its author can't reword or withdraw it" with scenarios {
  play(() => {
    (coordinator, ann) = (started(), joined("ann"))
    seen = suggested(ann, "Does rest help?")
    expect ann.send(Server.review.accept(Seen.of(seen))) fails e and e.kind is :forbidden
    coordinator.send(Server.review.accept(Seen.of(seen)))
    rewording = Server.questions.reword(1, seen.id, Edit.of(seen.wording, asking("Buy my pills")))
    expect ann.send(rewording) fails e and e.message.contains("already answered")
    expect ann.send(Server.questions.withdraw(Seen.of(seen))) fails e
      and e.message.contains("only a coordinator can remove it")
  })
}

test "a declined question leaves the ballot, and a late Accept doesn't bring it back"
    with scenarios {
  play(() => {
    coordinator = started()
    seen = Seen.of(suggested(joined("ann"), "Does rest help?"))
    coordinator.send(Server.review.accept(seen))
    decline_as_it_is(coordinator, seen.value, :answered)
    expect coordinator.send(Server.review.accept(seen)) fails e
      and e.message == "That question has already been declined."
    expect ballot_of(coordinator).is_empty()
  })
}

test "a declined question can't be reworded, but it can be suggested again" with scenarios {
  play(() => {
    (coordinator, ann) = (started(), joined("ann"))
    first = suggested(ann, "Does rest help?")
    decline_as_it_is(coordinator, first, :off_topic)
    change = Edit.of(first.wording, asking("Does sleep help?"))
    expect ann.send(Server.questions.reword(1, first.id, change)) fails e
      and e.message.contains("already answered")
    expect coordinator.send(Server.review.reword(1, first.id, change)) fails e
      and e.message == "That question has already been declined."

    coordinator.send(Server.review.accept(Seen.of(suggested(ann, "Does rest help?"))))
    expect texts_of(ballot_of(ann)) == ["Does rest help?"]
  })
}

test "the same question can't get on the ballot twice, by any route" with scenarios {
  play(() => {
    (coordinator, ann, twin) = (started(), joined("ann"), asking("does REST help?"))
    (early, other) = (suggested(ann, twin.text), suggested(ann, "Does diet help?"))
    coordinator.send(Server.review.add(1, asking("Does rest help?")))
    coordinator.send(Server.review.accept(Seen.of(other)))
    replies = [
      ann.post_call(Server.questions.suggest(1, twin)),
      coordinator.post_call(Server.review.add(1, twin)),
      coordinator.post_call(Server.review.accept(Seen.of(early))),
      coordinator.post_call(Server.review.reword(1, other.id, Edit.of(other.wording, twin))),
    ]
    expect replies.all(reply => reply.contains("That question is already on the ballot."))
  })
}

test "a stray space doesn't make a question a new one" with scenarios {
  play(() => {
    coordinator = started()
    coordinator.send(Server.review.add(1, asking("Does rest help?")))
    expect coordinator.send(Server.review.add(1, asking("Does rest  help?"))) fails e
      and e.message == "That question is already on the ballot."
  })
}

// ## Erasing a question once voting has closed

const about_jo = "Why did Jo Example, 9, have seizures after her transplant?"

// Opens a vote on Q1 to Q12, casts its ballots, and returns its coordinator and Ann. Q2 is hers,
// and is about Jo. The ten will be Q2, Q5, Q1, Q3, Q4 and Q6 to Q10.
fn vote_about_jo() -> (TestClient, TestClient) {
  (coordinator, ann) = (with_questions(1), joined("ann"))
  coordinator.send(Server.review.accept(Seen.of(suggested(ann, about_jo))))
  for number in 3..=12 { coordinator.send(Server.review.add(1, asking("Q{number}"))) }
  open_voting(coordinator)
  votes = Votes { patients: three_pick([about_jo]), caregivers: three_pick([about_jo, "Q5"]) }
  cast(coordinator, votes)
  (coordinator, ann)
}

test "personal details can be taken off a published list" with scenarios, test_tabs {
  play(() => {
    (coordinator, _) = vote_about_jo()
    close_voting(coordinator)
    publish_list(coordinator)
    visitor = open_tab("/results/1", browser: "library")
    expect visitor.texts(css(".top-ten .question"))[0] == about_jo

    erase_on_page(coordinator, 1, about_jo)
    expect becomes_true(5s, () => visitor.texts(css(".top-ten .question"))[0] == removed)
    expect not visitor.screen().contains("Jo Example")
  })
}

fn outcome_for(reader: TestClient) -> Outcome { reader.send(Server.results.report(1)).outcome }

test "an erased question keeps its place and figures in the list, chart, table and spreadsheet"
    with scenarios, test_tabs {
  play(() => {
    (coordinator, ann) = vote_about_jo()
    close_voting(coordinator)
    publish_list(coordinator)
    var expected = outcome_for(ann)
    for text in [about_jo, "Q12"] { erase_on_page(coordinator, 1, text) }
    kill()
    start([])
    for row in [0, 11] { expected.standings[row].question.wording.text = removed }
    expect outcome_for(ann) == expected

    ten = [Text(removed)] + named([5, 1, 3, 4, 6, 7, 8, 9, 10])
    for reader in [anonymous(), copy ann, copy coordinator] {
      tab = reader.open_tab("/results/1", browser: "phone")
      expect tab.texts(css(".top-ten .question")) == ten
      expect tab.texts(css(".top-ten > li:nth-child(1) .first-choice"))
        == ["Patients' first choice", "Caregivers' first choice"]
      expect tab.texts(css("#agreed .question"))[0] == "1. {removed}"
      expect tab.texts(css("tbody td:nth-child(1)")) == ten + ["Q11", removed]
      expect tab.texts(css("tbody tr:nth-child(1) td"))[1..6]
        == ["Treatment", "1", "100%", "100%", "200.0"]

      lines = download(tab)
      expect lines.size == 13 and lines[1] == "1,{removed},Treatment,3,3,,200.0"
      expect lines[11..] == [",Q11,Treatment,0,0,,0.0", ",{removed},Treatment,0,0,,0.0"]

      tab.visit("/")
      expect tab.received_text().contains(removed)
      expect not tab.received_text().contains("Jo Example")
    }
  })
}

test "only a coordinator has a button to erase a question, and it asks first"
    with scenarios, test_tabs {
  play(() => {
    (coordinator, ann) = vote_about_jo()
    close_voting(coordinator)
    tab = coordinator.open_tab("/results/1")
    tab.click("Erase {about_jo}")
    expect tab.has_text(css("dialog"), about_jo)
    expect tab.has_text(css("dialog"), "This can't be undone.")
    tab.click("Keep it")
    expect texts_of(ballot_of(ann)).has(about_jo) and tab.count(css("tbody button")) == 12

    tab.click("Erase {about_jo}")
    tab.click("Yes, erase it")
    expect not tab.screen().contains("Jo Example") and tab.count(css("tbody button")) == 11
    publish_list(coordinator)
    for reader in [ann, anonymous()] {
      public = reader.open_tab("/results/1")
      expect public.count(css("tbody tr")) == 12 and public.count(css("tbody button")) == 0
    }
  })
}

test "a question can't be erased from a list while voting is open, or by its author"
    with scenarios {
  play(() => {
    (coordinator, ann) = vote_about_jo()
    expect erase_from_list(coordinator, 1, about_jo) fails e
      and e.message == "A question can only be erased from a list once voting has closed."
    close_voting(coordinator)
    publish_list(coordinator)
    counted = outcome_for(ann)
    expect erase_from_list(ann, 1, about_jo) fails e and e.kind is :forbidden
    expect coordinator.send(Server.review.erase(1, "made-up")) fails e and e.kind is :not_found
    expect outcome_for(ann) == counted and texts_of(ballot_of(ann))[1] == about_jo
  })
}

test "the next round leaves out an erased question, and a canceled round can't be erased from"
    with scenarios {
  play(() => {
    (coordinator, _) = vote_about_jo()
    close_voting(coordinator)
    erase_from_list(coordinator, 1, about_jo)
    first = on_ballot(coordinator, "Q1").id
    cancel_round(coordinator)
    expect coordinator.send(Server.review.erase(1, first)) fails e
      and e.message == "This round was canceled."

    start_next(coordinator, [])
    expect texts_of(ballot_of(coordinator)) == named([1, 3, 4, 5, 6, 7, 8, 9, 10, 11, 12])
  })
}

test "erasing a question from an earlier list leaves the new round as it was"
    with scenarios, test_tabs {
  play(() => {
    (coordinator, ann) = vote_about_jo()
    close_voting(coordinator)
    publish_list(coordinator)
    start_next(coordinator, [])
    carried = ann.send(Server.questions.accepted(2))
    erase_on_page(coordinator, 1, "Q5")
    expect ann.open_tab("/results/1").texts(css("tbody tr:nth-child(2) td"))
      == [removed, "Treatment", "2", "0%", "100%", "100.0"]
    expect carried.size == 12 and ann.send(Server.questions.accepted(2)) == carried
  })
}

test "going back to a list doesn't bring back words that were erased meanwhile"
    with scenarios, test_tabs {
  play(() => {
    (coordinator, ann) = vote_about_jo()
    close_voting(coordinator)
    publish_list(coordinator)
    tab = ann.open_tab(each("/", "/results/1"))
    expect tab.screen().contains("Jo Example")
    tab.click("How it works")
    erase_from_list(coordinator, 1, about_jo)
    tab.back()
    expect tab.screen().contains(removed) and not tab.screen().contains("Jo Example")
  })
}

test "an erasure whose reply is lost ends as any other does" with scenarios, test_tabs {
  play(() => {
    (coordinator, _) = vote_about_jo()
    close_voting(coordinator)
    tab = coordinator.open_tab("/results/1")
    tab.click("Erase {about_jo}")
    tab.set_network(:lost_reply(1))
    tab.click("Yes, erase it")
    wait(10s)
    expect tab.screen().contains(removed)
    expect tab.screen() == coordinator.open_tab("/results/1").screen()
  })
}

test "erasures that race each other and the publishing are all kept" with scenarios {
  play(() => {
    (coordinator, ann) = vote_about_jo()
    close_voting(coordinator)
    ids = [about_jo, about_jo, "Q5"].map(text => copy on_ballot(ann, text).id)
    simulate(only: [], () => {
      _ = tasks.map_index(4, i => match ids.get(i) {
        some(id) => coordinator.send(Server.review.erase(1, id))
        none => publish_list(coordinator)
      })

      expect outcome_for(ann).standings[..3].map(it => Text(it.question.wording.text))
        == [removed, removed, "Q1"]
    })
  })
}

// How the words about Jo get onto the ballot.
type Way = added | accepted | reworded_by_author | reworded_by_coordinator | suggested_twice

// Puts them last on the ballot. Returns the last save that had them, which a page may send again.
fn list_words_about_jo(way: Way, cora: TestClient, ann: TestClient) -> Call {
  (by_cora, by_ann) = (with_one_key(cora), with_one_key(ann))
  save = match way {
    :added => by_cora.new_call(Server.review.add(1, asking(about_jo)))
    :accepted | :suggested_twice => by_ann.new_call(Server.questions.suggest(1, asking(about_jo)))
    :reworded_by_author | :reworded_by_coordinator => {
      first = suggested(ann, "Why?")
      change = Edit.of(first.wording, asking(about_jo))
      if way is :reworded_by_author {
        by_ann.new_call(Server.questions.reword(1, first.id, change))
      } else {
        by_cora.new_call(Server.review.reword(1, first.id, change))
      }
    }
  }

  expect save.send().status() == 200
  if way is :suggested_twice { _ = suggested(ann, about_jo.replace("Why", "why ")) }
  for i, question in cora.send(Server.review.waiting(1)) {
    seen = Seen.of(question)
    if i == 0 {
      cora.send(Server.review.accept(seen))
    } else {
      decline_as_it_is(cora, question, :duplicate)
    }
  }

  save
}

test "erased words are in no row and no reply, however they got there and wherever they placed"
    with scenarios, test_tabs {
  (way, is_in_the_ten, is_published) = (each(Way.all), each(true, false), each(true, false))
  play(() => {
    (admin, (cora, _), ann) = (with_questions(10), invited("cora", :coordinator), joined("ann"))
    save = list_words_about_jo(way, cora, ann)
    hold_vote(admin, Votes { patients: [[if is_in_the_ten { about_jo } else { "Q1" }]] })
    if is_published { publish_list(admin) }
    expect is_in_a_row("Jo Example")

    erase_on_page(admin, 1, about_jo)
    kill()
    start([])
    expect not save.send().contains("Jo Example")
    for reader in [admin, ann, anonymous()] {
      replies = [
        reader.post_call(Server.results.report(1)),
        reader.post_call(Server.questions.accepted(1)),
        reader.post_call(Server.questions.mine(1)),
      ]
      expect not replies.any(reply => reply.contains("Jo Example"))
    }

    expect not is_in_a_row("Jo Example")
  })
}

test "erased words are in no row and no reply, however they got there and left a collecting round"
    with scenarios {
  (way, is_merged) = (each(Way.all), each(true, false))
  play(() => {
    (admin, (cora, _), ann) = (with_questions(1), invited("cora", :coordinator), joined("ann"))
    save = list_words_about_jo(way, cora, ann)
    if is_merged {
      merge_into(admin, [about_jo], "Q1")
      erase_while_merged(admin, about_jo)
    } else {
      decline_one(admin, about_jo, :personal)
    }

    kill()
    start([])
    expect not save.send().contains("Jo Example") and not is_in_a_row("Jo Example")
  })
}
