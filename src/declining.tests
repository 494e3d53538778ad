// Declining a question. erasing.tests has declining one for personal details.
import calls { Edit, Seen }
import test_tabs { css }
import server/scenarios { becomes_true, wait }
import ./account { joined }
import ./helpers/answering { accept_one, decline_as_it_is, decline_one, merge_into, own, suggested }
import ./helpers/example { Example, example }
import ./helpers/reading { overview, texts_of }
import ./helpers/running { asking, ballot_of, started }
import ./main { play }
import ./merging_model { first_model, one_of, Step, take_step }
import ./people { invited }
import ./questions
import ./review

test "a declined question leaves the ballot, and a late Accept doesn't bring it back"
    with scenarios {
  play(() => {
    coordinator = started()
    seen = Seen.of(suggested(joined("ann"), "Does rest help?"))
    coordinator.send(Server.review.accept(seen))
    decline_as_it_is(coordinator, seen.value, :answered)
    expect coordinator.send(Server.review.accept(seen)) fails e
      and e.message == "That question has already been declined."
    expect ballot_of(coordinator).is_empty()
  })
}

test "a declined question can't be reworded, but it can be suggested again" with scenarios {
  play(() => {
    (coordinator, ann) = (started(), joined("ann"))
    first = suggested(ann, "Does rest help?")
    decline_as_it_is(coordinator, first, :off_topic)
    change = Edit.of(first.wording, asking("Does sleep help?"))
    expect ann.send(Server.questions.reword(1, first.id, change)) fails e
      and e.message.contains("already answered")
    expect coordinator.send(Server.review.reword(1, first.id, change)) fails e
      and e.message == "That question has already been declined."

    coordinator.send(Server.review.accept(Seen.of(suggested(ann, "Does rest help?"))))
    expect texts_of(ballot_of(ann)) == ["Does rest help?"]
  })
}

// ## A Decline that comes late

// When another coordinator's change comes, after one has pressed Decline.
type Timing = before_confirming | while_late | while_offline

test "a Decline is refused if another coordinator has accepted the question since it was pressed"
    with scenarios, test_tabs {
  (timing, is_merged_into) = (each(Timing.all), each(true, false))
  play(() => {
    (desk, (cora, _), ann) = (started(), invited("cora", :coordinator), joined("ann"))
    for text in ["S1", "S2", "S3"] { _ = suggested(ann, text) }
    tab = cora.open_tab("/coordinate")
    tab.click("Decline S1")
    tab.type("Reason to give its author", "duplicate")
    if timing is not :before_confirming {
      tab.set_network(if timing is :while_late { :late_request(5s) } else { :offline })
      tab.click("Decline it")
    }

    accept_one(desk, "S1")
    if is_merged_into { merge_into(desk, ["S2", "S3"], "S1") }
    tab.set_network(:ok)
    wait(20s)
    if timing is :before_confirming { tab.click("Decline it") }
    expect overview(desk) == if is_merged_into { "S1(S2 S3) | " } else { "S1 | S2 S3" }
    expect tab.has_text(css("dialog"), "That question has changed since you pressed Decline")

    tab.click("Cancel")
    tab.click("Decline S1")
    expect tab.has_text(css("dialog"), "Its 2 merged suggestions will go back") == is_merged_into
    tab.type("Reason to give its author", "duplicate")
    tab.click("Decline it")
    expect overview(desk) == " | S2 S3" and tab.count(css("dialog")) == 0
    expect not tab.screen().contains("That question has changed")
  })
}

type Meanwhile = reworded | withdrawn | declined

test "a Decline's dialog doesn't keep words that have gone, and says why it's refused"
    with scenarios, test_tabs {
  (change, why) = each(
    (Meanwhile.reworded, "That question has changed since you pressed Decline"),
    (Meanwhile.withdrawn, "That question was withdrawn."),
    (Meanwhile.declined, "That question has already been declined."),
  )
  play(() => {
    Example { desk, bo, .. } = example()
    (tab, third) = (desk.open_tab("/coordinate"), own(bo, "S3"))
    tab.click("Decline S3")
    tab.type("Reason to give its author", "answered")
    match change {
      :reworded => {
        _ = bo.send(Server.questions.reword(1, third.id, Edit.of(third.wording, asking("X"))))
      }
      :withdrawn => bo.send(Server.questions.withdraw(Seen.of(third)))
      :declined => decline_one(desk, "S3", :personal)
    }

    before = overview(desk)
    expect becomes_true(5s, () => not tab.screen().contains("S3"))
    tab.click("Decline it")
    expect tab.screen().contains(why) and overview(desk) == before
  })
}

test "a Decline is taken just if the question is as it was when that was pressed" (
  pick: u8,
  meanwhile: [Step; 3],
  is_confirmed_first: Bool,
) with scenarios, test_tabs {
  set_time_limit(5m)
  play(() => {
    (desk, ann) = (started(), joined("ann"))
    var model = first_model(desk, ann)
    number = one_of(model.open_ones(), pick) else panic("six are open")
    (tab, seen) = (desk.open_tab("/coordinate"), model.standing(number))
    tab.click("Decline N{number}")
    tab.type("Reason to give its author", "answered")
    if is_confirmed_first {
      tab.set_network(:offline)
      tab.click("Decline it")
    }

    for step in meanwhile { take_step(step, edit model, desk, ann) }
    tab.set_network(:ok)
    wait(20s)
    if not is_confirmed_first { tab.click("Decline it") }

    is_taken = model.standing(number) == seen
    if is_taken { model.decline(number) }
    expect overview(desk) == model.overview()
    expect tab.screen().contains("That question has") != is_taken
  })
}
