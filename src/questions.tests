import test_tabs { css }
import server/scenarios { wait }
import ./account { joined }
import ./helpers/answering { fill_in, suggested }
import ./helpers/running { asking, started }
import ./main { play }

test "a member suggests a question, rewords it and withdraws it" with scenarios, test_tabs {
  play(() => {
    _ = started()
    tab = joined("ann").open_tab("/")
    fill_in(tab, "Does rest help?")
    tab.click("Send suggestion")
    expect tab.is_visible("Waiting to be read") and tab.value("Your question") == ""

    tab.click("Edit Does rest help?")
    tab.type("New wording", "Does sleep help?")
    tab.click("Save")
    expect tab.texts(css("#mine .question")) == ["Does sleep help?"]

    tab.click("Withdraw Does sleep help?")
    tab.click(css("dialog button", text: "Withdraw"))
    expect tab.count(css("#mine .question")) == 0
  })
}

test "a question that's too long is explained, and isn't lost" with scenarios, test_tabs {
  play(() => {
    (tab, essay) = (started().open_tab("/"), "?".repeat(241))
    fill_in(tab, essay)
    tab.click("Send suggestion")
    expect tab.is_visible("Write a question of up to 240 characters.")
    expect tab.value("Your question") == essay
  })
}

test "a suggestion is saved once, whatever the network does" with scenarios, test_tabs {
  play(() => {
    member = started()
    tab = member.open_tab("/")
    fill_in(tab, "Does rest help?")
    tab.set_network(each(:lost_request(1), :lost_reply(1), :repeat(5s)))
    tab.click("Send suggestion")
    wait(45s)
    expect member.send(Server.questions.mine(1)).size == 1
  })
}

test "a member can't see, reword or withdraw someone else's suggestion" with scenarios {
  play(() => {
    (_, bo, anns) = (started(), joined("bo"), suggested(joined("ann"), "Does rest help?"))
    expect bo.send(Server.questions.mine(1)).is_empty()
    expect bo.send(Server.questions.accepted(1)).is_empty()
    change = Edit.of(anns.wording, asking("Is it mine?"))
    expect bo.send(Server.questions.reword(1, anns.id, change)) fails e and e.kind is :not_found
    expect bo.send(Server.questions.withdraw(Seen.of(anns))) fails e and e.kind is :not_found
  })
}

test "a member can have ten suggestions waiting, and no more" with scenarios {
  play(() => {
    (_, ann) = (started(), joined("ann"))
    for number in 1..=10 { _ = suggested(ann, "Question {number}?") }
    expect suggested(ann, "One more?") fails e and e.message.starts_with("You have 10 suggestions")
    _ = suggested(joined("bo"), "One more?")
  })
}
