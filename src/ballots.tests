import test_tabs { css }
import server/scenarios
import ./account { joined }
import ./main { play }
import ./rounds { started }

test "a member chooses a group, and can change it before voting opens" with scenarios, test_tabs {
  play(() => {
    _ = started()
    tab = joined("ann").open_tab("/")
    expect tab.count(css("[aria-pressed=true]")) == 0
    tab.click("Take part as a patient")
    tab.click("Take part as a caregiver")
    tab.reload()
    expect tab.texts(css("[aria-pressed=true] strong")) == ["I'm a caregiver"]
  })
}

test "nobody can choose a group in a round that doesn't exist" with scenarios {
  play(() => {
    expect started().send(Server.ballots.choose_group(each(0, 2), :patients)) fails e
      and e.message == "There's no such round."
  })
}
