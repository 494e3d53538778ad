import test_tabs { css }
import server/scenarios { TestClient, becomes_true }
import ./account { joined, signed_in }
import ./main { play }
import ./people { invited }

// Starts round 1, and returns the admin, who coordinates it.
pub fn started() -> TestClient {
  coordinator = signed_in("admin")
  coordinator.send(Server.rounds.start(Details { title: "Priorities" }))
  coordinator
}

pub fn latest_round(member: TestClient) -> Round {
  member.send(Server.rounds.latest()) else panic("no round has started")
}

test "a coordinator starts a round and renames it, as a member watches" with scenarios, test_tabs {
  play(() => {
    (desk, home) = (invited("cora", :coordinator).0.open_tab("/"), joined("ann").open_tab("/"))
    expect home.is_visible("No round is under way") and not home.is_visible("Start a round")
    desk.click("Start a round")
    desk.type("Title", "Priorities")
    desk.type("Introduction", "Tell us what matters.")
    desk.click("Start collecting questions")
    expect becomes_true(5s, () => home.is_visible("Tell us what matters."))
    expect home.has_text(css("[aria-current=step]"), "Collect questions")

    desk.type("Title", "Priorities for 2027")
    desk.click("Save changes")
    expect becomes_true(5s, () => home.texts(css("h1")) == ["Priorities for 2027"])
  })
}

test "a round can't start while another is under way" with scenarios {
  play(() => {
    expect started().send(Server.rounds.start(Details { title: "Another" })) fails e
      and e.message == "“Priorities” is still under way, so a new round can't start."
  })
}

test "a member can't start a round, change it or open the coordinator's screen"
    with scenarios, test_tabs {
  play(() => {
    (ann, mine) = (joined("ann"), Details { title: "Mine" })
    expect ann.send(Server.rounds.start(mine)) fails e and e.kind is :forbidden
    renaming = Server.rounds.describe(1, Edit.of(latest_round(started()).details, mine))
    expect ann.send(renaming) fails e and e.kind is :forbidden
    expect not ann.open_tab("/coordinate").is_visible("Save changes")
  })
}
