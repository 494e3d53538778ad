import calls { Seen }
import test_tabs { css, open_tab }
import server/rules as store_rules
import server/scenarios { TestClient, checkpoint, kill, start }
import ./account { signed_in }
import ./helpers/answering { decline_one, merge_into, merge_into_new, reword_one, take_out_one }
import ./helpers/reading { overview }
import ./helpers/running {
  asking, close_voting, latest_round, open_voting, publish_list, start_next, vote,
}
import ./main
import ./voting

// The tables that a round needs, as the last release that couldn't merge had them.
type OldStatus = waiting | accepted | declined(Reason)
data OldQuestion { author_id: Text, wording: Wording, status: OldStatus = :waiting }

type OldState {
  rounds: store.Table<Int, SavedRound> = store.Table(),
  questions: store.Table<(Int, Text), OldQuestion> = store.Table(),
  outcomes: store.Table<Int, SavedOutcome> = store.Table(),
}

OldState is store.Tables

OldState is saved_state.Stored {
  fn rules(_before: OldState, _after: OldState, edit _tx: saved_state.Tx) {}
}

fn collect_as_old_release() {
  old_database = saved_state.Database<OldState>.new()
  with saved_state.Store = old_database.open() {
    old_database.change(store_rules.no_caller(), (db, tx) => {
      db.rounds.insert(1, SavedRound { details: Details { title: "Priorities" } })
      statuses: [OldStatus] = [:waiting, :accepted, :waiting, :accepted, :declined(:answered)]
      for i, status in statuses {
        wording = asking("Q{i + 1}")
        db.questions.insert((1, tx.new_id()), OldQuestion { author_id: "ann", wording, status })
      }
    })
  }
}

fn either_release() -> u8 {
  if Env.get("RELEASE") != "old" { return main.main() }
  collect_as_old_release() catch _ { return 1 }
  0
}

test "questions can be merged in a round that the last release was collecting" with scenarios {
  scenarios.run(either_release, autostart: false, () => {
    start(["RELEASE=old"])
    start(["RELEASE=new", "ADMIN_EMAIL=admin@example.com", "ADMIN_PASSWORD=a-password"])
    desk = signed_in("admin")
    expect overview(desk) == "Q2 Q4 | Q1 Q3"
    merge_into_new(desk, ["Q1", "Q4"], "F")
    kill()
    start(["RELEASE=new"])
    expect overview(desk) == "F(Q1 Q4) Q2 | Q3"
    take_out_one(desk, "Q1")
    expect overview(desk) == "Q2 F(Q4) | Q1 Q3"
  })
}

// ## Words that an earlier release took to be different

// Saves a round at this stage with these on its ballot. If it's published, the first came first.
fn save_old_round(edit db: OldState, edit tx: saved_state.Tx, stage: Stage, texts: [QuestionText]) {
  round = db.rounds.size() + 1
  db.rounds.insert(round, SavedRound { details: Details { title: "Priorities" }, stage })
  var listed = List<Question>()
  for text in texts {
    (id, wording) = (tx.new_id(), asking(text))
    db.questions.insert((round, id), OldQuestion { author_id: "", wording, status: :accepted })
    listed.push(Question { id, round, wording })
  }

  if stage is not :published(_) { return }
  ballots = List.filled(3, Ballot { group: :patients, picks: Set.of([copy listed[0].id]) })
  db.outcomes.insert(round, SavedOutcome { outcome: counting.count(listed, ballots) })
}

const with_a_pair: List<QuestionText> = ["Is 5 mg enough?", "Q3", "Is 5mg enough?"]

fn save_old_rounds(which: Str) {
  old_database = saved_state.Database<OldState>.new()
  with saved_state.Store = old_database.open() {
    old_database.change(store_rules.no_caller(), (db, tx) => {
      published = Stage.published(tx.now)
      match which {
        "collecting" => save_old_round(edit db, edit tx, :collecting, with_a_pair)
        "voting" => save_old_round(edit db, edit tx, :voting(tx.now + 24h), with_a_pair)
        "published" => save_old_round(edit db, edit tx, published, with_a_pair)
        else => {
          save_old_round(edit db, edit tx, published, ["What causes “brain fog”?", "Q2"])
          save_old_round(edit db, edit tx, published, ["What causes ‘brain fog’?", "Q2"])
        }
      }
    })
  }
}

fn release_with_old_rounds() -> u8 {
  which = Env.get("OLD_ROUNDS") else ""
  if which.is_empty() { return main.main() }
  save_old_rounds(which) catch _ { return 1 }
  0
}

fn upgraded_from(which: Str) -> TestClient {
  start(["OLD_ROUNDS={which}"])
  start(["OLD_ROUNDS=", "ADMIN_EMAIL=admin@example.com", "ADMIN_PASSWORD=a-password"])
  signed_in("admin")
}

test "a ballot that has or inherits the same words twice can't open until one is dealt with"
    with scenarios, test_tabs {
  (round, remedy) = (each(1, 2), each("merge", "reword", "decline"))
  scenarios.run(release_with_old_rounds, autostart: false, () => {
    desk = upgraded_from(if round == 1 { "collecting" } else { "published" })
    if round == 2 { start_next(desk, []) }
    expect overview(desk) == "Is 5 mg enough? Q3 Is 5mg enough? | "
    (tab, since) = (desk.open_tab("/coordinate"), checkpoint())
    tab.type("Last day to vote", "2027-03-14")
    tab.click("Open voting")
    tab.click("Yes, open voting")
    expect tab.screen().contains("“Is 5 mg enough?” and “Is 5mg enough?” have the same words")
    expect not tab.is_visible("Voting is open")
    expect not since.log_lines().any(line => line.contains("mg enough"))

    match remedy {
      "merge" => merge_into(desk, ["Is 5mg enough?"], "Is 5 mg enough?")
      "decline" => decline_one(desk, "Is 5 mg enough?", :duplicate)
      else => reword_one(desk, "Is 5mg enough?", asking("Is 6mg enough?"))
    }

    open_voting(desk)
  })
}

test "a ballot whose vote has opened keeps the same words twice" with scenarios, test_tabs {
  stage = each("voting", "published")
  scenarios.run(release_with_old_rounds, autostart: false, () => {
    desk = upgraded_from(stage)
    if stage == "voting" {
      vote(desk, :patients, ["Is 5mg enough?"])
      desk.send(Server.voting.move_deadline(Seen.of(latest_round(desk)), Clock.now() + 1h))
      close_voting(desk)
      publish_list(desk)
    }

    expect open_tab("/results/1").texts(css(".top-ten .question"))
      == ["Is 5 mg enough?", "Q3", "Is 5mg enough?"]
  })
}

test "two lists that an earlier release published are compared by today's test of the same words"
    with scenarios, test_tabs {
  scenarios.run(release_with_old_rounds, autostart: false, () => {
    _ = upgraded_from("two lists")
    tab = open_tab("/results/2")
    expect tab.texts(css(".last-time")) == ["Same place", "Same place"]
    expect not tab.is_visible("No longer in the ten")
  })
}
