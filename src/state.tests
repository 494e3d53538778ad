import server/rules as store_rules
import server/scenarios { kill, start }
import ./account { signed_in }
import ./main
import ./merging { merge_into_new, overview, take_out_one }
import ./questions { asking }

// The tables that a collecting round needs, as the last release that couldn't merge had them.
type OldStatus = waiting | accepted | declined(Reason)
data OldQuestion { author_id: Text, wording: Wording, status: OldStatus = :waiting }

type OldState {
  rounds: store.Table<Int, SavedRound> = store.Table(),
  questions: store.Table<(Int, Text), OldQuestion> = store.Table(),
}

OldState is store.Tables

OldState is saved_state.Stored {
  fn rules(_before: OldState, _after: OldState, edit _tx: saved_state.Tx) {}
}

fn collect_as_old_release() {
  old_database = saved_state.Database<OldState>.new()
  with saved_state.Store = old_database.open() {
    old_database.change(store_rules.no_caller(), (db, tx) => {
      db.rounds.insert(1, SavedRound { details: Details { title: "Priorities" } })
      statuses: [OldStatus] = [:waiting, :accepted, :waiting, :accepted, :declined(:answered)]
      for i, status in statuses {
        wording = asking("Q{i + 1}")
        db.questions.insert((1, tx.new_id()), OldQuestion { author_id: "ann", wording, status })
      }
    })
  }
}

fn either_release() -> u8 {
  if Env.get("RELEASE") != "old" { return main.main() }
  collect_as_old_release() catch _ { return 1 }
  0
}

test "questions can be merged in a round that the last release was collecting" with scenarios {
  scenarios.run(either_release, autostart: false, () => {
    start(["RELEASE=old"])
    start(["RELEASE=new", "ADMIN_EMAIL=admin@example.com", "ADMIN_PASSWORD=a-password"])
    desk = signed_in("admin")
    expect overview(desk) == "Q2 Q4 | Q1 Q3"
    merge_into_new(desk, ["Q1", "Q4"], "F")
    kill()
    start(["RELEASE=new"])
    expect overview(desk) == "F(Q1 Q4) Q2 | Q3"
    take_out_one(desk, "Q1")
    expect overview(desk) == "Q2 F(Q4) | Q1 Q3"
  })
}
