// Stands in for an earlier release, so that a scene can begin with the rows that it saved.
import server/rules
import server/saved_state { Tx }
import server/scenarios { start }
import ../main

// `Old` has the tables as that release had them, and `fill` saves its rows. Today's server then
// starts on those, with an admin as in `play`, and the scene runs.
pub fn play_after_upgrade<Old: saved_state.Stored>(
  fill: concurrent fn(edit Old, edit Tx),
  scene: fn(),
) {
  scenarios.run(() => either_release(fill), autostart: false, () => {
    start(["RELEASE=old"])
    start(["RELEASE=new", "ADMIN_EMAIL=admin@example.com", "ADMIN_PASSWORD=a-password"])
    scene()
  })
}

fn either_release<Old: saved_state.Stored>(fill: concurrent fn(edit Old, edit Tx)) -> u8 {
  if Env.get("RELEASE") != "old" { return main.main() }
  save(fill) catch _ { return 1 }
  0
}

fn save<Old: saved_state.Stored>(fill: concurrent fn(edit Old, edit Tx)) {
  database = saved_state.Database<Old>.new()
  with saved_state.Store = database.open() {
    database.change(rules.no_caller(), (db, tx) => fill(edit db, edit tx))
  }
}
