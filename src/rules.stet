// The rules about saved data. Each compares the State before a change with the State after it, and
// returns whether the change is allowed. `State.rules`, in state.stet, names them and applies them.
import server/saved_state { Tx }
import ./roles { Role }
import ./state { State }

fn is_by_coordinator(tx: Tx) -> Bool { tx.role >= Role.coordinator.rank() }

pub fn names_are_own(before: State, after: State, tx: Tx) -> Bool {
  is_by_coordinator(tx) or after.names.all_changes(before.names, (id, _, _) => id == tx.user_id)
}

// ## Rounds

pub fn coordinators_run_rounds(before: State, after: State, tx: Tx) -> Bool {
  after.rounds.all_changes(before.rounds, (_, _, _) => is_by_coordinator(tx))
}

pub fn rounds_take_turns(before: State, after: State) -> Bool {
  after.rounds.all_changes(before.rounds, (number, old_round, _) => {
    follows_the_last =
      number == before.rounds.size() + 1 and (before.latest_round()?.stage.is_finished() else true)
    old_round is not none or follows_the_last
  })
}
