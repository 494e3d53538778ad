// Who may see and do what. Queries and mutations get their rows from these functions, and don't
// test the user themselves. What only a coordinator may do is in an export that takes `Staff`.
import server/backend { User }
import server/private_rows
import ./roles { Role }
import ./state { Ballot, State }

pub fn is_coordinator(user: User) -> Bool { user.role >= Role.coordinator.rank() }
pub fn is_admin(user: User) -> Bool { user.role >= Role.admin.rank() }

// No role lets anyone read another's ballot.
pub fn own_ballot(db: State, user: User, round: Int) -> Ballot? {
  claim if result is not none { db.ballots.row((round, user.id))?.owner == user.id }
  claim (result is none) == (db.ballots.row((round, user.id)) is none)

  stored = try db.ballots.get((round, user.id))
  stored.read(private_rows.read_as(user.id)) else panic("a ballot is saved under its owner's id")
}
