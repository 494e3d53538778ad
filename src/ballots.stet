// A member's own part in a round.
import calls
import server/backend { User }
import server/private_rows { Private }
import ../share/group { Group }
import ./access
import ./rounds
import ./state { Ballot, State }

export query my_group(user: User, db: State, round: Int) -> Group? {
  access.own_ballot(db, user, round)?.group
}

// Someone who arrives after voting has opened can still choose, but only once.
export mutation choose_group(user: User, edit db: State, round: Int, group: Group) {
  stage = rounds.find(db, round).stage
  if access.own_ballot(db, user, round) is some(ballot) {
    if ballot.group == group { return }
    if stage is not :collecting {
      fail calls.invalid("You count as {ballot.group.one}. That can't change after voting opens.")
    }
  }

  if stage is not (:collecting | :voting(_)) { fail calls.invalid("This round's voting is over.") }
  db.ballots.put((round, user.id), Private(user.id, Ballot { round, group }))
}
