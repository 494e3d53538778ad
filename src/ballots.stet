// A member's own part in a round.
import calls
import server/backend { Now, User }
import server/private_rows { Private }
import ../share/group { Group }
import ./access
import ./rounds
import ./state { Ballot, State }
import ./voting

export query my_group(user: User, db: State, round: Int) -> Group? {
  access.own_ballot(db, user, round)?.group
}

// Someone who arrives after voting has opened can still choose, but only once.
export mutation choose_group(user: User, now: Now, edit db: State, round: Int, group: Group) {
  saved = rounds.find(db, round)
  if access.own_ballot(db, user, round) is some(ballot) {
    if ballot.group == group { return }
    if saved.stage is not :collecting {
      fail calls.invalid("You count as {ballot.group.one}. That can't change after voting opens.")
    }
  }

  if saved.stage is not :collecting { voting.check_open(saved, now) }
  db.ballots.put((round, user.id), Private(user.id, Ballot { round, group }))
}
