// A member's own part in a round: their group, and their picks.
import calls
import sha256
import server/backend { Now, User }
import server/private_rows { Private }
import ../share/group { Group, Headcount }
import ../share/round { max_picks }
import ./access
import ./rounds
import ./state { Ballot, State }
import ./true_count
import ./voting

export query my_group(user: User, db: State, round: Int) -> Group? {
  claim succeeds and result == true_count.ballot_of(db, round, user.id)?.group

  access.own_ballot(db, user, round)?.group
}

// The page shuffles the questions by `order_seed`, so that none is at the top for everyone.
pub data MyPicks { ids: List<Text>, order_seed: u32 }

// Once voting has closed, not even their own member is shown the picks.
export query my_picks(user: User, db: State, round: Int) -> MyPicks {
  claim succeeds and every id in result.ids {
    db.rounds.row(round)?.stage is some(:voting(_))
      and true_count.ballot_of(db, round, user.id)?.picks.has(id) == true
  }

  var ids = List<Text>()
  if db.stage_of(round) is some(:voting(_)) and access.own_ballot(db, user, round) is some(ballot) {
    for id in ballot.picks { ids.push(id) }
  }

  MyPicks { ids, order_seed: sha256.sha256(user.id).be32(0) else panic("a hash has 32 bytes") }
}

// How many members of each group have picked a question.
export query turnout(_: User, db: State, round: Int) -> Headcount { db.turnout(round) }

// Someone who arrives after voting has opened can still choose, but only once.
export mutation choose_group(user: User, now: Now, edit db: State, round: Int, group: Group) {
  claim if succeeds { true_count.ballot_of(db, round, user.id)?.group == group }

  saved = rounds.find(db, round)
  earlier = access.own_ballot(db, user, round)
  if earlier is some(ballot) {
    if ballot.group == group { return }
    if saved.stage is not :collecting {
      fail calls.invalid("You count as {ballot.group.one}. That can't change after voting opens.")
    }
  }

  if saved.stage is not :collecting { voting.check_open(saved, now) }
  picks = earlier?.picks else Set()
  db.ballots.put((round, user.id), Private(user.id, Ballot { group, picks }))
}

// Each tick is saved by itself, so two devices can't undo each other's picks.
export mutation set_pick(
  user: User,
  now: Now,
  edit db: State,
  id: Text,
  round: Int,
  is_picked: Bool,
) {
  // It's refused only for these reasons, so any member with a group can vote.
  spec earlier = true_count.ballot_of(old db, round, user.id)
  spec is_open = (old db).rounds.row(round)?.stage is some(:voting(closes_at)) and now < closes_at
  spec is_listed = (old db).questions.row((round, id))?.status == :accepted
  claim succeeds
    == (is_open
      and earlier is some(was)
      and (not is_picked or (is_listed and (was.picks.has(id) or was.picks.size < 5))))

  // The tick is saved as it was sent, and the member's other picks stay.
  claim if succeeds {
    earlier is some(was)
      and true_count.ballot_of(db, round, user.id) is some(saved)
      and every other: Text {
        saved.picks.has(other) == if other == id { is_picked } else { was.picks.has(other) }
      }
  }

  voting.check_open(rounds.find(db, round), now)
  ballot = access.own_ballot(db, user, round)
    else fail calls.invalid("Choose your group before you pick a question.")

  var picks = copy ballot.picks
  if is_picked {
    if db.questions.get((round, id))?.status != :accepted {
      fail calls.not_found("That question isn't on the ballot.")
    }

    picks.add(id)
  } else {
    _ = picks.swap_remove(id)
  }

  if picks.size > max_picks {
    fail calls.invalid("You've used all {max_picks} of your picks. Remove one to make room.")
  }

  db.ballots.put((round, user.id), Private(user.id, Ballot { group: ballot.group, picks }))
}
