// A small round that the tests of merging, declining and erasing begin with.
import calls { Seen }
import server/scenarios { TestClient }
import ../account { joined }
import ../review
import ./answering { accept_one, merge_into_new, suggested }
import ./running { asking, cast, close_voting, open_voting, started, three_pick, Votes }

pub data Example { desk: TestClient, ann: TestClient, bo: TestClient, cy: TestClient }

// Oldest first, it has S1 (Ann's, waiting), Q2 (on the ballot), S3 (Bo's, waiting), Q4 (Cy's, on
// the ballot) and S5 (Ann's, waiting).
pub fn example() -> Example {
  (desk, ann, bo, cy) = (started(), joined("ann"), joined("bo"), joined("cy"))
  _ = suggested(ann, "S1")
  desk.send(Server.review.add(1, asking("Q2")))
  _ = suggested(bo, "S3")
  desk.send(Server.review.accept(Seen.of(suggested(cy, "Q4"))))
  _ = suggested(ann, "S5")
  Example { desk, ann, bo, cy }
}

// The overview of `example`, before anything is merged.
pub const at_first = "Q2 Q4 | S1 S3 S5"

// Goes on from `example`, and merges S1, S3 and Q4 into the new question F.
pub fn merged_example() -> Example {
  people = example()
  merge_into_new(people.desk, ["S1", "S3", "Q4"], "F")
  people
}

// Goes on from `merged_example`, and opens voting on F, Q2 and S5.
pub fn example_vote() -> Example {
  people = merged_example()
  accept_one(people.desk, "S5")
  open_voting(people.desk)
  people
}

// Ends `example_vote`, with F and Q2 tied and S5 behind them.
pub fn cast_and_close(desk: TestClient) {
  cast(desk, Votes { patients: three_pick(["F", "Q2"]), caregivers: three_pick(["F", "Q2", "S5"]) })
  close_voting(desk)
}
