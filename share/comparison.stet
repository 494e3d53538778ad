// How a round's list compares with an earlier one. It has nothing of that round that isn't public.
import ./group { Headcount }
import ./outcome { Place, Standing }
import ./round { Round }

// How a question did in the earlier round.
pub type LastTime = had(Place) | new

// `last_time` has each of the later round's questions, by its id. `dropped` has those of the
// earlier ten that aren't in the later ten, as they stood then.
pub data Comparison {
  earlier: Round,
  earlier_voters: Headcount,
  last_time: Map<Text, LastTime>,
  dropped: List<Standing>,
}
