// How a round's list compares with an earlier one. It has nothing of that round that isn't public.
import ./group { Headcount }
import ./outcome { Place, Standing }
import ./round { Round }

// How a question did in the earlier round. Questions are matched by their words, so that's
// `unknown` for one that has been erased. One that isn't found is `new_or_erased` if any was erased
// from the earlier round, since it may be that one.
pub type LastTime = had(Place) | new | new_or_erased | unknown

// What the list says of one of its ten, which is now at `place`. A question can only have moved up
// or down between two lists that are both numbered.
pub fn LastTime.mark(self, place: Place) -> Text {
  claim if self is :had(:ranked(was)) and place is :ranked(now) {
    (now >= was or result == "Up from {was}")
      and (now <= was or result == "Down from {was}")
      and (now != was or result == "Same place")
  } else {
    not (result.starts_with("Up") or result.starts_with("Down") or result.starts_with("Same"))
  }

  match self {
    :had(:ranked(was)) => match place.rank() {
      some(rank) if rank < was => "Up from {was}"
      some(rank) if rank > was => "Down from {was}"
      some(_) => "Same place"
      none => "In the ten last time, at place {was}"
    }
    :had(:listed) => "In the ten last time"
    :had(:missed) => "Missed the ten last time"
    :new => "New"
    :new_or_erased => "New, or erased last time"
    :unknown => "Can't be compared"
  }
}

// What the table and the spreadsheet say under "Last time".
pub fn LastTime.cell(self) -> Text {
  match self {
    :had(:ranked(was)) => "{was}"
    :had(:listed) => "In the ten"
    :had(:missed) => "Missed"
    :new => "New"
    :new_or_erased => "New or erased"
    :unknown => "Unknown"
  }
}

// `last_time` has each of the later round's questions, by its id. `dropped` has those of the
// earlier ten that aren't in the later ten, as they stood then. `untraced` is how many more may
// have dropped out or stayed, which an erasure has left no way to tell.
pub data Comparison {
  earlier: Round,
  earlier_voters: Headcount,
  last_time: Map<Text, LastTime>,
  dropped: List<Standing>,
  untraced: Int,
}
