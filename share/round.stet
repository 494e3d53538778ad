// A round is one time through the whole process, from collecting questions to publishing ten.

pub const max_picks = 5
pub const list_size = 10

// A form shows the message that follows each `where`.
pub type Title = Text
  where not it.is_blank() and it.char_count() <= 100, "Enter a title of up to 100 characters."

pub type Paragraphs = Text where it.char_count() <= 2_000, "Keep this to 2,000 characters."

// What a coordinator writes about a round. `next_steps` is shown with its result.
pub data Details { title: Title, introduction: Paragraphs = "", next_steps: Paragraphs = "" }

pub type Stage = collecting | voting(closes_at: Moment) | closed | published(at: Moment) | canceled

// Rounds are numbered from 1.
pub data Round {
  key number: Int,
  details: Details,
  stage: Stage,
  are_suggestions_stopped: Bool = false,
}

// Members read this on their screen, and it's why a late suggestion is refused.
pub const suggestions_closed = "Suggestions have closed, and the ballot is being prepared."

pub fn Stage.is_finished(self) -> Bool { self is :published(_) | :canceled }

// A deadline counts from the moment that it passes, though the stage may change a little later.
pub fn Stage.is_open_at(self, now: Moment) -> Bool {
  claim result == (self is :voting(deadline) and now < deadline)

  match self {
    :voting(closes_at) => now < closes_at
    else => false
  }
}

// Whether nobody will vote on the round's ballot any more.
pub fn Stage.is_over_at(self, now: Moment) -> Bool {
  self is not :collecting and not @is_open_at(now)
}
