// The questions that the community would like researchers to answer.

pub type QuestionText = Text
  where not it.is_blank() and it.char_count() <= 240, "Write a question of up to 240 characters."

pub table Topic | title: Str {
  causes        | "Causes and course"
  diagnosis     | "Diagnosis"
  treatment     | "Treatment"
  daily_life    | "Daily life"
  care          | "Care and support"
}

pub data Wording { text: QuestionText, topic: Topic }

// In plain text, such as a message, this does what a <bdi> does in markup. The question runs in the
// direction of its first letter, and leaves the words around it alone.
pub fn isolated(text: Str) -> Text {
  if has_right_to_left(text) { "\u{2068}{text}\u{2069}" } else { text }
}

// These are the ranges that Unicode keeps for scripts that are written from the right.
pub fn has_right_to_left(text: Str) -> Bool {
  text.chars.list().any(char => {
    Int(char) is 0x590..=0x8ff | 0xfb1d..=0xfdff | 0xfe70..=0xfefc | 0x10800..=0x10fff
      | 0x1e800..=0x1efff
  })
}

// What a question reads once it's erased and stays as it was otherwise: on a ballot, merged, or
// declined for some other reason.
pub const erased_in_place_text: QuestionText = "Removed because it had personal details."

// What it reads instead once it's declined for personal details. Only its author is shown that.
pub const declined_as_personal_text: QuestionText =
  "This was erased, since it had personal details."

pub fn Wording.is_erased_in_place(self) -> Bool { @text == erased_in_place_text }
pub fn Wording.erased_in_place(self) -> Wording { Wording { ..self, text: erased_in_place_text } }

// A coordinator reads this before they confirm any erasure.
pub const erasure_notice = "The same words are erased in every round, even a canceled one, and from merged and declined copies. Wherever they were on a ballot whose vote is over, what was merged into them is erased too, but only in that round. A copy that's waiting or on the ballot stays while its round is collecting or voting, so reword or decline that, or erase it once voting has closed. This can't be undone."

// An id sorts after those of questions that were suggested earlier.
pub data Question { key id: Text, round: Int, wording: Wording }

// Why a question was declined. A coordinator chooses by `label`, and its author reads
// `explanation`.
pub table Reason | label: Str                        | explanation: Str {
  duplicate      | "Already on the ballot"           | "A question on the ballot already asks this."
  answered       | "Already answered"                | "Research has already answered this."
  off_topic      | "Not a research question"         | "This isn't something that research could answer."
  personal       | "Has personal details (erase it)" | "Please ask again in general terms."
}

// A merged suggestion's home is the question on the ballot that carries it.
pub type Status = waiting | accepted | declined(Reason) | merged(home_id: Text)

// A candidate is waiting or on the ballot, so it's a question of its own that members may vote on.
pub fn Status.is_candidate(self) -> Bool {
  claim result == (self is :waiting | :accepted)

  self is not :declined(_) | :merged(_)
}
