// The result of a round's vote. All of it is public once the round is published.
import json { Json }
import ./group { Group, Headcount }
import ./question { Question }

// With one voter, a group's percentages would be that person's picks. With two, each could subtract
// their own and see the other's.
pub const fewest_voters_shown = 3

// The sum of the groups' support percentages, rounded for showing.
pub type Score = Decimal(1)

// A question in the top ten is `ranked` or `listed`, as `is_ranked` says.
pub type Place = ranked(Int) | listed | missed

pub fn Place.rank(self) -> Int? {
  if self is :ranked(rank) { rank } else { none }
}

// How one question did. A group that isn't shown has 0 in `support`, and isn't in
// `first_choice_of`.
pub data Standing {
  question: Question,
  place: Place,
  support: Headcount,
  first_choice_of: List<Group>,

  // This is none if any group is withheld, since subtracting the others would give its figure.
  score: Score?,
}

// `standings` has the top ten, and then the other questions. If the ten aren't ranked, the oldest
// is first.
pub data Outcome { voters: Headcount, standings: List<Standing> }

pub Outcome is Json

pub fn Outcome.top_ten(self) -> List<Standing> { @standings.filter(it => it.place is not :missed) }

pub fn is_shown(group: Group, voters: Headcount) -> Bool {
  voters.in_group(group) >= fewest_voters_shown
}

// The groups that took part, but with too few voters for their figures to be shown.
pub fn withheld_groups(voters: Headcount) -> List<Group> {
  Group.all.filter(group => voters.in_group(group) > 0 and not is_shown(group, voters))
}

// Each pick in a group of one or two is worth so much that the order of the ten would show it.
pub fn is_ranked(voters: Headcount) -> Bool { withheld_groups(voters).is_empty() }

// The groups that have figures.
pub fn shown_groups(voters: Headcount) -> List<Group> {
  Group.all.filter(group => is_shown(group, voters))
}

// Returns how much of a group picked this question, to the nearest whole percent, or none if the
// group has no figures.
pub fn Standing.percent(self, group: Group, voters: Headcount) -> Int? {
  spec picks = Int(@support.in_group(group))
  spec everyone = Int(voters.in_group(group))
  claim (result is none) == (everyone < 3)
  claim if result is some(percent) {
    (2 * percent - 1) * everyone <= 200 * picks < (2 * percent + 1) * everyone
  }

  if not is_shown(group, voters) { return none }
  size = Int(voters.in_group(group))
  (Int(@support.in_group(group)) * 200 + size) / (2 * size)
}
