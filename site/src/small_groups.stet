// What the page says when a group has only one or two voters.
import locale
import ../../share/group { Group, Headcount }
import ../../share/outcome { fewest_voters_shown, withheld_groups }

fn group_names(groups: [Group]) -> Text { locale.list(groups.map(group => Text(group.name))) }

// This goes wherever the ten are shown unranked, since each part may be read by itself.
pub fn unranked_notice(voters: Headcount) -> Text {
  small = group_names(withheld_groups(voters))
  "The listed questions are oldest first, in no order of priority. Fewer than {fewest_voters_shown} {small} voted, so a ranking could show what they picked."
}

// The same for the earlier list in a comparison, where "voted" alone would seem to mean this round.
pub fn earlier_unranked_notice(voters: Headcount) -> Text {
  small = group_names(withheld_groups(voters))
  "The earlier list was oldest first, in no order of priority, since fewer than {fewest_voters_shown} {small} voted in that round."
}

// The ballot, the coordinator's screen and How it works all warn of a small group in these words.
pub const picks_could_show =
  "picks count in full, and the published ten could show them, even all of them."

// For a coordinator, who can still do something about it.
pub view SmallGroupWarning(voters: Headcount) {
  live small = withheld_groups(voters)

  if not @small.is_empty() {
    <p class="alert warning">
      "Fewer than {fewest_voters_shown} {group_names(@small)} have voted. Their figures are withheld, and the ten are shown oldest first, in no order of priority. But their {picks_could_show}"
    </p>
  }
}
