// How many members of each group have voted.
import locale
import ../../share/group { Group, Headcount }
import ../../share/outcome { fewest_voters_shown, withheld_groups }
import ./group_icon { GroupIcon }

pub view Turnout(voters: Headcount) {
  <dl class="turnout">
    for group in Group.all key group {
      <div>
        <dt><GroupIcon group={group}/>{group.title}</dt>
        <dd>{Int(voters.in_group(group)).with_noun("voter", "voters")}</dd>
      </div>
    }
  </dl>
}

pub fn group_names(groups: [Group]) -> Text { locale.list(groups.map(group => Text(group.name))) }

// For a coordinator, who can still do something about it.
pub view SmallGroupWarning(voters: Headcount) {
  live small = withheld_groups(voters)

  if not @small.is_empty() {
    <p class="alert warning">
      "Fewer than {fewest_voters_shown} {group_names(@small)} have voted. Their votes count in full and their figures are withheld, but a careful reader might guess some of their picks from the list."
    </p>
  }
}
