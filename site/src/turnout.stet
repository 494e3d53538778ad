// How many members of each group have voted.
import ../../share/group { Group, Headcount }
import ./group_icon { GroupIcon }

pub view Turnout(voters: Headcount) {
  <dl class="turnout">
    for group in Group.all key group {
      <div>
        <dt><GroupIcon group={group}/>{group.title}</dt>
        <dd>{Int(voters.in_group(group)).with_noun("voter", "voters")}</dd>
      </div>
    }
  </dl>
}
