// Where a member says how they take part.
import icons { Icon }
import ../../share/group { Group }
import ../../src/ballots
import ./group_icon { GroupIcon }

pub view GroupChooser(round: Int) {
  live chosen = Server.ballots.my_group(round)

  <section>
    <hgroup>
      <h2>"How are you taking part?"</h2>
      <p>
        "If more than one fits, choose the closest. You can change it until voting opens. Nobody else sees your choice."
      </p>
    </hgroup>
    <div class="choices">
      for group in Group.all key group {
        is_chosen = @chosen == some(some(group))
        <button
          class="plain choice group-{group.name}"
          aria-label="Take part as {group.one}"
          aria-pressed={is_chosen}
          on.click={await Server.ballots.choose_group(round, group)}
        >
          <GroupIcon group={group}/>
          <span class="words">
            <strong>"I'm {group.one}"</strong><small>{group.description}</small>
          </span>
          if is_chosen { <Icon name={icons.circle_check}/> }
        </button>
      }
    </div>
  </section>
}
