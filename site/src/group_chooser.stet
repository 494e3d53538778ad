// Where a member says how they take part.
import icons { Icon }
import widgets/dialog
import ../../share/group { Group }
import ../../src/ballots
import ./group_icon { GroupIcon }

// `is_final` says that voting has opened, so that a choice can't be taken back.
pub view GroupChooser(round: Int, is_final: Bool) {
  live chosen = Server.ballots.my_group(round)

  fn choose(group: Group) {
    if is_final {
      is_sure = await dialog.confirm(
        "Take part as {group.one}?",
        detail: "Voting has opened, so you can't change this afterward.",
        accept: "Yes, I'm {group.one}",
      )
      if not is_sure { return }
    }

    await Server.ballots.choose_group(round, group)
  }

  <section>
    <hgroup>
      <h2>"How are you taking part?"</h2>
      <p>
        "If more than one fits, choose the closest. Nobody else sees your choice. "
        if is_final { "Then you can vote." } else { "You can change it until voting opens." }
      </p>
    </hgroup>
    <div class="choices">
      for group in Group.all key group {
        is_chosen = @chosen == some(some(group))
        <button
          class="plain choice group-{group.name}"
          aria-label="Take part as {group.one}"
          aria-pressed={is_chosen}
          on.click={await choose(group)}
        >
          <GroupIcon group={group}/>
          <span class="words">
            <strong>"I'm {group.one}"</strong><small>{group.description}</small>
          </span>
          if is_chosen { <Icon name={icons.circle_check}/> }
        </button>
      }
    </div>
  </section>
}
