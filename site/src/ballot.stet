// What a member sees while voting is open.
import icons { Icon }
import random
import ../../share/group { Group }
import ../../share/outcome { fewest_voters_shown, is_shown }
import ../../share/question { Question }
import ../../share/round { max_picks }
import ../../src/ballots { MyPicks }
import ../../src/questions
import ./collecting { SuggestionList }
import ./group_chooser { GroupChooser }
import ./group_icon { GroupIcon }
import ./question_filter { Filter, FilterBar }
import ./small_groups { picks_could_show }
import ./turnout { Turnout }
import ./voting_controls { closing_notice }

pub view Voting(round: Int, closes_at: Moment) {
  live my_group = Server.ballots.my_group(round)
  live my_picks = Server.ballots.my_picks(round)
  live accepted = Server.questions.accepted(round)
  live turnout = Server.ballots.turnout(round)
  live mine = Server.questions.mine(round)

  chosen = @my_group else return

  if chosen is none {
    <GroupChooser round={round} is_final={true}/>
    <p class="muted">{closing_notice(closes_at)}</p>
  } else if chosen is some(group)
      and @my_picks is some(saved)
      and @accepted is some(listed)
      and @turnout is some(voters) {
    <Ballot
      group={group}
      is_small={not is_shown(group, voters)}
      saved={saved}
      listed={listed}
      closes_at={closes_at}
    />
  }
  if @turnout is some(voters) {
    <section>
      <hgroup>
        <h2>"Who has voted so far"</h2>
        <p>"Each group has an equal voice, however many of it vote."</p>
      </hgroup>
      <Turnout voters={voters}/>
    </section>
  }
  if @mine is some(suggestions) and not suggestions.is_empty() {
    <section>
      <h2>"Your suggestions"</h2>
      <SuggestionList suggestions={suggestions} may_reword={false} may_remove={false}/>
    </section>
  }
}

// `is_small` says that too few of the group have voted to hide one member's picks.
view Ballot(
  group: Group,
  is_small: Bool,
  saved: MyPicks,
  listed: List<Question>,
  closes_at: Moment,
) {
  var filter = Filter {}
  live in_my_order = shuffled(listed, saved.order_seed)
  live shown = @in_my_order.filter(question => @filter.matches(question))

  // A tick shows at once, and goes back if the server refuses it.
  live picked = @in_my_order.filter(question => {
    Server.ballots.set_pick.pending_for(question.id)?.is_picked else saved.ids.has(question.id)
  })

  <div class="ballot">
    <div class="stack">
      <hgroup>
        <h2>"Pick up to five questions"</h2>
        <p>
          "Which would you most like researchers to answer? There are {listed.size}, in a different order for each member. {closing_notice(closes_at)}"
        </p>
      </hgroup>
      <div class="voter">
        <GroupIcon group={group}/>
        <span>
          "You count as {group.one}."
          if not is_small { " Only you can see your picks." }
        </span>
      </div>
      if is_small {
        <p class="alert warning">
          "Fewer than {fewest_voters_shown} {group.name} have voted so far. If it stays so, your {picks_could_show}"
        </p>
      }
      <FilterBar filter={edit @filter} found={@shown.size}/>
      <ul class="question-cards" id="ballot">
        for question in @shown {
          <Choice
            question={question}
            is_picked={@picked.has(question)}
            has_room={@picked.size < max_picks}
          />
        }
      </ul>
    </div>
    <PickTray picked={@picked}/>
  </div>
}

fn shuffled(listed: [Question], seed: u32) -> List<Question> {
  var order: List<Question> = listed, generator = random.new(seed)
  generator.shuffle(edit order)
  order
}

view Choice(question: Question, is_picked: Bool, has_room: Bool) {
  <li>
    <label class="choice">
      <input
        type="checkbox"
        aria-label={question.wording.text}
        data-never-store=""
        checked={is_picked}
        disabled={not is_picked and not has_room}
        on.change={Server.ballots.set_pick(question.id, question.round, checked)}
      />
      <span class="words">
        <span class="question"><bdi>{question.wording.text}</bdi></span>
        <small>{question.wording.topic.title}</small>
      </span>
    </label>
  </li>
}

// This stays in view as the ballot scrolls.
view PickTray(picked: List<Question>) {
  live is_saving = not Server.ballots.set_pick.pending.is_empty()

  <aside class="card tray" aria-label="Your picks">
    <div class="tally">
      <h2>"{picked.size} of {max_picks} picked"</h2>
      <span class="pips" aria-hidden="true">
        for i in 0..max_picks { <span class.used={i < picked.size}></span> }
      </span>
    </div>
    <p class="muted" role="status">
      if @is_saving {
        "Saving…"
      } else if picked.is_empty() {
        "Each pick is saved as you tick it."
      } else if picked.size < max_picks {
        "Saved. You can change them until voting closes."
      } else {
        "Saved. To pick another, remove one first."
      }
    </p>
    <ul class="list roomy-only" id="picked">
      for question in picked {
        <li>
          <p><bdi>{question.wording.text}</bdi></p>
          <button
            class="ghost icon small"
            aria-label="Remove {question.wording.text}"
            on.click={Server.ballots.set_pick(question.id, question.round, false)}
          >
            <Icon name={icons.x}/>
          </button>
        </li>
      }
    </ul>
  </aside>
}
