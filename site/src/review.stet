// Where a coordinator answers suggestions, and shapes the ballot.
import calls { Seen }
import extra/data_table/selection
import widgets/dialog
import widgets/toasts
import ../../share/question { erasure_notice, Question, Reason }
import ../../src/candidates { Candidate }
import ../../src/merging
import ../../src/questions
import ../../src/review
import ./merge_dialog { MergeDialog, tick, Ticks }
import ./merged_list { MergedList }
import ./question_filter { Filter, FilterBar }
import ./question_forms { NewQuestionForm, RewordForm }
import ./voting_controls { OpenVoting }

pub view Review(round: Int, is_stopped: Bool) {
  live waiting = Server.review.waiting(round)
  live accepted = Server.questions.accepted(round)
  live merged = Server.merging.by_home(round)

  if @waiting is some(unread) and @accepted is some(listed) {
    <OpenVoting round={round} ballot={listed} waiting={unread.size}/>
  }
  <SuggestionSwitch round={round} is_stopped={is_stopped}/>
  if @waiting is some(unread) and @accepted is some(listed) and @merged is some(by_home) {
    <Lists round={round} unread={unread} listed={listed} merged={by_home}/>
  }
}

view Lists(
  round: Int,
  unread: List<Question>,
  listed: List<Question>,
  merged: Map<Text, List<Question>>,
) {
  var filter = Filter {}
  var ticks = selection.empty<Candidate>()

  // This is kept here since a question's card goes away if someone else answers it.
  var declining: Candidate? = none
  live candidates = listed.map(question => Candidate {
    question,
    is_on_ballot: true,
    merged_ids: merged.get(question.id)?.map(it => copy it.id) else [],
  }) + unread.map(question => Candidate { question, is_on_ballot: false })

  live shown = @candidates.filter(it => @filter.matches(it.question))

  <div class="stack">
    if not @candidates.is_empty() {
      <FilterBar filter={edit @filter} found={@shown.size}/>
      <TickBar round={round} candidates={@candidates} shown={@shown} ticks={edit @ticks}/>
    }
    <div class="columns">
      <section>
        <h2>"Waiting to be read ({unread.size})"</h2>
        if unread.is_empty() { <p class="empty">"No suggestions are waiting."</p> }
        <Cards
          id="waiting"
          shown={@shown.filter(it => not it.is_on_ballot)}
          total={unread.size}
          merged={merged}
          ticks={edit @ticks}
          on.decline={@declining = value}
        />
        <h3>"Add a question yourself"</h3>
        <NewQuestionForm
          button="Add to the ballot"
          on.add={
            await Server.review.add(round, value)
            toasts.show("The question is on the ballot.", kind: :success)
          }
        />
      </section>
      <section>
        <h2>"On the ballot ({listed.size})"</h2>
        if listed.is_empty() {
          <p class="empty">"The questions that you accept will be here."</p>
        }
        <Cards
          id="accepted"
          shown={@shown.filter(it => it.is_on_ballot)}
          total={listed.size}
          merged={merged}
          ticks={edit @ticks}
          on.decline={@declining = value}
        />
      </section>
    </div>
    if @declining is some(seen) {
      <DeclineDialog
        seen={seen}
        current={@candidates.first_where(it => it.question.id == seen.question.id)}
        on.close={if @declining == seen { @declining = none }}
      />
    }
  </div>
}

view TickBar(round: Int, candidates: List<Candidate>, shown: List<Candidate>, edit ticks: Ticks) {
  var is_merging = false
  live count = @ticks.picked.size

  <div class="row">
    <button disabled={shown.is_empty()} on.click={tick(edit @ticks, shown, true)}>
      "Tick all {shown.size} shown"
    </button>
    <p class="muted">"Tick the questions that ask the same thing, and merge them into one."</p>
  </div>
  <div class="card row tick-bar" class.has-ticks={@count > 0}>
    <button class="ghost" disabled={@count == 0} on.click={@ticks = selection.empty()}>
      "Untick all"
    </button>
    <button class="primary end" disabled={@count == 0} on.click={@is_merging = true}>
      "Merge {@count} ticked"
    </button>
  </div>
  if @is_merging {
    <MergeDialog
      round={round}
      candidates={candidates}
      ticks={edit @ticks}
      on.close={@is_merging = false}
    />
  }
}

view Cards(
  shown: List<Candidate>,
  total: Int,
  merged: Map<Text, List<Question>>,
  edit ticks: Ticks,
  on.decline: Candidate,
  ...ul,
) {
  if shown.size < total { <p class="muted">"Showing {shown.size} of {total}."</p> }
  <ul class="question-cards" ...>
    for candidate in shown key candidate.question.id {
      <ReviewCard
        question={candidate.question}
        is_waiting={not candidate.is_on_ballot}
        merged={merged.get(candidate.question.id) else []}
        is_ticked={@ticks.picked.has(candidate.question.id)}
        on.tick={tick(edit @ticks, [candidate], value)}
        on.decline={on.decline(candidate)}
      />
    }
  </ul>
}

view SuggestionSwitch(round: Int, is_stopped: Bool) {
  <div class="row">
    if is_stopped {
      <button on.click={await Server.review.set_stopped(round, false)}>"Allow suggestions"</button>
      <p class="muted">"Suggestions are stopped. Members can't send or reword one."</p>
    } else {
      <button on.click={await Server.review.set_stopped(round, true)}>"Stop suggestions"</button>
      <p class="muted">
        "Members can still send suggestions. Stop them while you finish the ballot."
      </p>
    }
  </div>
}

view ReviewCard(
  question: Question,
  is_waiting: Bool,
  merged: List<Question>,
  is_ticked: Bool,
  on.tick: Bool,
  on.decline,
) {
  live text = question.wording.text
  live decision = calls.deciding_on(question)
  var is_editing = false

  <li class="card" tabindex="-1">
    if @is_editing {
      <RewordForm
        question={question}
        on.save={await Server.review.reword(question.round, question.id, value)}
        on.close={@is_editing = false}
      />
    } else {
      <label class="tick">
        <input
          type="checkbox"
          aria-label="Tick {@text}"
          data-never-store=""
          checked={is_ticked}
          on.change={on.tick(checked)}
        />
        <span class="question"><bdi>{@text}</bdi></span>
      </label>
      <div class="row">
        <small class="muted">{question.wording.topic.title}</small>
        <div class="row end">
          <button class="ghost small" aria-label="Reword {@text}" on.click={@is_editing = true}>
            "Reword"
          </button>
          <button class="ghost small" aria-label="Decline {@text}" on.click={on.decline()}>
            "Decline"
          </button>
          if is_waiting {
            <button
              class="small"
              aria-label="Accept {@text}"
              on.click={await Server.review.accept(@decision.seen)}
            >
              "Accept"
            </button>
          }
        </div>
      </div>
    }
    if not merged.is_empty() { <MergedList home_id={question.id} merged={merged}/> }
  </li>
}

// `seen` is the question as it was when Decline was pressed, and that's what is sent. The words
// that are shown are the current ones, so that they go if they're erased meanwhile.
view DeclineDialog(seen: Candidate, current: Candidate?, on.close) {
  var chosen: Reason? = none
  live merged = seen.merged_ids.size

  fn decline(reason: Reason) {
    // allow(unchecked-edit): A refresh doesn't change what was kept at the press.
    await Server.review.decline(seen.question.id, Seen.of(seen), reason)
    await on.close()
  }

  <dialog.Dialog aria-label="Decline this question?" on.close={on.close()}>
    <h2>"Decline this question?"</h2>
    if current is some(shown) {
      <p class="question"><bdi>{shown.question.wording.text}</bdi></p>
    } else {
      <p class="muted">"It's no longer waiting or on the ballot."</p>
    }
    if @merged > 0 {
      <p class="alert">
        "Its {@merged.with_noun("merged suggestion", "merged suggestions")} will go back to waiting. Any that you erased will be declined instead."
        if @chosen == :personal { " So will any with the same words. The others keep theirs." }
      </p>
    }
    <form on.submit={await decline(form)}>
      <label>
        "Reason to give its author"
        <select name="reason" value={edit @chosen} required>
          <option value="">"Choose a reason"</option>
          for reason in Reason.all key reason {
            <option value={reason.name}>{reason.label}</option>
          }
        </select>
      </label>
      if @chosen == :personal {
        <p class="alert warning" role="status">"Its words will be erased. {erasure_notice}"</p>
      }
      <footer>
        <button type="button" on.click={on.close()}>"Cancel"</button>
        <button class="danger">"Decline it"</button>
      </footer>
    </form>
  </dialog.Dialog>
}
