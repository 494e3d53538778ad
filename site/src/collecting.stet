// What a member sees while questions are being collected.
import calls
import widgets/dialog
import widgets/toasts
import ../../share/question { isolated, Question }
import ../../share/round { suggestions_closed }
import ../../src/questions { Suggestion }
import ./question_filter { Filter, FilterBar }
import ./question_forms { NewQuestionForm, RewordForm }

pub view Collecting(round: Int, is_stopped: Bool) {
  live mine = Server.questions.mine(round)
  live accepted = Server.questions.accepted(round)

  <div class="columns">
    <section>
      if is_stopped {
        <h2>"Suggestions"</h2>
        <p class="alert" role="status">{suggestions_closed}</p>
      } else {
        <Suggesting round={round}/>
      }
      if @mine is some(suggestions) and not suggestions.is_empty() {
        <h3>"Your suggestions"</h3>
        <SuggestionList suggestions={suggestions} may_reword={not is_stopped} may_remove={true}/>
      }
    </section>
    if @accepted is some(listed) { <SoFar listed={listed} is_stopped={is_stopped}/> }
  </div>
}

view Suggesting(round: Int) {
  <hgroup>
    <h2>"Suggest a question"</h2>
    <p>"A coordinator reads each one before it goes on the ballot. Your name is never shown."</p>
  </hgroup>
  <NewQuestionForm
    button="Send suggestion"
    on.add={
      await Server.questions.suggest(round, value)
      toasts.show("Thank you. A coordinator will read your question.", kind: :success)
    }
  />
}

view SoFar(listed: List<Question>, is_stopped: Bool) {
  var filter = Filter {}
  live shown = listed.filter(question => @filter.matches(question))

  <section>
    <hgroup>
      <h2>"On the ballot so far"</h2>
      <p>
        "{listed.size.with_noun("question", "questions")}. Have a look, in case yours is here already."
      </p>
    </hgroup>
    if listed.is_empty() {
      <p class="empty">
        "No questions have been accepted yet."
        if not is_stopped { " Yours could be the first." }
      </p>
    } else {
      <FilterBar filter={edit @filter} found={@shown.size}/>
      <ul class="list" id="accepted">
        for question in @shown {
          <li>
            <div>
              <p class="question"><bdi>{question.wording.text}</bdi></p>
              <small>{question.wording.topic.title}</small>
            </div>
          </li>
        }
      </ul>
    }
  </section>
}

// A member's own, newest first. They're shown during the vote too, when they can't change.
pub view SuggestionList(suggestions: List<Suggestion>, may_reword: Bool, may_remove: Bool) {
  <ul class="question-cards" id="mine">
    for suggestion in suggestions.reversed() key suggestion.question.id {
      <SuggestionCard suggestion={suggestion} may_reword={may_reword} may_remove={may_remove}/>
    }
  </ul>
}

pub view MergedInto(home: Question) {
  <p class="merged-into">
    <small class="muted">"It went into: "</small><bdi>{home.wording.text}</bdi>
  </p>
}

view SuggestionCard(suggestion: Suggestion, may_reword: Bool, may_remove: Bool) {
  live question = suggestion.question
  live text = @question.wording.text
  live verb = if suggestion.status is :waiting { "Withdraw" } else { "Remove" }
  live decision = calls.deciding_on(@question)
  var is_editing = false

  fn withdraw() {
    if await dialog.confirm("{@verb} this question?", detail: isolated(@text), accept: @verb) {
      await Server.questions.withdraw(@decision.seen)
    }
  }

  <li class="card" tabindex="-1">
    if @is_editing and may_reword {
      <RewordForm
        question={@question}
        on.save={await Server.questions.reword(@question.round, @question.id, value)}
        on.close={@is_editing = false}
      />
    } else {
      <p class="question"><bdi>{@text}</bdi></p>
      if suggestion.home is some(home) { <MergedInto home={home}/> }
      <div class="row">
        match suggestion.status {
          :waiting => <span class="badge">"Waiting to be read"</span>
          :accepted => <span class="badge success">"On the ballot"</span>
          :merged(_) => <span class="badge success">"Merged"</span>
          :declined(reason) => {
            <span class="badge warning">"Declined"</span>
            <small class="muted">{reason.explanation}</small>
          }
        }
        <div class="row end">
          if suggestion.status is :waiting and may_reword {
            <button class="ghost small" aria-label="Edit {@text}" on.click={@is_editing = true}>
              "Edit"
            </button>
          }
          if suggestion.status is not :accepted and may_remove {
            <button class="ghost small" aria-label="{@verb} {@text}" on.click={await withdraw()}>
              {@verb}
            </button>
          }
        </div>
      </div>
    }
  </li>
}
