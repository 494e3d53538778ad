// The forms that add a question and reword one, for a member or a coordinator.
import calls { Edit }
import editing { Draft }
import notices { Notices }
import ../../share/question { Question, Topic, Wording }
import ./layout { TextBox }
import ./quoting_notice { QuotingNotice }

pub view NewQuestionForm(button: Str, on.add: Wording) {
  var draft = Draft<Wording>.blank()

  // What's typed may be personal, and the device may be shared.
  <form
    class="card"
    data-never-store=""
    edits={edit @draft}
    key={1}
    on.submit={
      await on.add(form)
      form.reset()
    }
  >
    <WordingFields label="Your question" draft={edit @draft}/>
    <footer><button class="primary">{button}</button></footer>
  </form>
}

pub view RewordForm(question: Question, on.save: Edit<Wording>, on.close) {
  var draft = Draft.of(question.wording)

  <form
    data-never-store=""
    edits={edit @draft}
    key={question.id}
    on.submit={
      await on.save(form)
      on.close()
    }
  >
    <WordingFields label="New wording" draft={edit @draft}/>
    <footer>
      <button type="button" on.click={on.close()}>"Cancel"</button>
      <button class="primary">"Save"</button>
    </footer>
  </form>
}

pub view WordingFields(label: Str, edit draft: Draft<Wording>) {
  <TextBox
    label={label}
    hint="Ask it in general terms. Leave out names, and anything about one person's health."
    dir="auto"
    value={edit @draft.text}
    required
  />
  <Notices field="text" class="field-error">
    view show(notice) { <QuotingNotice notice={notice}/> }
  </Notices>
  <div>
    <label>
      "Topic"
      <select value={edit @draft.topic} required>
        <option value="">"Choose the closest"</option>
        for topic in Topic.all key topic { <option value={topic.name}>{topic.title}</option> }
      </select>
    </label>
  </div>
}
