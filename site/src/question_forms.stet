// The form that adds a question, and the fields that it shares with those that reword one.
import editing { Draft }
import notices { Notices }
import ../../share/question { Topic, Wording }
import ./layout { TextBox }
import ./quoting_notice { QuotingNotice }

pub view NewQuestionForm(button: Str, on.add: Wording) {
  var draft = Draft<Wording>.blank()

  // What's typed may be personal, and the device may be shared.
  <form
    class="card"
    data-never-store=""
    edits={edit @draft}
    key={1}
    on.submit={
      await on.add(form)
      form.reset()
    }
  >
    <WordingFields label="Your question" draft={edit @draft}/>
    <footer><button class="primary">{button}</button></footer>
  </form>
}

pub view WordingFields(label: Str, edit draft: Draft<Wording>) {
  <TextBox
    label={label}
    hint="Ask it in general terms. Leave out names, and anything about one person's health."
    dir="auto"
    value={edit @draft.text}
    required
  />
  <Notices field="text" class="field-error">
    view show(notice) { <QuotingNotice notice={notice}/> }
  </Notices>
  <div>
    <label>
      "Topic"
      <select value={edit @draft.topic} required>
        <option value="">"Choose the closest"</option>
        for topic in Topic.all key topic { <option value={topic.name}>{topic.title}</option> }
      </select>
    </label>
  </div>
}
