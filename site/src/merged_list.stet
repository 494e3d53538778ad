// What's merged under a question on the ballot, for a coordinator who may change their mind.
import calls
import ../../share/question { Question }
import ../../src/merging
import ../../src/review
import ./confirm_erasure { confirm_erasure }

pub view MergedList(home_id: Text, merged: List<Question>) {
  <details>
    <summary>{merged.size.with_noun("merged suggestion", "merged suggestions")}</summary>
    <ul class="merged">
      for question in merged { <MergedRow question={question} home_id={home_id}/> }
    </ul>
  </details>
}

view MergedRow(question: Question, home_id: Text) {
  live text = question.wording.text
  live decision = calls.deciding_on(question)

  fn erase() {
    is_sure = await confirm_erasure("suggestion", @text, "It stays merged and counted.")
    if is_sure { await Server.review.erase_merged(@decision.seen) }
  }

  <li tabindex="-1">
    <p><bdi>{@text}</bdi></p>
    <div class="row">
      <small class="muted">
        if question.wording.is_erased_in_place() {
          "Taking it out declines it."
        } else {
          {question.wording.topic.title}
        }
      </small>
      <div class="row end">
        if not question.wording.is_erased_in_place() {
          <button class="ghost small" aria-label="Erase {@text}" on.click={await erase()}>
            "Erase"
          </button>
        }
        <button
          class="ghost small"
          aria-label="Take out {@text}"
          on.click={await Server.merging.take_out(@decision.seen, home_id)}
        >
          "Take out"
        </button>
      </div>
    </div>
  </li>
}
