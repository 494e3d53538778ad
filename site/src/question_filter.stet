// Narrowing a long list of questions by words and by topic.
import text_search
import ../../share/question { Question, Topic }

pub data Filter { words: Text = "", topic: Topic? = none }

pub fn Filter.matches(self, question: Question) -> Bool {
  (@topic is none or @topic == question.wording.topic)
    and @words.split(' ').list().all(word => text_search.contains(question.wording.text, word))
}

// `found` is how many questions match.
pub view FilterBar(edit filter: Filter, found: Int) {
  <div class="filter-bar">
    <input
      type="search"
      aria-label="Search the questions"
      placeholder="Search"
      dir="auto"
      data-never-store=""
      value={edit @filter.words}
    />
    <select aria-label="Show a topic" value={edit @filter.topic}>
      <option value="">"All topics"</option>
      for topic in Topic.all key topic { <option value={topic.name}>{topic.title}</option> }
    </select>
  </div>
  if found == 0 {
    <p class="empty">"No question matches. Try fewer words, or another topic."</p>
  }
}
