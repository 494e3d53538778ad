// The steps that suggest a question and answer it. Like those in running.tests, each acts on the
// latest round, and names a question by its words.
import calls { Edit, Seen }
import test_tabs { BrowserTab }
import server/scenarios { TestClient }
import ../../share/question { Question, QuestionText, Reason, Wording }
import ../candidates { Candidate }
import ../merging
import ../questions
import ../review
import ./running { asking, ballot_of, latest_round, on_ballot }

// ## Suggesting

// Has a member suggest a question, and returns it.
pub fn suggested(member: TestClient, text: QuestionText) -> Question {
  round = latest_round(member).number
  member.send(Server.questions.suggest(round, asking(text)))
  copy member.send(Server.questions.mine(round)).reversed()[0].question
}

pub fn own(member: TestClient, text: Str) -> Question {
  mine = member.send(Server.questions.mine(latest_round(member).number))
  copy (mine.first_where(it => it.question.wording.text == text) else panic("not theirs")).question
}

pub fn fill_in(tab: BrowserTab, text: Str) {
  tab.type("Your question", text)
  tab.type("Topic", "daily_life")
}

// A call that this client makes can be sent again, as a page does when its reply is lost.
pub fn with_one_key(client: TestClient) -> TestClient {
  client.with_header("idempotency-key", "once")
}

// ## Accepting, rewording and declining

// The waiting list and then the ballot, as a coordinator's page would see them now.
fn candidates_for(desk: TestClient) -> List<Candidate> {
  round = latest_round(desk).number
  (listed, merged) = (ballot_of(desk, round: round), desk.send(Server.merging.by_home(round)))
  (desk.send(Server.review.waiting(round)) + listed).map(question => Candidate {
    question,
    is_on_ballot: listed.has(question),
    merged_ids: merged.get(question.id)?.map(it => copy it.id) else [],
  })
}

fn first_with(everything: [Candidate], text: Str) -> Candidate {
  everything.first_where(it => it.question.wording.text == text) else panic("{text} isn't there")
}

// Returns the first candidate that has these words.
pub fn looked_at(desk: TestClient, text: Str) -> Candidate {
  first_with(candidates_for(desk), text)
}

// The same for one question among several that have the same words.
pub fn as_it_is(desk: TestClient, question: Question) -> Candidate {
  candidates_for(desk).first_where(it => it.question == question) else panic("it isn't there")
}

pub fn accept_one(desk: TestClient, text: Str) {
  desk.send(Server.review.accept(Seen.of(looked_at(desk, text).question)))
}

pub fn reword_one(desk: TestClient, text: Str, reworded: Wording) {
  Question { id, round, wording } = looked_at(desk, text).question
  _ = desk.send(Server.review.reword(round, id, Edit.of(wording, reworded)))
}

pub fn decline_one(desk: TestClient, text: Str, reason: Reason) {
  decline_as_it_is(desk, looked_at(desk, text).question, reason)
}

pub fn decline_as_it_is(desk: TestClient, question: Question, reason: Reason) {
  desk.send(Server.review.decline(question.id, Seen.of(as_it_is(desk, question)), reason))
}

// ## Merging

pub fn ticking(desk: TestClient, texts: [Str]) -> Seen<List<Candidate>> {
  everything = candidates_for(desk)
  Seen.of(texts.map(text => first_with(everything, text)))
}

pub fn merge_into_new(desk: TestClient, texts: [Str], home: QuestionText) {
  desk.send(Server.merging.into_new(latest_round(desk).number, ticking(desk, texts), asking(home)))
}

pub fn merge_into(desk: TestClient, texts: [Str], home: Str) {
  seen = looked_at(desk, home)
  desk.send(Server.merging.into_listed(seen.question.round, ticking(desk, texts), Seen.of(seen)))
}

// Returns the merged suggestion that has these words, and its home's id.
pub fn merged_one(desk: TestClient, text: Str) -> (Question, Text) {
  for home_id, under in desk.send(Server.merging.by_home(latest_round(desk).number)) {
    if under.first_where(it => it.wording.text == text) is some(found) { return (found, home_id) }
  }

  panic("{text} isn't merged")
}

pub fn take_out_one(desk: TestClient, text: Str) {
  (question, home_id) = merged_one(desk, text)
  desk.send(Server.merging.take_out(Seen.of(question), home_id))
}

// ## Erasing

pub fn erase_while_merged(desk: TestClient, text: Str) {
  desk.send(Server.review.erase_merged(Seen.of(merged_one(desk, text).0)))
}

// This and the next take a round, since an earlier list can be erased from too.
pub fn erase_from_list(desk: TestClient, round: Int, text: Str) {
  desk.send(Server.review.erase(round, on_ballot(desk, text, round: round).id))
}

pub fn erase_on_page(desk: TestClient, round: Int, text: Str) {
  tab = desk.open_tab("/results/{round}")
  tab.click("Erase {text}")
  tab.click("Yes, erase it")
  tab.close()
}
