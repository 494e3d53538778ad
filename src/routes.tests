import calls { Edit, Seen }
import server/scenarios { TestClient, checkpoint }
import ../share/group { Group }
import ../share/question { QuestionText }
import ./account { joined }
import ./ballots
import ./helpers/answering { decline_as_it_is, erase_while_merged, merge_into, suggested }
import ./helpers/running { asking, close_voting, on_ballot, open_voting, voter, with_questions }
import ./main { play }
import ./people { invited }
import ./questions
import ./review

// Returns the words that the server logs during `steps`, apart from the numbers of the requests.
fn logged_by(steps: fn()) -> Text {
  since = checkpoint()
  steps()
  var kept = List<Text>()
  for line in since.log_lines() {
    for word in line.words() {
      if word.to_float() is none or not word.has('.') { kept.push(word) }
    }
  }

  kept.join(" ")
}

fn prepare(member: TestClient, group: Group, text: QuestionText) {
  member.send(Server.ballots.choose_group(1, group))
  first = suggested(member, "Why?")
  _ = member.send(Server.questions.reword(1, first.id, Edit.of(first.wording, asking(text))))
  reworded = copy member.send(Server.questions.mine(1))[0].question
  member.send(Server.questions.withdraw(Seen.of(reworded)))
}

test "the log is the same, whichever group a member chooses and whatever they suggest"
    with scenarios {
  play(() => {
    (_, ann) = (with_questions(2), joined("ann"))
    as_patient = logged_by(() => prepare(ann, :patients, "Does rest help?"))
    expect as_patient.contains("questions/withdraw")
    expect logged_by(() => prepare(ann, :clinicians, "Is it inherited?")) == as_patient
  })
}

test "the log is the same, whichever question a member ticks or unticks" with scenarios {
  (text, is_picked) = (each("Q1", "Q2"), each(true, false))
  play(() => {
    open_voting(with_questions(2))
    ann = voter("ann", :patients, [])
    (first, other) = (on_ballot(ann, "Q1").id, on_ballot(ann, text).id)
    for_first = logged_by(() => ann.send(Server.ballots.set_pick(first, 1, true)))
    expect for_first.contains("ballots/set_pick")
    expect logged_by(() => ann.send(Server.ballots.set_pick(other, 1, is_picked))) == for_first
  })
}

test "the log says what a coordinator removed, so that it can be redone after a restore"
    with scenarios {
  play(() => {
    (admin, (ann, ann_id)) = (with_questions(2), invited("ann"))
    question = suggested(ann, "Why does Tom fall?")
    declining = logged_by(() => decline_as_it_is(admin, question, :personal))
    expect declining.contains(question.id) and not declining.contains("Tom")
    expect logged_by(() => admin.send(Server.people.set_disabled(ann_id, true))).contains(ann_id)

    merged = suggested(joined("cy"), "Why does Eve fall?")
    merging = logged_by(() => merge_into(admin, [merged.wording.text], "Q1"))
    erasing = logged_by(() => erase_while_merged(admin, merged.wording.text))
    expect erasing.contains(merged.id) and not "{merging} {erasing}".contains("Eve")

    open_voting(admin)
    _ = voter("bo", :patients, ["Q1"])
    close_voting(admin)
    listed = on_ballot(admin, "Q2").id
    expect logged_by(() => admin.send(Server.review.erase(1, listed))).contains(listed)
  })
}
