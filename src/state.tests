// Opening the rounds and questions that earlier releases saved.
import calls { Seen }
import test_tabs { css, open_tab }
import server/scenarios { checkpoint, kill, start }
import ../share/question { QuestionText }
import ./account { signed_in }
import ./helpers/answering { decline_one, merge_into, merge_into_new, reword_one, take_out_one }
import ./helpers/old_release { play_after_upgrade }
import ./helpers/reading { overview }
import ./helpers/running {
  asking, close_voting, latest_round, open_voting, publish_list, start_next, vote,
}
import ./voting

// The tables that a round needs, as they were before questions could be merged.
type OldStatus = waiting | accepted | declined(Reason)
data OldQuestion { author_id: Text, wording: Wording, status: OldStatus = :waiting }

type BeforeMerging {
  rounds: store.Table<Int, SavedRound> = store.Table(),
  questions: store.Table<(Int, Text), OldQuestion> = store.Table(),
  outcomes: store.Table<Int, SavedOutcome> = store.Table(),
}

BeforeMerging is store.Tables

BeforeMerging is saved_state.Stored {
  fn rules(_before: BeforeMerging, _after: BeforeMerging, edit _tx: saved_state.Tx) {}
}

fn save_suggestions(edit db: BeforeMerging, edit tx: saved_state.Tx) {
  db.rounds.insert(1, SavedRound { details: Details { title: "Priorities" } })
  statuses: [OldStatus] = [:waiting, :accepted, :waiting, :accepted, :declined(:answered)]
  for i, status in statuses {
    wording = asking("Q{i + 1}")
    db.questions.insert((1, tx.new_id()), OldQuestion { author_id: "ann", wording, status })
  }
}

test "questions can be merged in a round that began before there was merging" with scenarios {
  play_after_upgrade(save_suggestions, () => {
    desk = signed_in("admin")
    expect overview(desk) == "Q2 Q4 | Q1 Q3"
    merge_into_new(desk, ["Q1", "Q4"], "F")
    kill()
    start([])
    expect overview(desk) == "F(Q1 Q4) Q2 | Q3"
    take_out_one(desk, "Q1")
    expect overview(desk) == "Q2 F(Q4) | Q1 Q3"
  })
}

// ## Words that an earlier release took to be different

type Progress = collecting | voting | published

// Saves a round with these on its ballot. If it's published, the first came first.
fn save_round(
  edit db: BeforeMerging,
  edit tx: saved_state.Tx,
  progress: Progress,
  texts: [QuestionText],
) {
  round = db.rounds.size() + 1
  stage: Stage = match progress {
    :collecting => :collecting
    :voting => :voting(tx.now + 24h)
    :published => :published(tx.now)
  }

  db.rounds.insert(round, SavedRound { details: Details { title: "Priorities" }, stage })
  var listed = List<Question>()
  for text in texts {
    (id, wording) = (tx.new_id(), asking(text))
    db.questions.insert((round, id), OldQuestion { author_id: "", wording, status: :accepted })
    listed.push(Question { id, round, wording })
  }

  if stage is not :published(_) { return }
  ballots = List.filled(3, Ballot { group: :patients, picks: Set.of([copy listed[0].id]) })
  db.outcomes.insert(round, SavedOutcome { outcome: counting.count(listed, ballots) })
}

fn play_with_a_pair(progress: Progress, scene: fn()) {
  texts: List<QuestionText> = ["Is 5 mg enough?", "Q3", "Is 5mg enough?"]
  play_after_upgrade<BeforeMerging>(
    (db, tx) => save_round(edit db, edit tx, progress, texts),
    scene,
  )
}

type Remedy = merge | reword | decline

test "a ballot that has or inherits the same words twice can't open until one is dealt with"
    with scenarios, test_tabs {
  (progress, remedy) = (each(Progress.collecting, :published), each(Remedy.all))
  play_with_a_pair(progress, () => {
    desk = signed_in("admin")
    if progress is :published { start_next(desk, []) }
    expect overview(desk) == "Is 5 mg enough? Q3 Is 5mg enough? | "
    (tab, since) = (desk.open_tab("/coordinate"), checkpoint())
    tab.type("Last day to vote", "2027-03-14")
    tab.click("Open voting")
    tab.click("Yes, open voting")
    expect tab.screen().contains("“Is 5 mg enough?” and “Is 5mg enough?” have the same words")
    expect not tab.is_visible("Voting is open")
    expect not since.log_lines().any(line => line.contains("mg enough"))

    match remedy {
      :merge => merge_into(desk, ["Is 5mg enough?"], "Is 5 mg enough?")
      :decline => decline_one(desk, "Is 5 mg enough?", :duplicate)
      :reword => reword_one(desk, "Is 5mg enough?", asking("Is 6mg enough?"))
    }

    open_voting(desk)
  })
}

test "a ballot whose vote has opened keeps the same words twice" with scenarios, test_tabs {
  progress = each(Progress.voting, :published)
  play_with_a_pair(progress, () => {
    if progress is :voting {
      desk = signed_in("admin")
      vote(desk, :patients, ["Is 5mg enough?"])
      desk.send(Server.voting.move_deadline(Seen.of(latest_round(desk)), Clock.now() + 1h))
      close_voting(desk)
      publish_list(desk)
    }

    expect open_tab("/results/1").texts(css(".top-ten .question"))
      == ["Is 5 mg enough?", "Q3", "Is 5mg enough?"]
  })
}

fn save_two_lists(edit db: BeforeMerging, edit tx: saved_state.Tx) {
  save_round(edit db, edit tx, :published, ["What causes “brain fog”?", "Q2"])
  save_round(edit db, edit tx, :published, ["What causes ‘brain fog’?", "Q2"])
}

test "two lists that an earlier release published are compared by today's test of the same words"
    with scenarios, test_tabs {
  play_after_upgrade(save_two_lists, () => {
    tab = open_tab("/results/2")
    expect tab.texts(css(".last-time")) == ["Same place", "Same place"]
    expect not tab.is_visible("No longer in the ten")
  })
}
