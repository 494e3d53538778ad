import test_tabs { BrowserTab, css, open_tab }
import server/scenarios { TestClient, anonymous, kill, start }
import ../share/group { Headcount }
import ../share/question { Question, QuestionText, Wording }
import ../share/round { Details }
import ./account { signed_in }
import ./helpers/answering { decline_one, erase_from_list, merge_into, reword_one }
import ./helpers/reading { download, removed }
import ./helpers/running {
  asking, cancel_round, cast, close_voting, latest_round, named, on_ballot, open_voting,
  publish_list, publish_vote, start_next, three_pick, Votes, with_questions,
}
import ./main { play }
import ./results
import ./review

const first_votes = Votes {
  patients: three_pick(["Q1", "Q2", "Q3"]),
  caregivers: three_pick(["Q1"]),
}

const second_votes = Votes {
  patients: three_pick(["Q2", "Q3", "Q12"]),
  caregivers: three_pick(["Q3", "Q13"]),
}

// Publishes round 1, with Q1 to Q10 at places 1 to 10 and Q11 and Q12 after them, and returns its
// coordinator.
fn first_list() -> TestClient {
  desk = with_questions(12)
  publish_vote(desk, first_votes)
  desk
}

// Publishes rounds 1 and 2. The second ten are Q3, Q2, Q12, Q13, Q1, and Q4 to Q8.
fn second_list() -> TestClient {
  desk = first_list()
  start_next(desk, ["Q13"])
  publish_vote(desk, second_votes)
  desk
}

fn comparison_of(round: Int) -> Comparison? {
  anonymous().send(Server.results.report(round)).comparison
}

test "a report says how each question did last time, and which have left the ten" with scenarios {
  play(() => {
    desk = second_list()
    comparison = comparison_of(2) else panic("round 1 is published")
    expect comparison.earlier.number == 1 and comparison.last_time.size == 13
    cases: List<(Str, LastTime)> = [
      ("Q3", :had(:ranked(3))), ("Q9", :had(:ranked(9))), ("Q12", :had(:missed)), ("Q13", :new),
    ]
    for (text, expected) in cases {
      expect comparison.last_time.get(on_ballot(desk, text, round: 2).id) == expected
    }

    expect comparison.dropped.map(it => Text(it.question.wording.text)) == named([9, 10])
    expect comparison_of(1) is none
  })
}

test "a canceled round is passed over, even if it was counted" with scenarios {
  (was_counted, follows_a_list) = (each(false, true), each(false, true))
  play(() => {
    desk = with_questions(2)
    votes = Votes { patients: [["Q2"]] }
    if follows_a_list {
      publish_vote(desk, votes)
      start_next(desk, [])
    }

    desk.send(Server.review.add(latest_round(desk).number, asking("Q3")))
    open_voting(desk)
    cast(desk, votes)
    if was_counted { close_voting(desk) }
    cancel_round(desk)
    start_next(desk, [])
    publish_vote(desk, votes)
    if follows_a_list {
      expect comparison_of(3)?.earlier.number == 1
      expect comparison_of(3)?.last_time.get(on_ballot(desk, "Q3", round: 3).id) == LastTime.new
    } else {
      expect comparison_of(2) is none
    }
  })
}

fn visit(round: Int) -> BrowserTab { open_tab("/results/{round}", browser: "library") }

// Reads each of the ten with its mark, as in "Q3 (Up from 3)".
fn marked(tab: BrowserTab) -> List<Text> {
  (texts, marks) = (tab.texts(css(".top-ten .question")), tab.texts(css(".top-ten .last-time")))
  expect marks.size == texts.size
  List.filled_by(texts.size, i => Text("{texts[i]} ({marks[i]})"))
}

// Reads the entries under "No longer in the ten".
fn dropped(tab: BrowserTab) -> List<Text> { tab.texts(css("#dropped li > *")) }

// What that has for Q1, Q2 or the like, whose places in round 1 were their own numbers.
fn from_places(numbers: [Int]) -> List<Text> {
  numbers.flat_map(number => [Text("Q{number}"), Text("Was at place {number}")])
}

// Reads the table's "Last time" column, as in "Q3: 3", and checks that the spreadsheet's agrees.
fn last_times(tab: BrowserTab) -> List<Text> {
  (texts, cells) =
    (tab.texts(css("tbody td:nth-child(1)")), tab.texts(css("tbody td:nth-child(4)")))
  lines = download(tab)
  expect tab.texts(css("thead th"))[3] == "Last time" and lines[0].ends_with(",Last time")
  expect lines[1..].map(line => Text(line.cut_last(',').1 else "")) == cells
  List.filled_by(texts.size, i => Text("{texts[i]}: {cells[i]}"))
}

const second_ten: List<Text> = [
  "Q3 (Up from 3)", "Q2 (Same place)", "Q12 (Missed the ten last time)", "Q13 (New)",
  "Q1 (Down from 1)", "Q4 (Down from 4)", "Q5 (Down from 5)", "Q6 (Down from 6)",
  "Q7 (Down from 7)", "Q8 (Down from 8)",
]

pub fn expect_second_page(tab: BrowserTab) {
  expect tab.attribute(css(".compared-with a", text: "Priorities"), "href") == "/results/1"
  expect marked(tab) == second_ten and tab.count(css("#untraced")) == 0
  expect tab.is_visible("No longer in the ten") and dropped(tab) == from_places([9, 10])
  expect last_times(tab).join(", ")
    == "Q3: 3, Q2: 2, Q12: Missed, Q13: New, Q1: 1, Q4: 4, Q5: 5, Q6: 6, Q7: 7, Q8: 8, Q9: 9, Q10: 10, Q11: Missed"
}

fn expect_no_comparison(tab: BrowserTab) {
  expect tab.count(css(".last-time")) == 0 and tab.count(css(".compared-with")) == 0
  expect not tab.is_visible("No longer in the ten") and not tab.is_visible("Last time")
}

test "the first list has no comparison, even after later ones are published"
    with scenarios, test_tabs {
  play(() => {
    desk = first_list()
    expect_no_comparison(visit(1))
    sheet = download(visit(1))
    expect sheet[0].ends_with(",Score") and sheet[1] == "1,Q1,Treatment,3,3,,200.0"
    start_next(desk, ["Q13"])
    publish_vote(desk, second_votes)
    expect_no_comparison(visit(1))
    expect download(visit(1)) == sheet
  })
}

test "a visitor sees how each question has moved, after a restart too" with scenarios, test_tabs {
  play(() => {
    _ = second_list()
    expect_second_page(visit(2))
    kill()
    start([])
    tab = visit(2)
    expect_second_page(tab)
    expect tab.has_text(css(".compared-with"), "one that was given other words is new")
    tab.click("Priorities")
    expect tab.texts(css("h1")) == ["Priorities"]
    expect_no_comparison(tab)
  })
}

test "the comparison is in the part of the list's page that's printed, and isn't under Take part"
    with scenarios, test_tabs {
  play(() => {
    desk = second_list()
    tab = visit(2)
    expect tab.count(css(".compared-with, .last-time, #dropped")) == 12
    expect tab.count(css(".screen-only :is(.compared-with, .last-time, #dropped)")) == 0
    home = desk.open_tab("/")
    expect home.count(css(".top-ten .question")) == 10
    expect_no_comparison(home)
  })
}

test "a question with other words is new, and one with another topic isn't"
    with scenarios, test_tabs {
  play(() => {
    desk = first_list()
    start_next(desk, ["Q13"])
    decline_one(desk, "Q1", :answered)
    reword_one(desk, "Q4", asking("Q4, put better"))
    reword_one(desk, "Q5", Wording { text: "Q5", topic: :care })
    publish_vote(desk, second_votes)
    tab = visit(2)
    expect marked(tab)[4..6] == ["Q4, put better (New)", "Q5 (Down from 5)"]
    expect dropped(tab) == from_places([1, 4, 10])
  })
}

test "a question is known by its words, however they're typed, in a round that began empty"
    with scenarios, test_tabs {
  play(() => {
    desk = with_questions(12)
    reword_one(desk, "Q2", asking("Q2?"))
    publish_vote(desk, Votes { ..first_votes, patients: three_pick(["Q1", "Q2?", "Q3"]) })
    start_next(desk, ["Q12", "q2"], keeps_questions: false)
    publish_vote(desk, Votes { patients: three_pick(["Q12", "q2"]) })
    tab = visit(2)
    expect marked(tab) == ["Q12 (Missed the ten last time)", "q2 (Same place)"]
    expect dropped(tab) == from_places([1, 3, 4, 5, 6, 7, 8, 9, 10])
  })
}

test "a question with another style of quotes has the same place" with scenarios, test_tabs {
  play(() => {
    desk = with_questions(1)
    desk.send(Server.review.add(1, asking("What causes “brain fog”?")))
    publish_vote(desk, Votes { patients: three_pick(["What causes “brain fog”?"]) })
    start_next(desk, ["Q1", "What causes ‘brain fog’?"], keeps_questions: false)
    publish_vote(desk, Votes { patients: three_pick(["What causes ‘brain fog’?"]) })
    tab = visit(2)
    expect marked(tab) == ["What causes ‘brain fog’? (Same place)", "Q1 (Same place)"]
    expect dropped(tab).is_empty()
  })
}

test "a third list is compared with the second, whose page stays as it was"
    with scenarios, test_tabs {
  play(() => {
    desk = second_list()
    start_next(desk, [])
    publish_vote(desk, second_votes)
    tab = visit(3)
    expect tab.attribute(css(".compared-with a", text: "Round 2"), "href") == "/results/2"
    expect tab.texts(css(".last-time")) == List.filled(10, Text("Same place"))
    expect not tab.is_visible("No longer in the ten")
    expect_second_page(visit(2))
  })
}

test "the ballot has no marks, and only a coordinator sees them before the list is published"
    with scenarios, test_tabs {
  play(() => {
    desk = first_list()
    start_next(desk, ["Q13"])
    open_voting(desk)
    cast(desk, second_votes)
    member = signed_in("patients2-0")
    ballot = member.open_tab("/")
    expect ballot.is_visible("3 of 5 picked")
    expect_no_comparison(ballot)
    expect desk.send(Server.results.report(2)) fails e and e.kind is :not_found

    close_voting(desk)
    expect_second_page(desk.open_tab("/results/2"))
    for outsider in [member, anonymous()] {
      expect outsider.send(Server.results.report(2)) fails e and e.kind is :not_found
    }
  })
}

// The same ten are listed with her vote as without it, but they have no numbers.
fn with_lone_clinician(votes: Votes) -> Votes { Votes { ..votes, clinicians: [["Q3"]] } }

test "nothing is said to have moved from a list that had no numbers" with scenarios, test_tabs {
  is_numbered_now = each(true, false)
  play(() => {
    desk = with_questions(12)
    publish_vote(desk, with_lone_clinician(first_votes))
    start_next(desk, ["Q13"])
    publish_vote(
      desk,
      if is_numbered_now { second_votes } else { with_lone_clinician(second_votes) },
    )
    tab = visit(2)
    stayed = List.filled_by(8, i => Text("Q{i + 1} (In the ten last time)"))
    came: List<Text> = ["Q12 (Missed the ten last time)", "Q13 (New)"]
    expect marked(tab).sorted() == (stayed + came).sorted()
    expect last_times(tab)[10..] == ["Q9: In the ten", "Q10: In the ten", "Q11: Missed"]
    expect dropped(tab) == named([9, 10])
    why = "in no order of priority, since fewer than 3 clinicians voted in that round."
    expect tab.has_text(css("#dropped"), why) and tab.has_text(css(".compared-with"), why)
  })
}

test "nothing is said to have moved on a list that has no numbers" with scenarios, test_tabs {
  play(() => {
    desk = first_list()
    start_next(desk, ["Q13"])
    publish_vote(desk, with_lone_clinician(second_votes))
    tab = visit(2)
    stayed = List.filled_by(8, i => Text("Q{i + 1} (In the ten last time, at place {i + 1})"))
    expect marked(tab) == stayed + ["Q12 (Missed the ten last time)", "Q13 (New)"]
    expect tab.count(css(".rank")) == 0
    expect last_times(tab)[7..11] == ["Q8: 8", "Q12: Missed", "Q13: New", "Q9: 9"]
    expect dropped(tab) == from_places([9, 10])
    expect not tab.has_text(css("#dropped"), "in no order of priority")
    expect not tab.has_text(css(".compared-with"), "in no order of priority")
  })
}

test "the table sorts by last time's places as numbers, and then by its words"
    with scenarios, test_tabs {
  play(() => {
    _ = second_list()
    tab = visit(2)
    tab.click(css("th button", text: "Last time"))
    expect tab.texts(css("tbody td:nth-child(4)")).join(" ")
      == "1 2 3 4 5 6 7 8 9 10 Missed Missed New"
  })
}

// ## Beside the numbers of merged suggestions

const formula = `=1+1, or "two"?`

// Publishes round 1 as Q2, Q1 and Q3. In round 2, S is merged into Q3, which three patients pick.
// Returns a member's tab on the second list.
fn second_list_with_a_merge(clinicians: List<List<Text>>) -> BrowserTab {
  desk = with_questions(3)
  publish_vote(desk, Votes { patients: three_pick(["Q2"]) })
  start_next(desk, [formula, "S"])
  merge_into(desk, ["S"], "Q3")
  publish_vote(desk, Votes { patients: three_pick(["Q3"]), clinicians })
  signed_in("patients2-0").open_tab("/results/2")
}

test "a numbered list has both extra columns, and its spreadsheet has no formula"
    with scenarios, test_tabs {
  play(() => {
    tab = second_list_with_a_merge([])
    expect tab.texts(css("thead th"))
      == ["Question", "Topic", "Place", "Last time", "Patients", "Score", "Merged"]
    expect marked(tab)
      == ["Q3 (Up from 3)", "Q1 (Same place)", "Q2 (Down from 1)", "{formula} (New)"]
    lines = download(tab)
    expect lines[0].ends_with(",Score,Suggestions merged into it,Last time")
    expect lines[1..] == [
      "1,Q3,Treatment,3,,,100.0,1,3",
      "2,Q1,Treatment,0,,,0.0,0,2",
      "3,Q2,Treatment,0,,,0.0,0,1",
      `4,"'=1+1, or ""two""?","Treatment","0","","","0.0","0","New"`,
    ]
  })
}

test "an unnumbered list has both extra columns too" with scenarios, test_tabs {
  play(() => {
    tab = second_list_with_a_merge([["Q1"]])
    expect tab.texts(css("thead th"))
      == ["Question", "Topic", "In the ten", "Last time", "Patients", "Merged"]
    expect marked(tab)[..3] == [
      "Q1 (In the ten last time, at place 2)",
      "Q2 (In the ten last time, at place 1)",
      "Q3 (In the ten last time, at place 3)",
    ]
    expect download(tab)[1..4]
      == ["Yes,Q1,Treatment,0,,,,0,2", "Yes,Q2,Treatment,0,,,,0,1", "Yes,Q3,Treatment,3,,,,1,3"]
  })
}

// ## Erased questions

test "a question that's erased from the ten isn't called new, or named as having left it"
    with scenarios, test_tabs {
  play(() => {
    erase_from_list(second_list(), 2, "Q3")
    tab = visit(2)
    var expected = copy second_ten
    expected[0] = "{removed} (Can't be compared)"
    expected[3] = "Q13 (New, or erased last time)"
    expect marked(tab) == expected
    expect last_times(tab)[0] == "{removed}: Unknown"
    expect dropped(tab) == from_places([9, 10])
    expect tab.has_text(css("#untraced"), "We can't tell whether 1 of the earlier ten is still in")
    expect not tab.received_text().contains("\"Q3\"")
  })
}

test "a question whose earlier copy is erased isn't called just new, or given that copy's place"
    with scenarios, test_tabs {
  play(() => {
    desk = first_list()
    start_next(desk, ["Q13"])
    open_voting(desk)
    cast(desk, second_votes)
    for text in ["Q3", "Q9"] { erase_from_list(desk, 1, text) }  // An open ballot keeps its copies.
    close_voting(desk)
    publish_list(desk)
    tab = visit(2)
    expect marked(tab)[..4] == [
      "Q3 (New, or erased last time)",
      "Q2 (Same place)",
      "Q12 (Missed the ten last time)",
      "Q13 (New, or erased last time)",
    ]
    expect last_times(tab)[10] == "Q9: New or erased"
    expect dropped(tab) == from_places([10])
    expect tab.has_text(css("#untraced"), "whether 2 of the earlier ten are still in")
  })
}

test "two erased questions aren't taken to be the same one" with scenarios, test_tabs {
  play(() => {
    desk = second_list()
    erase_from_list(desk, 1, "Q10")
    erase_from_list(desk, 2, "Q13")
    tab = visit(2)
    expect marked(tab)[3] == "{removed} (Can't be compared)"
    expect dropped(tab) == from_places([9])
    expect tab.has_text(css("#untraced"), "whether 1 of the earlier ten")
  })
}

test "an erased question is no longer in the ten if all of the ten are known to be others"
    with scenarios, test_tabs {
  play(() => {
    desk = first_list()
    erase_from_list(desk, 1, "Q4")
    start_next(desk, [])
    publish_vote(desk, first_votes)
    tab = visit(2)
    expect marked(tab)[3] == "Q5 (Up from 5)"
    expect dropped(tab) == [removed, "Was at place 4"] and tab.count(css("#untraced")) == 0
  })
}

test "a question that has left the ten loses its words there, whichever list it's erased from"
    with scenarios, test_tabs {
  play(() => {
    erase_from_list(second_list(), each(1, 2), "Q9")
    tab = visit(2)
    expect dropped(tab) == from_places([10])
    expect tab.has_text(css("#untraced"), "whether 1 of the earlier ten")
    expect not anonymous().post_call(Server.results.report(2)).contains("Q9")
  })
}

// ## Any two rounds

type Subject = Int where 0 <= it <= 5
data Drawn { subject: Subject, is_retyped: Bool, is_erased: Bool }

// A round's questions in the result's order, with what each really asked. `listed` of them made
// the list, which is short here so that some miss it.
data DrawnRound { rows: List<Drawn>, listed: Subject, is_ranked: Bool }

fn without_repeats(round: DrawnRound, may_erase: Bool) -> DrawnRound {
  var rows = List<Drawn>()
  for row in round.rows {
    if rows.any(it => it.subject == row.subject) { continue }
    rows.push(Drawn { ..row, is_erased: row.is_erased and may_erase })
  }

  DrawnRound { ..round, rows }
}

fn DrawnRound.place_of(self, subject: Subject) -> Place? {
  position = try @rows.find_where(it => it.subject == subject)
  if position >= @listed { return Place.missed }
  if @is_ranked { Place.ranked(position + 1) } else { Place.listed }
}

fn DrawnRound.lists(self, subject: Subject) -> Bool {
  @place_of(subject) is some(:ranked(_) | :listed)
}

fn DrawnRound.outcome(self) -> Outcome {
  standings = @rows.map(row => {
    typed: QuestionText = if row.is_retyped { "why  {row.subject}." } else { "Why {row.subject}?" }
    wording = asking(if row.is_erased { removed } else { typed })
    Standing {
      question: Question { id: "{row.subject}", round: 1, wording },
      place: @place_of(row.subject) else panic("it's one of the rows"),
      support: Headcount {},
      first_choice_of: [],
      score: none,
    }
  })

  Outcome { voters: Headcount {}, standings }
}

const a_round = Round { number: 1, details: Details { title: "Priorities" }, stage: :closed }

test "all that's said is true of what was really asked, and only an erasure leaves anything unsaid" (
  first: DrawnRound,
  second: DrawnRound,
  may_erase: Bool,
) {
  (before, now) = (without_repeats(first, may_erase), without_repeats(second, may_erase))
  comparison = compare(now.outcome(), a_round, before.outcome())
  for row in now.rows {
    was = before.place_of(row.subject)
    was_erased = before.rows.any(it => it.subject == row.subject and it.is_erased)
    expect match comparison.last_time.get("{row.subject}") else panic("each has one") {
      :had(place) => was == place and not row.is_erased and not was_erased
      :new => was is none
      :new_or_erased => (was is none or was_erased) and before.rows.any(it => it.is_erased)
      :unknown => row.is_erased
    }
  }

  left = before.rows.filter(it => before.lists(it.subject) and not now.lists(it.subject))
  (left_ids, named_ids) =
    (left.map(it => Text("{it.subject}")), comparison.dropped.map(it => copy it.question.id))
  expect named_ids == left_ids.filter(id => named_ids.has(id))
  expect left.size <= named_ids.size + comparison.untraced
  if not may_erase { expect named_ids == left_ids and comparison.untraced == 0 }
}

test "words that an old ballot has twice are compared by their better place" {
  rows = [false, true].map(is_retyped => Drawn { subject: 1, is_retyped, is_erased: false })
  var twice = DrawnRound { rows, listed: 1, is_ranked: true }.outcome()
  twice.standings[1].place = :missed
  comparison = compare(twice, a_round, twice)
  expect comparison.last_time.values() == [LastTime.had(:ranked(1))]
  expect comparison.dropped.is_empty()
}
