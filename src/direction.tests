// A question runs in the direction of its own first letter, and not in the page's.
import calls { Edit }
import test_tabs { BrowserTab, css }
import server/scenarios { anonymous, becomes_true }
import ../share/question { Question, QuestionText }
import ./account { joined, signed_in }
import ./helpers/answering { decline_one, merge_into_new, reword_one, suggested }
import ./helpers/reading { download }
import ./helpers/running {
  asking, cast, close_voting, open_voting, publish_list, publish_vote, start_next, started,
  three_pick, Votes, with_questions,
}
import ./main { play }
import ./repeats
import ./review

// Each asks whether IVIG is better than CBD.
const arabic = "هل IVIG أفضل من CBD؟"
const hebrew = "האם IVIG עדיף על CBD?"
const english = "Is IVIG better than CBD?"

// The browser works out the direction of a <bdi> from what's in it, and keeps that apart from
// what's around it.
fn directed(tab: BrowserTab, place: Str) -> List<Text> { tab.texts(css("{place} bdi")).sorted() }

test "each question has its own direction on the cards, the ballot, the list, chart and table"
    with scenarios, test_tabs {
  play(() => {
    texts: List<Text> = [english, hebrew, arabic]
    desk = started()
    for text in [english, hebrew, arabic] { desk.send(Server.review.add(1, asking(text))) }
    expect directed(desk.open_tab("/coordinate"), "#accepted") == texts

    open_voting(desk)
    cast(desk, Votes { patients: three_pick(texts), caregivers: three_pick(texts) })
    ballot = signed_in("patients1-0").open_tab("/")
    for place in ["#ballot", "#picked"] { expect directed(ballot, place) == texts }

    close_voting(desk)
    publish_list(desk)
    tab = anonymous().open_tab("/results/1")
    for place in [".top-ten", "#agreed", "tbody"] { expect directed(tab, place) == texts }
    expect tab.texts(css("#agreed .question")) == ["1. {english}", "2. {hebrew}", "3. {arabic}"]
    expect download(tab)[3] == "3,{arabic},Treatment,3,3,,200.0"
  })
}

// ## Every screen

// Every question below has "IVIG" in it once, so this finds one wherever it's drawn. It has to be
// alone in a <bdi>, or in plain text between the characters that do the same.
fn expect_all_directed(tab: BrowserTab) {
  shown = tab.texts(css("body"))[0]
  in_markup = tab.texts(css("bdi")).count(text => is_a_question(text))
  in_text =
    shown.split_text("\u{2068}").list()[1..].count(it => is_a_question(it.cut_text("\u{2069}").0))
  expect in_markup + in_text > 0 and in_markup + in_text == shown.split_text("IVIG").list().size - 1
  expect tab.count(css("textarea:not([dir=auto])")) == tab.count(css("#round-details textarea"))
  expect tab.count(css("input:is([type=search], [role=combobox]):not([dir=auto])")) == 0
}

fn numbered(number: Int) -> QuestionText { "{number} {arabic}" }
fn is_a_question(text: Str) -> Bool { text.size == numbered(1).size and text.ends_with(arabic) }

fn open_and_check(tab: BrowserTab, button: Str, back: Str) {
  tab.click(button)
  expect_all_directed(tab)
  tab.click(back)
}

test "no screen or dialog shows a question without its own direction" with scenarios, test_tabs {
  play(() => {
    (desk, ann) = (started(), joined("ann"))
    for number in 1..=3 { _ = suggested(ann, numbered(number)) }
    merge_into_new(desk, [numbered(1)], numbered(4))
    desk.send(Server.review.add(1, asking(numbered(5))))
    (home, tab) = (ann.open_tab("/"), desk.open_tab("/coordinate"))
    open_and_check(home, "Withdraw {numbered(2)}", "Cancel")
    open_and_check(home, "Edit {numbered(2)}", "Cancel")

    tab.click("1 merged suggestion")
    open_and_check(tab, "Erase {numbered(1)}", "Keep it")
    for verb in ["Reword", "Decline"] { open_and_check(tab, "{verb} {numbered(2)}", "Cancel") }
    tab.click("Tick {numbered(2)}")
    tab.click("Merge 1 ticked")
    expect_all_directed(tab)
    tab.click("A question on the ballot")
    tab.press_in("Find it on the ballot", "down")
    expect_all_directed(tab)
    tab.click(css("[role=option]", text: numbered(4)))
    expect_all_directed(tab)
    tab.click("Merge 1 question")
    decline_one(desk, numbered(3), :answered)

    votes = Votes { patients: three_pick([numbered(5)]), caregivers: three_pick([numbered(5)]) }
    open_voting(desk)
    cast(desk, votes)
    for member in [copy ann, signed_in("patients1-0")] { expect_all_directed(member.open_tab("/")) }
    close_voting(desk)
    publish_list(desk)
    for path in ["/", "/results/1"] { expect_all_directed(ann.open_tab(path)) }

    start_next(desk, [numbered(5), numbered(6)], keeps_questions: false)
    publish_vote(desk, votes)
    tab.visit("/results/2")
    expect tab.is_visible("No longer in the ten")
    open_and_check(tab, "Erase {numbered(6)}", "Keep it")
  })
}

test "a notice that quotes another's rewording, or typing that was lost, gives it its direction"
    with scenarios, test_tabs {
  play(() => {
    desk = with_questions(2)
    tab = desk.open_tab("/coordinate")
    tab.click("Reword Q1")
    tab.type("New wording", numbered(1))
    reword_one(desk, "Q1", asking(numbered(2)))
    tab.click("Save")
    expect tab.has_text(css(".field-error"), "This changed to “{numbered(2)}” while")
    expect_all_directed(tab)
    tab.click("Keep mine")
    expect tab.value("New wording") == numbered(1) and tab.count(css(".field-error")) == 0

    open_voting(desk)
    expect becomes_true(5s, () => tab.screen().contains("You had typed"))
    expect_all_directed(tab)
    tab.click("Dismiss")
    expect not tab.screen().contains("IVIG")
  })
}

test "a refusal that quotes questions gives each its own direction" {
  listed = [hebrew, "{hebrew}?"].map(text => Question { id: "", round: 1, wording: asking(text) })
  expect repeats.check_no_repeats(listed) fails e
    and e.message.starts_with("“\u{2068}{hebrew}\u{2069}” and “\u{2068}{hebrew}?\u{2069}” have")
}
