// A question runs in the direction of its own first letter, and not in the page's.
import test_tabs { BrowserTab, css }
import server/scenarios { anonymous }
import ./account { signed_in }
import ./ballots
import ./comparing { Bloc, vote }
import ./main { play }
import ./questions { asking }
import ./results { publish_list }
import ./review
import ./rounds { started }
import ./voting { close_voting }

// Each asks whether IVIG is better than CBD.
const arabic = "هل IVIG أفضل من CBD؟"
const hebrew = "האם IVIG עדיף על CBD?"
const english = "Is IVIG better than CBD?"

// The browser works out the direction of a <bdi> from what's in it, and keeps that apart from
// what's around it.
fn directed(tab: BrowserTab, place: Str) -> List<Text> { tab.texts(css("{place} bdi")).sorted() }

test "each question has its own direction on the cards, the ballot, the list, chart and table"
    with scenarios, test_tabs {
  play(() => {
    texts: List<Text> = [english, hebrew, arabic]
    desk = started()
    for text in [english, hebrew, arabic] { desk.send(Server.review.add(1, asking(text))) }
    expect directed(desk.open_tab("/coordinate"), "#accepted") == texts

    vote(desk, [Bloc { group: :patients, picks: texts }, Bloc { group: :caregivers, picks: texts }])
    ballot = signed_in("patients1-0").open_tab("/")
    for place in ["#ballot", "#picked"] { expect directed(ballot, place) == texts }

    close_voting(desk)
    publish_list(desk)
    tab = anonymous().open_tab("/results/1")
    for place in [".top-ten", "#agreed", "tbody"] { expect directed(tab, place) == texts }
    expect tab.texts(css("#agreed .question")) == ["1. {english}", "2. {hebrew}", "3. {arabic}"]
    tab.click("Download as CSV")
    expect tab.downloads()[0].text().lines()[3] == "3,{arabic},Treatment,3,3,,200.0"
  })
}
