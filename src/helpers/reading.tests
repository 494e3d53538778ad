// What the tests read back, from the server's replies, the page's spreadsheet and the saved rows.
import test_tabs { BrowserTab }
import server/scenarios { TestClient, stored_rows }
import ../../share/question { Question }
import ../merging
import ../review
import ./running { ballot_of, latest_round }

// What an erased question reads. It's spelled out, so that a change to the server's words shows.
pub const removed = "Removed because it had personal details."

pub fn texts_of(listed: [Question]) -> List<Text> { listed.map(it => Text(it.wording.text)) }

// The latest round's ballot, with what's merged into each question, and then its waiting list.
pub fn overview(desk: TestClient) -> Text {
  round = latest_round(desk).number
  merged = desk.send(Server.merging.by_home(round))
  listed = ballot_of(desk, round: round).map(it => match merged.get(it.id) {
    some(under) => Text("{it.wording.text}({texts_of(under).join(" ")})")
    none => Text(it.wording.text)
  })

  "{listed.join(" ")} | {texts_of(desk.send(Server.review.waiting(round))).join(" ")}"
}

// Downloads the spreadsheet from a list's page, and returns its lines.
pub fn download(tab: BrowserTab) -> List<Text> {
  tab.click("Download as CSV")
  tab.downloads().reversed()[0].text().lines().map(line => Text(line))
}

// No call can send what no row has, so this also covers one that's added later. The tables whose
// names begin with kit_ are Stet's, and keep replies for a day in case a save is repeated.
pub fn is_in_a_row(words: Str) -> Bool {
  stored_rows().any(row => not row.table.starts_with("kit_") and row.value.contains(words))
}
