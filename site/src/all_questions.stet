// Every question's figures, as a table and as a spreadsheet. A coordinator erases a question here.
import browser
import csv
import fields
import icons { Icon }
import extra/data_table
import ../../share/group { Group }
import ../../share/outcome { is_ranked, is_shown, Score, shown_groups }
import ../../share/question { erased_in_place_text }
import ../../share/report { Report }
import ../../src/review
import ./confirm_erasure { confirm_erasure }
import ./small_groups { unranked_notice }

pub data Row {
  id: Text,
  round: Int,
  rank: Int?,
  is_listed: Bool,
  last_time: Text?,
  question: Text,
  topic: Text,
  patients: Int?,
  caregivers: Int?,
  clinicians: Int?,
  score: Score?,
  merged: Int,
}

pub Row is fields.Fields

fn rows_of(report: Report) -> List<Row> {
  outcome = report.outcome
  outcome.standings.map(standing => Row {
    id: standing.question.id,
    round: standing.question.round,
    rank: standing.place.rank(),
    is_listed: standing.place is not :missed,
    last_time: report.last_time(standing)?.cell(),
    question: standing.question.wording.text,
    topic: standing.question.wording.topic.title,
    patients: standing.percent(:patients, outcome.voters),
    caregivers: standing.percent(:caregivers, outcome.voters),
    clinicians: standing.percent(:clinicians, outcome.voters),
    score: standing.score,
    merged: report.merged_into(standing),
  })
}

fn columns_for(report: Report, may_erase: Bool) -> List<data_table.Column> {
  outcome = report.outcome
  var columns: List<data_table.Column> = [
    data_table.column("question", "Question", cell_class: "wrap"),
    data_table.column("topic", "Topic"),
    if is_ranked(outcome.voters) {
      data_table.column("rank", "Place")
    } else {
      data_table.column("is_listed", "In the ten")
    },
  ]
  if report.comparison is not none { columns.push(data_table.column("last_time", "Last time")) }
  for group in shown_groups(outcome.voters) {
    columns.push(data_table.column(group.name, group.title))
  }

  if is_ranked(outcome.voters) { columns.push(data_table.column("score", "Score")) }
  if report.has_merges() { columns.push(data_table.column("merged", "Merged")) }
  if may_erase { columns.push(data_table.actions_column("Erase", width: 88)) }

  columns
}

pub view AllQuestions(report: Report, may_erase: Bool) {
  live rows = rows_of(report)
  live columns = columns_for(report, may_erase)
  live table = data_table.table(@rows, row => row.id, @columns)
  live voters = report.outcome.voters

  <section class="screen-only">
    <header>
      <hgroup>
        <h2>"All {@rows.size} questions"</h2>
        <p>"The percentages are rounded here. The places were decided by the exact ones."</p>
        if report.has_merges() {
          <p>"“Merged” is how many suggestions were merged into a question. They aren't votes."</p>
        }
        if not is_ranked(@voters) { <p>{unranked_notice(@voters)}</p> }
      </hgroup>
      <button on.click={Files.download(File([spreadsheet(report)], "research-questions.csv"))}>
        <Icon name={icons.download}/>
        "Download as CSV"
      </button>
    </header>
    <data_table.Table table={@table} label="All questions">
      view cell(row, field) {
        if field == "actions" {
          if row.question != erased_in_place_text { <EraseButton row={row}/> }
        } else if field == "question" {
          <bdi>{row.question}</bdi>
        } else {
          text = @table.cell_text(row, field)
          if Group.from_name(field) is none { {text} } else { "{text}%" }
        }
      }
    </data_table.Table>
    <data_table.Footer table={@table}/>
  </section>
}

view EraseButton(row: Row) {
  fn erase() {
    is_sure = await confirm_erasure("question", row.question, "It keeps its place and its figures.")
    if is_sure { await Server.review.erase(row.round, row.id) }
  }

  <button class="ghost small" aria-label="Erase {row.question}" on.click={await erase()}>
    "Erase"
  </button>
}

// This has counts in place of percentages, so that a researcher can check the sums. A figure that
// isn't shown is left blank.
fn spreadsheet(report: Report) -> Text {
  outcome = report.outcome
  var sheet = csv.Writer.for_people(',', [:general, :words, :words])
  counted = Group.all.map(it => Text("{it.title} who picked it (of {outcome.voters.in_group(it)})"))
  place_heading: Text = if is_ranked(outcome.voters) {
    "Place"
  } else {
    "In the ten ({unranked_notice(outcome.voters)})"
  }

  var headings = [place_heading, "Question", "Topic"] + counted + [Text("Score")]
  if report.has_merges() { headings.push("Suggestions merged into it") }
  if report.comparison is not none { headings.push("Last time") }
  sheet.write_row(headings)
  for standing in outcome.standings {
    sheet.write_cell(match standing.place {
      :ranked(rank) => "{rank}"
      :listed => "Yes"
      :missed => if is_ranked(outcome.voters) { "" } else { "No" }
    })

    sheet.write_cell(standing.question.wording.text)
    sheet.write_cell(standing.question.wording.topic.title)
    for group in Group.all {
      picks = standing.support.in_group(group)
      sheet.write_cell(if is_shown(group, outcome.voters) { "{picks}" } else { "" })
    }

    sheet.write_cell(if standing.score is some(score) { "{score}" } else { "" })
    if report.has_merges() { sheet.write_cell("{report.merged_into(standing)}") }
    if report.last_time(standing)?.cell() is some(text) { sheet.write_cell(text) }
    sheet.end_row()
  }

  "\u{feff}{sheet.take_text()}"  // Excel needs that mark to read accented letters.
}
