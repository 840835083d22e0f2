// Reading back what the server and the page show.
import test_tabs { BrowserTab, css }
import server/scenarios { stored_rows, StoredRow, TestClient }
import ../giving_up { Terms }
import ../lots
import ../notices
import ../recall_sheet
import ../weeks { Outcome }
import ./clock { week }

// Her lots, and the repeat loans that she's owed.
pub fn holding(member: TestClient) -> (Int, Int) {
  mine = member.send(Server.lots.everyone()).first_where(it => it.is_me) else panic("she's listed")
  expect mine.lots == 1 + member.send(Server.lots.my_statement()).sum(line => line.lots)
  (mine.lots, mine.repeats_owed)
}

pub fn outcome(member: TestClient, number: Int) -> Outcome {
  :drawn(found) = member.send(Server.weeks.one(week(number))).stage else panic("it isn't drawn")
  found
}

// Each entrant's name and lots, as in "ann 2".
pub fn lots_in(member: TestClient, number: Int) -> List<Text> {
  member.send(Server.weeks.one(week(number))).entrants.map(it => "{it.name} {it.lots}").sorted()
}

pub fn terms_of(member: TestClient, number: Int) -> Terms {
  member.send(Server.giving_up.terms(week(number))) else panic("she can give it up")
}

// Each of her unread notices, with its week, the gauge's error and the lots that she got back, as
// in "03-08 0.083 +2".
pub fn notices_to(member: TestClient) -> List<Text> {
  member.send(Server.notices.unread()).map(it => "{"{it.week}"[5..]} {it.error} +{it.lots_back}")
}

// The weeks and borrowers on a check's recall sheet, as in "03-08 ann".
pub fn recalled_by(member: TestClient, number: Int) -> List<Text> {
  member.send(Server.recall_sheet.one(number)).lines.map(it => "{"{it.week}"[5..]} {it.borrower}")
}

// Compare these before and after something that should change nothing.
pub fn saved_rows() -> List<StoredRow> {
  ["names", "entries", "draws", "loans", "checks", "notes"].flat_map(table => stored_rows(table))
}

// ## On a screen

// Each row of the table on the screen, with its cells joined by bars.
pub fn table_rows(tab: BrowserTab) -> List<Text> {
  List.filled_by(tab.count(css("tbody tr")), index => {
    tab.texts(css("tbody tr:nth-child({index + 1}) > *")).join(" | ")
  })
}

pub fn chances(tab: BrowserTab) -> List<Text> {
  table_rows(tab).map(row => "{row.cut('|').0.trim()}{row.cut_last('|').1 else ""}").sorted()
}
