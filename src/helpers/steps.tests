// What a member or a custodian does, by the calls that her page would make. `number` is a week's,
// as in clock.tests, or a check's.
import calls { Edit, Seen }
import server/scenarios { TestClient }
import ../../share/bench { drifted, good, Readings }
import ../../share/calendar
import ../corrections { TrueSheet }
import ../desk { BenchSheet, SheetName }
import ../entries
import ../gauge_report
import ../giving_up { Terms }
import ../notes { NoteText }
import ../offers { OpenOffer }
import ./accounts { invited }
import ./clock { close_week, go_to, march, week }

// ## Members

pub fn enter(member: TestClient, number: Int) {
  member.send(Server.entries.set_entered(week(number), true))
}

pub fn withdraw(member: TestClient, number: Int) {
  member.send(Server.entries.set_entered(week(number), false))
}

// Has `member` win a week that nobody else has entered, and moves on to its Monday.
pub fn win(member: TestClient, number: Int) {
  enter(member, number)
  close_week(number)
  go_to(calendar.starts(week(number)) + 8h)
}

pub fn write_note(member: TestClient, number: Int, text: NoteText, seen: NoteText = "") {
  _ = member.send(Server.notes.save(week(number), Edit.of(seen, text)))
}

// A caller who is shown no terms makes some up.
pub fn give_up(member: TestClient, number: Int) {
  made_up = Terms { week: week(number), extra_lots: 2, has_priority: false, is_refunded: false }
  shown = member.send(Server.giving_up.terms(week(number))) else made_up
  member.send(Server.giving_up.confirm(Seen.of(shown)))
}

// A caller who has no offer makes one up.
pub fn say_yes(member: TestClient, number: Int) {
  made_up = OpenOffer {
    week: week(number),
    deadline: march(31, 0),
    extra_lots: 0,
    has_priority: false,
  }

  shown = member.send(Server.offers.mine()).first_where(it => it.week == week(number)) else made_up
  member.send(Server.offers.accept(Seen.of(shown)))
}

pub fn say_no(member: TestClient, number: Int) { member.send(Server.offers.decline(week(number))) }

// ## Custodians

// Invites Cass as the custodian, and has her pass the gauge.
pub fn open_desk() -> TestClient {
  (cass, _) = invited("cass", :custodian)
  record_sheet(cass, "B-1", good)
  cass
}

pub fn record_sheet(custodian: TestClient, sheet: SheetName, readings: Readings) {
  seen = Seen.of(custodian.send(Server.desk.bench_state()))
  custodian.send(Server.desk.record_check(seen, BenchSheet { sheet, readings }))
}

pub const true_sheet = TrueSheet { readings: drifted, reason: "Two digits were swapped." }

pub fn correct_check(custodian: TestClient, number: Int, readings: Readings = drifted) {
  seen = Seen.of(custodian.send(Server.corrections.preview(number)))
  custodian.send(Server.corrections.correct(seen, TrueSheet { ..true_sheet, readings }))
}

pub fn lend(custodian: TestClient, number: Int) {
  shown = custodian.send(Server.gauge_report.status()).to_collect
  custodian.send(Server.desk.hand_over(week(number), shown?.borrower_id else ""))
}

pub fn receive(custodian: TestClient, number: Int) {
  custodian.send(Server.desk.take_back(week(number)))
}

// Has the gauge out from one day of March to another, on that week's loan.
pub fn lend_between(cass: TestClient, number: Int, from: Int, until: Int) {
  go_to(march(from, 9))
  lend(cass, number)
  go_to(march(until, 10))
  receive(cass, number)
}

// A whole loan, from the entry to the return.
pub fn borrow(member: TestClient, custodian: TestClient, number: Int) {
  win(member, number)
  lend(custodian, number)
  receive(custodian, number)
}
