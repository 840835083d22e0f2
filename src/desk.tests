import server/scenarios { TestClient }
import ../share/bench { drifted, good }
import ./account { joined }
import ./entries { enter, week }
import ./main { go_to, play }
import ./people { invited }
import ./schedule { close_week }

with scenarios

pub fn record_sheet(custodian: TestClient, sheet: SheetName, readings: Readings) {
  custodian.send(Server.desk.record_check(BenchSheet { sheet, readings }))
}

// Invites Cass as the custodian, and has her pass the gauge.
pub fn open_desk() -> TestClient {
  (cass, _) = invited("cass", :custodian)
  record_sheet(cass, "B-1", good)
  cass
}

// Has `member` win a week that nobody else has entered, and moves on to its Monday.
pub fn win(member: TestClient, number: Int) {
  enter(member, number)
  close_week(number)
  go_to(calendar.starts(week(number)) + 8h)
}

pub fn lend(custodian: TestClient, number: Int) {
  custodian.send(Server.desk.hand_over(week(number)))
}

pub fn receive(custodian: TestClient, number: Int) {
  custodian.send(Server.desk.take_back(week(number)))
}

// A whole loan, from the entry to the return.
pub fn borrow(member: TestClient, custodian: TestClient, number: Int) {
  win(member, number)
  lend(custodian, number)
  receive(custodian, number)
}

test "a loan is handed over once, in its own week, and taken back once" {
  play(() => {
    (cass, ann) = (open_desk(), joined("ann"))
    enter(ann, 1)
    expect lend(cass, 1) fails e and e.message == "Nobody has won that week."
    close_week(1)
    expect lend(cass, 1) fails e and e.message == "That week hasn't begun yet."
    go_to(calendar.starts(week(1)))
    expect receive(cass, 1) fails e and e.message == "The gauge isn't out on that loan."
    lend(cass, 1)
    receive(cass, 1)
    expect lend(cass, 1) fails e and e.message == "That loan has already been handed over."
    expect receive(cass, 1) fails e and e.message == "The gauge isn't out on that loan."
  })
}

test "a member can't do a custodian's work, even for her own loan" {
  play(() => {
    (cass, ann) = (open_desk(), joined("ann"))
    win(ann, 1)
    expect record_sheet(ann, "B-2", drifted) fails e and e.kind is :forbidden
    expect lend(ann, 1) fails e and e.kind is :forbidden
    lend(cass, 1)
    expect receive(ann, 1) fails e and e.kind is :forbidden
  })
}

test "no loan starts before the first check, or while the gauge stands failed" {
  play(() => {
    ((cass, _), ann) = (invited("cass", :custodian), joined("ann"))
    win(ann, 1)
    expect lend(cass, 1) fails e and e.message.contains("before its first loan")
    record_sheet(cass, "B-1", good)
    record_sheet(cass, "B-2", drifted)
    expect lend(cass, 1) fails e and e.message.starts_with("The gauge stands failed.")
    record_sheet(cass, "B-3", good)
    lend(cass, 1)
  })
}

test "a gauge that's out can't be lent again or checked" {
  play(() => {
    (cass, ann, bo) = (open_desk(), joined("ann"), joined("bo"))
    win(ann, 1)
    lend(cass, 1)
    win(bo, 2)
    expect lend(cass, 2) fails e and e.message == "The gauge is still out on loan."
    expect record_sheet(cass, "B-2", good) fails e and e.message.contains("Take it back before")
    receive(cass, 1)
    lend(cass, 2)
  })
}

test "a fourth loan waits for a bench check" {
  play(() => {
    (cass, ann) = (open_desk(), joined("ann"))
    for number in 1..=3 { borrow(ann, cass, number) }
    win(ann, 4)
    expect lend(cass, 4) fails e and e.message.contains("due for a bench check")
    record_sheet(cass, "B-2", good)
    lend(cass, 4)
  })
}

test "a sheet is recorded once, however it's spelled" {
  play(() => {
    expect record_sheet(open_desk(), each("B-1", " b-1 "), drifted) fails e
      and e.message == "That sheet is already recorded, as check 1."
  })
}
