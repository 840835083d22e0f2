import server/scenarios { TestClient, anonymous }
import ../share/bench { drifted, good }
import ./account { joined }
import ./corrections { correct_check }
import ./desk { borrow, open_desk, record_sheet }
import ./entries { withdraw }
import ./main { play }

with scenarios

// The weeks and borrowers on a check's sheet, as in "03-08 ann".
fn listed(member: TestClient, number: Int) -> List<Text> {
  member.send(Server.recall_sheet.one(number)).lines.map(it => "{"{it.week}"[5..]} {it.borrower}")
}

fn last_good(member: TestClient, number: Int) -> Text? {
  member.send(Server.recall_sheet.one(number)).last_good?.sheet
}

test "a sheet reaches back to the last good check, and later checks leave it as it was" {
  play(() => {
    (cass, ann, bo) = (open_desk(), joined("ann"), joined("bo"))
    borrow(ann, cass, 1)
    record_sheet(cass, "B-2", good)
    borrow(bo, cass, 2)
    borrow(ann, cass, 3)
    record_sheet(cass, "B-3", drifted)
    expect listed(bo, 3) == ["03-15 bo", "03-22 ann"] and last_good(bo, 3) == "B-2"

    record_sheet(cass, "B-4", good)
    withdraw(ann, 4)
    borrow(bo, cass, 4)
    record_sheet(cass, "B-5", drifted)
    expect listed(bo, 3) == ["03-15 bo", "03-22 ann"] and last_good(bo, 3) == "B-2"
    expect listed(bo, 5) == ["03-29 bo"] and last_good(bo, 5) == "B-4"
  })
}

test "a loan stays on its failure's sheet when the pass before it is corrected" {
  play(() => {
    (cass, ann, bo) = (open_desk(), joined("ann"), joined("bo"))
    borrow(ann, cass, 1)
    record_sheet(cass, "B-2", good)
    borrow(bo, cass, 2)
    record_sheet(cass, "B-3", drifted)
    correct_check(cass, 2)
    expect listed(ann, 2) == ["03-08 ann"] and listed(ann, 3) == ["03-15 bo"]
    expect last_good(ann, 2) == "B-1" and last_good(ann, 3) == "B-1"
  })
}

test "a good check has no sheet, nor has one that doesn't exist, and a visitor gets none" {
  play(() => {
    cass = open_desk()
    record_sheet(cass, "B-2", drifted)
    for number in [1, 3, 0, -1, Int.min_value(), Int.max_value()] {
      expect listed(cass, number) fails e and e.message == "There's no recall sheet for that check."
    }

    expect listed(anonymous(), each(1, 2, 3)) fails e and e.kind is :signed_out
  })
}
