// Recording a bench check.
import calls
import unicode
import ./gauge
import ./state { Check, State }

pub fn check_new_sheet(db: State, sheet: Str) {
  for number, earlier in db.checks.all().to_map() {
    if unicode.name_key(earlier.sheet) == unicode.name_key(sheet) {
      fail calls.invalid("That sheet is already recorded, as check {number}.", field: "sheet")
    }
  }
}

pub fn record(edit db: State, take check: Check) {
  if gauge.is_out(db) {
    fail calls.invalid("The gauge is out on loan. Take it back before you record a check.")
  }

  db.checks.insert(db.checks.size() + 1, check)
}
