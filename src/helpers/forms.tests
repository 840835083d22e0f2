// Filling in a custodian's forms, as far as the question that she confirms.
import test_tabs { BrowserTab }
import ../../share/bench

pub fn type_readings(tab: BrowserTab, typed: [Str]) {
  for index, text in typed {
    tab.type("Reading at {bench.test_pressures[index]} bar", text)
  }
}

pub fn review_check(tab: BrowserTab, sheet: Str, at_200: Str) {
  tab.type("Bench sheet number", sheet)
  type_readings(tab, ["-0.01", "100.02", at_200])
  tab.click("Review the verdict")
}

pub fn review_correction(tab: BrowserTab, at_200: Str, reason: Str) {
  type_readings(tab, ["0.010", "100.044", at_200])
  tab.type("Reason, which every member can read", reason)
  tab.click("Review the correction")
}
