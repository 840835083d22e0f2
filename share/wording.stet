// Words that the server and the page both use, or that have to stay in step. The page's own are in
// site/src/words.stet.

pub const correction_must_fail = "Those readings pass. A pass can only be corrected to a failure."

// What a member spends on a week.
pub fn cost(extra_lots: Int, has_priority: Bool) -> Text {
  if extra_lots == 0 {
    return if has_priority { "1 repeat loan" } else { "no extra lots" }
  }

  lots = extra_lots.with_noun("extra lot", "extra lots")
  if has_priority { "{lots} and 1 repeat loan" } else { lots }
}

expect cost(0, false) == "no extra lots" and cost(0, true) == "1 repeat loan"
expect cost(1, false) == "1 extra lot" and cost(2, true) == "2 extra lots and 1 repeat loan"

// What a borrower was given for a loan that's in doubt.
pub fn amends_on_screen(lots_back: Int) -> Text {
  amends(lots_back, "your {lots_back.with_noun("lot", "lots")}")
}

pub fn amends_by_mail(lots_back: Int) -> Text {
  amends(lots_back, "the {lots_back.with_noun("extra lot", "extra lots")} that you spent")
}

fn amends(lots_back: Int, those_lots: Str) -> Text {
  if lots_back == 0 {
    return "You had spent no extra lots, and were given priority for a repeat loan."
  }

  "You were given back {those_lots}, and priority for a repeat loan."
}
