// What a member spends on a week, in words.
pub fn text(extra_lots: Int, has_priority: Bool) -> Text {
  if extra_lots == 0 {
    return if has_priority { "1 repeat loan" } else { "no extra lots" }
  }

  lots = extra_lots.with_noun("extra lot", "extra lots")
  if has_priority { "{lots} and 1 repeat loan" } else { lots }
}

expect text(0, false) == "no extra lots" and text(0, true) == "1 repeat loan"
expect text(1, false) == "1 extra lot" and text(2, true) == "2 extra lots and 1 repeat loan"
