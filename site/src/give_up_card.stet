// A winner's button for giving her week up, with what she would and wouldn't get back.
import calls { Seen }
import widgets/dialog
import ../../share/cost
import ../../src/giving_up { Terms }
import ./words

pub view GiveUpCard(terms: Terms) {
  <div class="card callout give-up">
    <hgroup><h2>"Can't use this week?"</h2> <p>{consequence(terms)}</p></hgroup>
    <button class="glove" on.click={await give_up(terms)}>"Give it up"</button>
  </div>
}

// This sends the terms that the question showed, even if the screen behind it has moved on.
fn give_up(take terms: Terms) {
  is_sure = await dialog.confirm(
    "Give up {words.week_span(terms.week)}?",
    detail: "{consequence(terms)} This can't be undone.",
    accept: "Give up the week",
    decline: "Keep it",
    is_destructive: true,
  )

  if is_sure { await Server.giving_up.confirm(Seen.of(terms)) }
}

fn consequence(terms: Terms) -> Text {
  if terms.extra_lots == 0 and not terms.has_priority {
    return "You spent no extra lots on it, so there's nothing to get back."
  }

  spent = cost.text(terms.extra_lots, terms.has_priority)
  "You {if terms.is_refunded { "would" } else { "wouldn't" }} get back what you spent: {spent}."
}
