// A winner's button for giving her week up, with what she would and wouldn't get back.
import calls
import widgets/dialog
import ../../share/wording
import ../../src/giving_up { Terms }
import ./words

pub view GiveUpCard(terms: Terms) {
  live decision = calls.deciding_on(terms)

  <div class="card callout give-up">
    <hgroup><h2>"Can't use this week?"</h2> <p>{consequence(terms)}</p></hgroup>
    <button
      class="glove"
      on.click={if await is_sure(terms) { await Server.giving_up.confirm(@decision.seen) }}
    >
      "Give it up"
    </button>
  </div>
}

fn is_sure(terms: Terms) -> Bool {
  await dialog.confirm(
    "Give up {words.week_span(terms.week)}?",
    detail: "{consequence(terms)} This can't be undone.",
    accept: "Give up the week",
    decline: "Keep it",
    is_destructive: true,
  )
}

fn consequence(terms: Terms) -> Text {
  if terms.extra_lots == 0 and not terms.has_priority {
    return "You spent no extra lots on it, so there's nothing to get back."
  }

  spent = wording.cost(terms.extra_lots, terms.has_priority)
  "You {if terms.is_refunded { "would" } else { "wouldn't" }} get back what you spent: {spent}."
}
