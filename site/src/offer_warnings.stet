// Tells a manager what has changed since they made an offer.
import ../../share/tally { Tally }
import ../../src/decision_records { Difference }

pub view OfferWarnings(differences: List<Difference>) {
  for at, difference in differences key at { <p class="alert warning">{warning(difference)}</p> }
}

fn warning(difference: Difference) -> Text {
  match difference {
    :added(now) => "{now.skill} has been added since the offer, and is {standing(now)}."
    :recounted(was, now) => "{now.skill} is now {standing(now)}. At the offer it had {counts(was)}."
    :dropped(was) => "{was.skill} has been dropped since the offer, and is no longer required."
  }
}

// The label alone wouldn't show that one of two passes has stopped counting.
fn standing(now: Tally) -> Text {
  if now.standing() is :untested { "untested" } else { "“{now.label()}”, with {counts(now)}" }
}

fn counts(of: Tally) -> Text {
  "{of.passes.with_noun("pass", "passes")} and {of.failures.with_noun("failure", "failures")}"
}
