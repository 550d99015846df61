// What the answers so far say of the survey's edition, for the claims.
import ../outlets { Name }
import ../sources { obtain }

// The edition of the answer to each question so far, or none for a question that got no answer.
pub spec fn editions_seen() -> [Name?] { obtain.calls.map(call => call.result?.answer.edition) }

spec fn changes_at(editions: [Name?], at: Int) -> Bool {
  0 < at < editions.size and editions[at] is not none and editions[at] != editions[at - 1]
}

pub spec fn changed_twice(editions: [Name?]) -> Bool {
  any second in 0..editions.size {
    changes_at(editions, second) and any first in 0..second { changes_at(editions, first) }
  }
}

pub spec fn all_from(edition: Name?, editions: [Name?]) -> Bool {
  every seen in editions { seen is not none and seen == edition }
}

pub spec fn all_but_last_from(edition: Name?, latest: Name?, editions: [Name?]) -> Bool {
  editions.size > 0
    and editions[editions.size - 1] == latest
    and all_from(edition, editions[..editions.size - 1])
}

// The edition of the latest answer, if the one before it was from that edition too. `earlier` is
// the edition of the answer that came before all of these.
pub spec fn agreed_edition(earlier: Name?, editions: [Name?]) -> Name? {
  if editions.size == 0 { return none }
  latest = editions[editions.size - 1]
  previous = if editions.size == 1 { earlier } else { editions[editions.size - 2] }
  if previous == latest { latest } else { none }
}
