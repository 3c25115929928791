// The columns of a job's board. Nobody moves a card, since its lane follows from the marks.

pub table Lane | label: Str              | when_empty: Str {
  needs_panel  | "Needs a panel"         | "No gaps to fill."
  waiting      | "Awaiting scorecards"   | "No interviews are pending."
  ready        | "Ready to decide"       | "Nobody is waiting on you."
  offer        | "Offers and hires"      | "No offers yet."
  asked        | "Asked of you"          | "No interviews to do."
  unfiled      | "Sealed until you file" | "Nobody else is interviewing."
  filed        | "You've filed"          | "No scorecards yet."
  ended        | "Interviews ended"      | ""
}

pub const manager_lanes: List<Lane> = [:needs_panel, :waiting, :ready, :offer]

// A manager's lanes would give the marks away, so these go only by what the interviewer has done.
pub const interviewer_lanes: List<Lane> = [:asked, :unfiled, :filed]
