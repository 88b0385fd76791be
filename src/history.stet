// What holds of a session over its whole life, and not just across one change. Nothing here runs.
//
// `State.rules` has every change prove `leads_to`, and that chains, so it holds between any two
// moments at which the session exists. The lemmas below start from there.
part of state

spec fn State.leads_to(self, later: State, id: SessionId) -> Bool {
  was = @sessions.row(id) else return false
  now = later.sessions.row(id) else return false
  if now.verdict_count < was.verdict_count { return false }

  // An open offer is still there, or else its number is used up.
  number = @open_offer(id) else return true
  now.verdict_count >= number
    or (later.open_offer(id) == some(number) and later.offered_text(id) == @offered_text(id))
}

pub proof fn changes_chain(first: State, second: State, third: State, id: SessionId) {
  require first.leads_to(second, id), second.leads_to(third, id)

  claim first.leads_to(third, id)
}

// Rule 4: whenever I'm shown an offer's number, it's with the same text, and numbers never go back.
pub proof fn a_number_stands_for_one_text(early: State, late: State, id: SessionId) {
  require early.leads_to(late, id)

  claim if early.status(id) returns :offer(number, _, text)
      and late.status(id) returns :offer(late_number, _, late_text) {
    number < late_number or (number == late_number and text == late_text)
  }
}

// Rule 4: `judge` takes only the open offer's number and leaves the count at it, so a verdict that
// has counted is never accepted again.
pub proof fn a_used_number_never_opens(early: State, late: State, id: SessionId, number: Int) {
  require early.leads_to(late, id)
  require early.sessions.row(id) is some(session) and number <= session.verdict_count

  claim late.open_offer(id) != some(number)
}
