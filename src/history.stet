// What holds of a session over its whole life, and not just across one change. Nothing here runs.
//
// `State.rules` has every change prove `leads_to`, and that chains, so it holds between any two
// moments of one session. The lemmas below start from there, and their rules are those of NOTES.md.
part of state

spec fn State.leads_to(self, later: State, id: SessionId) -> Bool {
  was = @sessions.row(id) else return false
  now = later.sessions.row(id) else return false
  example = later.sample_text(id)
  verdicts_stand = every digest: Digest {
    if @verdicts.row((id, digest)) is some(verdict) {
      later.verdicts.row((id, digest)) == some(verdict)
    }
  }

  if now.verdict_count < was.verdict_count or not verdicts_stand { return false }
  if not is_within(example, @sample_text(id)) { return false }

  // An open offer is still there, or else it has a verdict and its number is used up.
  number = @open_offer(id) else return true
  offered = @offered_text(id)
  if now.verdict_count < number {
    return later.open_offer(id) == some(number) and later.offered_text(id) == offered
  }

  later.verdict_on(id, offered) is some(verdict)
    and (verdict is not :same or is_within(example, offered))
}

spec fn is_within(part: [u8], whole: [u8]) -> Bool {
  part == whole or cuts.is_subsequence(part, whole)
}

pub proof fn changes_chain(first: State, second: State, third: State, id: SessionId) {
  require first.leads_to(second, id), second.leads_to(third, id)

  claim first.leads_to(third, id)

  cuts.subsequences_chain(third.sample_text(id), second.sample_text(id), first.sample_text(id))

  // If the first offer was confirmed, the second example is within it, and so the third is too.
  cuts.subsequences_chain(third.sample_text(id), second.sample_text(id), first.offered_text(id))
}

// Rule 1: my example is no larger than any text that I was offered and confirmed.
pub proof fn none_confirmed_is_smaller(early: State, late: State, id: SessionId) {
  require early.leads_to(late, id), late.is_sound()

  claim if early.status(id) returns :offer(_, _, text)
      and late.verdict_on(id, text) == some(:same) {
    (if late.status(id) returns :done(_, example) { example.size <= text.size })
      and (if late.best(id) returns best { best.size <= text.size })
  }

  cuts.subsequence_is_no_larger(late.sample_text(id), early.offered_text(id))
}

// Rule 2: two offers of one session never have the same text.
pub proof fn no_text_is_offered_twice(early: State, late: State, id: SessionId) {
  require early.leads_to(late, id), late.is_sound()

  claim if early.status(id) returns :offer(number, _, text)
      and late.status(id) returns :offer(late_number, _, late_text) {
    number == late_number or text != late_text
  }
}

// Rule 3: an offer is any earlier example with bytes left out, and the first is the submitted text.
pub proof fn offers_are_from_my_text(early: State, late: State, id: SessionId) {
  require early.leads_to(late, id), late.is_sound()

  claim if late.status(id) returns :offer(_, _, text) {
    cuts.is_subsequence(text, early.sample_text(id))
  }

  cuts.subsequences_chain(late.offered_text(id), late.sample_text(id), early.sample_text(id))
}

// Rule 4: whenever I'm shown an offer's number, it's with the same text, and numbers never go back.
pub proof fn a_number_stands_for_one_text(early: State, late: State, id: SessionId) {
  require early.leads_to(late, id)

  claim if early.status(id) returns :offer(number, _, text)
      and late.status(id) returns :offer(late_number, _, late_text) {
    number < late_number or (number == late_number and text == late_text)
  }
}

// Rule 4: `judge` takes only the open offer's number and leaves the count at it, so a verdict that
// has counted is never accepted again.
pub proof fn a_used_number_never_opens(early: State, late: State, id: SessionId, number: Int) {
  require early.leads_to(late, id)
  require early.sessions.row(id) is some(session) and number <= session.verdict_count

  claim late.open_offer(id) != some(number)
}

// Rule 1: whatever I suggest or answer, I still have an example. It's the one that I had, or else
// one with bytes left out of that, to which I answered `SAME`.
pub proof fn my_example_is_never_lost(early: State, late: State, id: SessionId) {
  require early.leads_to(late, id), early.is_sound(), late.is_sound()

  claim if early.best(id) returns had {
    late.has_confirmed_text(id)
      and if late.best(id) returns best {
        is_within(best, had) and late.verdict_on(id, best) == some(:same)
      }
  }
}
