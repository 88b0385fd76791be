// Why a request was rejected. The client gets "ERR" and the case's name.
pub table Rejection | closes_connection: Bool {
  // The client may be speaking another protocol, or sending a text whose lines mustn't be taken
  // for commands.
  syntax            | true
  too_large         | true

  unknown           | true  // No session has that token.
  quota             | true  // The client's address has too many sessions, or too much text in them.
  no_session        | false  // The connection has no session yet.
  unconfirmed       | false  // No text of this session has been confirmed.
  stale             | false  // The verdict isn't about the offer that's open.
  not_complete      | false  // Only a complete session takes a suggestion.
  unsuitable        | false  // The suggested text can't be the session's next offer.

  // The memory is too full for the status, or for a verdict. BEST and FORGET need none.
  busy              | false
  down              | false
}
