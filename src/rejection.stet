// Why a request was rejected, and whether talk.stet then closes the connection.
pub table Rejection | closes_connection: Bool {
  // The client may be speaking another protocol, or sending a text whose lines mustn't be taken
  // for commands.
  syntax            | true
  too_large         | true

  unknown           | true  // No session has that token.
  quota             | true  // The client's address has too many sessions, or too much text in them.
  no_session        | false  // The connection has no session yet.
  unconfirmed       | false  // No text of this session has been confirmed.
  stale             | false  // The verdict isn't about the offer that's open.
  not_complete      | false  // Only a complete session takes a suggestion.
  unsuitable        | false  // The suggested text can't be the session's next offer.

  // A save failed, because of the disk or the memory. BEST and FORGET may still work.
  down              | false

  // There's no room to search or to build the offer, which BEST and FORGET don't need. The listener
  // also ends a connection when it has no room for it or for its text. `send_goodbye` then gives
  // this same reply, but on a connection that's closing.
  busy              | false
}

pub fn Rejection.reply(self) -> Text { "ERR {@name}\n" }
