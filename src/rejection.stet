// Why a request was rejected. The client gets "ERR" and the case's name.
pub table Rejection | closes_connection: Bool {
  // The client may be speaking another protocol, or sending a text whose lines mustn't be taken
  // for commands.
  syntax            | true
  too_large         | true
}
