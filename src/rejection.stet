// Why a line was rejected. The client gets "ERR" and the case's name.
pub type Rejection =
  | unknown   // There's no such command for this kind of client. The connection is closed.
  | denied    // The access token is wrong. The connection is closed.
  | bad       // An argument is missing, malformed or out of range.
  | conflict  // The page has used that id for a different gift.
  | down      // The change couldn't be confirmed as saved. It's safe to send the line again.
