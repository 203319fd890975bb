// Why a line was rejected. The client gets "ERR" and the case's name.
pub type Rejection =
  | unknown   // There's no such command for this kind of client. The connection is closed.
  | denied    // The access token is wrong. The connection is closed.
  | replaced  // The worker has signed in again elsewhere. This connection is closed.
  | bad       // An argument is missing, malformed or out of range.
  | missing   // This client has no such gift or attempt, or there's no such processor.
  | conflict  // That gift, outcome, question or answer was given differently before.
  | stale     // That question isn't waiting for an answer, or that attempt isn't in doubt.
  | busy      // The page has too many gifts open or made today, or a sign-in found no room.
  | down      // It couldn't be confirmed as saved, or the relay is stopping. Send it again.
