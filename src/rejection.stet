// Why a request was rejected. The client gets "ERR" and the case's name, and nothing has changed.
pub type Rejection =
  | unknown                // There's no such command.
  | bad                    // An argument is missing, malformed or out of range.
  | conflict               // Another scan has this id, or a pending one has the id to write off.
  | withdrawn              // This scan has been withdrawn, so it can't be taken again.
  | ahead                  // The acknowledged position is past the end of the feed.
  | full                   // A quota has been reached.
  | absent                 // There's no such scan, or nothing awaits the id to write off.
  | delivered              // The id is in the feed, so it's too late to withdraw or write off.
  | version(present: Int)  // The id's scan isn't the version that was named.
  | busy                   // The server has too much else to do for now.
