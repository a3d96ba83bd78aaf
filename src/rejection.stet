// Why a request was rejected. The client gets "ERR", the reason's name and what it's about.
pub data Rejection { reason: Reason, about: Text }

pub type Reason =
  | unknown   // There's no such command.
  | denied    // The command is for the other role.
  | usage     // It has the wrong arguments.
  | bad       // An argument is malformed or out of range.
  | missing   // There's no such thing.
  | taken     // The name is in use for something else.
  | needed    // It can't be retired while a wall or a marker depends on it.
  | repeated  // A marker appears twice on a wall.
  | future    // The time is ahead of the server's clock.
  | late      // A later round has already been recorded.
  | old       // Too many rounds would have to be recalculated.
  | conflict  // A different round or stage has that time.
  | full      // The site has as many of these as it can hold.

pub fn reject(reason: Reason, about: Str) -> Rejection { Rejection { reason, about } }

pub fn Rejection.reply(self) -> Text { "ERR {@reason.name} {@about}" }
