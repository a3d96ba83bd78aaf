// Who may send what. A connection begins with `AUTH token`, and the token decides its role.
import net
import server/auth_throttle
import server/config
import ./protocol { Request }

pub type Role = instrument | engineer

pub type Keys { instrument: config.Tokens, engineer: config.Tokens }

pub fn keys_from_env() -> Keys {
  instrument = config.token_from_env("INSTRUMENT_TOKEN", "instrument")
  engineer = config.token_from_env("ENGINEER_TOKEN", "engineer")
  if instrument.overlaps(engineer) {
    fail config.exit_error(2, "INSTRUMENT_TOKEN and ENGINEER_TOKEN have to differ")
  }

  Keys { instrument, engineer }
}

// Returns the role that a connection's first line proves, if any.
pub fn Keys.sign_in(self, socket: net.Conn, line: [u8]) -> Role? {
  claim if result is some(:instrument) {
    auth_throttle.verify_token_text(_, _, @instrument) returned :valid(_)
  }

  claim if result is some(:engineer) {
    auth_throttle.verify_token_text(_, _, @engineer) returned :valid(_)
  }

  token = try (try line.strip_prefix("AUTH ")).utf8()
  if auth_throttle.verify_token_text(socket, token, @instrument) is :valid(_) { return :instrument }
  if auth_throttle.verify_token_text(socket, token, @engineer) is :valid(_) { return :engineer }
  none
}

pub fn role_for(request: Request) -> Role {
  match request {
    :command(:round(_, _)) => :instrument
    :command(:setup(_)) | :query(_) => :engineer
  }
}
