// Handles one connection. A write gets its reply only once it's safely on disk, and a read sees
// only what's on disk.
import error
import net
import server/listener
import server/rules
import server/saved_state
import server/store
import ./access { Keys, Role }
import ./handovers
import ./protocol { Command }
import ./rejection { reject, Rejection }
import ./reports
import ./requests
import ./settings { Settings }
import ./state { database, State }
import ./walls

const max_sign_in_size = 512
const max_line_size = 128 << 10

pub const options: listener.Options = listener.Options { read_timeout: 60s, shutdown_timeout: 4s }

pub fn handle_connection(edit connection: listener.Connection, keys: Keys, settings: Settings) {
  // Each request has the role that this connection's token proved.
  claim before respond(acting_as, _, _) { Keys.sign_in(keys, _, _) returned some(acting_as) }

  connection.mark_idle()
  first_line = connection.read_line(max_sign_in_size)
  role =
    keys.sign_in(connection.socket, first_line) else return connection.send("ERR denied token\n")
  connection.send("OK {role.name}\n")

  connection.idle_timeout = forever  // Rounds may be hours apart. TCP keepalive drops a dead peer.
  loop {
    connection.mark_idle()  // A shutdown doesn't wait for a connection that is between requests.
    line = connection.read_line(max_line_size)
    reply = respond(role, line, settings) catch e {
      match e {
        // The client may be speaking another protocol, so its later lines mustn't run as commands.
        Rejection(rejection) if rejection.reason is :unknown =>
          return connection.send("{rejection.reply()}\n")
        Rejection(rejection) => rejection.reply()
        error.Error(failure) => {
          Log.line("the store failed: {failure}")
          return connection.send("ERR down storage\n")
        }
      }
    }

    connection.send("{reply}\n")
  }
}

fn respond(role: Role, line: [u8], settings: Settings) -> Text {
  // Only the instrument sends rounds, and only the engineer reads them or changes the site.
  claim before carry_out(asked, _) {
    role == if asked is :round(_, _) { Role.instrument } else { Role.engineer }
  }

  claim before saved_state.Database.state(_) { role is :engineer }

  request = protocol.parse(line)
  if role != access.role_for(request) { fail reject(:denied, role.name) }

  match request {
    :query(query) => {
      now = Clock.now()
      store.read_state(database.state(), state => reports.answer(state, query, settings, now))
    }
    :command(command) => carry_out(command, settings)
  }
}

// A round may first have to go through years of samples, for new walls or for handovers.
// That's saved in parts, since the store would end one long change, and then the round could never
// be recorded.
fn carry_out(command: Command, settings: Settings) -> Text {
  loop {
    reply: Text? = database.change(rules.no_caller(), (state, tx) => {
      if command is :round(_, _) and not catch_up(edit state, settings.catch_up_time) {
        return none
      }

      requests.run(edit state, command, settings, tx.now)
    })

    if reply is some(text) { return text }
  }
}

fn catch_up(edit state: State, allowed: Duration) -> Bool {
  walls.catch_up(edit state, allowed) and handovers.catch_up(edit state, allowed)
}

// The listener calls this whenever a connection ends, unless handle_connection returned normally.
pub fn send_goodbye(socket: net.Conn, reason: listener.EndReason) {
  match reason {
    :full => _ = Net.write(socket, "ERR full connections\n")
    :too_long => _ = Net.write(socket, "ERR bad line length\n")
    :draining | :idle | :stopped(_) | :closed | :aborted => {}
  }
}
