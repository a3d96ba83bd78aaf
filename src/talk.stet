// Handles one connection. A write gets its reply only once it's safely on disk, and a read sees
// only what's on disk.
import error
import net
import server/listener
import server/rules
import ./protocol
import ./rejection { Rejection }
import ./reports
import ./site
import ./state { database, State }

const max_line_size = 256

pub const options: listener.Options = listener.Options { shutdown_timeout: 4s }

pub fn handle_connection(edit connection: listener.Connection) {
  loop {
    connection.mark_idle()  // A shutdown doesn't wait for a connection that is between requests.
    line = connection.read_line(max_line_size)
    reply = respond(line) catch e {
      match e {
        // The client may be speaking another protocol, so its later lines mustn't run as commands.
        Rejection(rejection) if rejection.reason is :unknown =>
          return connection.send("{rejection.reply()}\n")
        Rejection(rejection) => rejection.reply()
        error.Error(failure) => {
          Log.line("the store failed: {failure}")
          return connection.send("ERR down storage\n")
        }
      }
    }

    connection.send("{reply}\n")
  }
}

fn respond(line: [u8]) -> Text {
  match protocol.parse(line) {
    :query(query) => reports.answer(database.state(), query)
    :setup(setup) => {
      database.change(rules.no_caller(), (state, _) => site.apply(edit state, setup))
      "OK"
    }
  }
}

// The listener calls this whenever a connection ends, unless handle_connection returned normally.
pub fn send_goodbye(socket: net.Conn, reason: listener.EndReason) {
  match reason {
    :full => _ = Net.write(socket, "ERR full connections\n")
    :too_long => _ = Net.write(socket, "ERR bad line length\n")
    :draining | :idle | :stopped(_) | :closed | :aborted => {}
  }
}
