// What the engineer reads. Each report is a list of lines.
import ./protocol { Query }
import ./state { State }

// Returns the reply, which is "OK n" followed by n lines.
pub fn answer(state: State, query: Query) -> Text {
  lines = match query {
    :references => references(state)
  }

  var reply = "OK {lines.size}"
  for line in lines { reply.add("\n{line}") }
  reply
}

fn references(state: State) -> List<Text> {
  state.references.all().map(row => "reference {row.key()} level={row.value().level}")
}
