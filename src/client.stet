// A volunteer's end of the socket.
import error
import json
import net
import streams
import system
import tasks
import ./protocol { Reply, Request, refusal }

const patience = 1m

pub fn ask(socket: net.Host, request: Request) -> Reply {
  tasks.limit_waits(patience, () => {
    connection = net.connect(socket, 0) catch e { fail error.other("can't reach the daemon: {e}") }
    exchange(connection, request) catch e {
      fail error.other("the daemon didn't answer, but may have done what you asked: {e}")
    }
  })
}

fn exchange(connection: net.Conn, request: Request) -> Reply {
  connection.add("{json.encode(request)}\n")
  var lines = streams.LineReader.new(system.no_limit)
  if not connection.next_line(edit lines) { fail error.other("it closed the connection") }
  json.decode<Reply>(lines.line())
}

// In an argument, other characters stand for any bytes that aren't UTF-8. The daemon couldn't tell
// those from real ones, so each URL, site and pattern has to go through this.
pub fn as_typed(argument: Str) -> Text {
  raw = system.raw_name_bytes(argument)
  raw.utf8() else fail refusal(raw.utf8_lossy(), "isn't UTF-8")
}

pub fn all_as_typed(arguments: [Text]) -> List<Text> {
  arguments.map(argument => as_typed(argument))
}
