// The daemon's end of the socket. A slow or silent client only takes up one of its connections.
import conns { Conns }
import json
import net
import ./protocol { Reply, Request }

const max_request_bytes = 16 << 20

const limits = conns.Limits {
  max_unsent_bytes: 0,
  max_connections: 64,
  idle_timeout: 30s,
  write_timeout: 30s,
}

pub type ClientId = distinct Int

pub type Control {
  listener: net.Conn,
  clients: Conns<ClientId> = Conns.new(limits),
  // What has arrived from each client that hasn't finished its request.
  partial: Map<ClientId, List<u8>> = Map(),
  accepted: Int = 0,
}

pub fn Control.listen(socket: net.Host) -> Control { Control { listener: net.listen(socket, 0) } }

// Waits for something to happen. Canceling this loses nothing.
pub fn Control.wait(edit self) { @clients.wait_and_accept([@listener.id()]) }

// Returns a request that has arrived in full, which needs a `reply`.
pub fn Control.next_request(edit self) -> (ClientId, Request)? {
  while @clients.next() is some(event) {
    match take event {
      :accepted(connection, _) => {
        @accepted += 1
        client = ClientId(@accepted)
        if @clients.add(client, connection) { @partial[client] = [] }
      }
      :data(client, chunk) => if @receive(client, chunk) is some(request) {
        return (client, request)
      }
      :read_closed(client) => if @partial.has(client) {
        @refuse(client, "a request has to end with a line break")
      }
      :closed(client, _) => _ = @partial.swap_remove(client)
      :writable(_) => {}
    }
  }

  none
}

fn Control.receive(edit self, client: ClientId, chunk: [u8]) -> Request? {
  edit line = @partial.get(client) else return none  // It has had its reply.
  (piece, after) = chunk.cut('\n')
  line.extend(piece)
  if line.size > max_request_bytes {
    @refuse(client, "the request is over 16 MiB")
    return none
  }

  if after is none { return none }
  json.decode_strict<Request>(line) catch e {
    @refuse(client, "the request can't be read: {e}")
    none
  }
}

fn Control.refuse(edit self, client: ClientId, take text: Text) {
  @reply(client, Reply { ok: false, text })
}

pub fn Control.reply(edit self, client: ClientId, take reply: Reply) {
  @partial.swap_remove(client)

  // This is the only thing that's sent, so there's always room for it. The client may have gone.
  _ = @clients.send(client, as_line(reply))
  @clients.close(client)
}

// A report may be tens of megabytes, so this frees it before the line is copied to be sent.
fn as_line(take reply: Reply) -> Text {
  var line = json.encode(reply)
  line.push('\n')
  line
}
