// The daemon's loop, which takes turns between its clients and its rounds. It has no way of
// shutting down other than being killed, which leaves the jobs running for the next daemon to find.
import conns { Conns }
import error
import file_details
import io
import json
import net
import serving
import sockets { Credentials }
import tasks
import unix
import ./launcher { Keepers, Launcher }
import ./layout { Layout }
import ./policy { Policy }
import ./protocol { Reply, max_request_bytes }
import ./requests
import ./supervisor { Supervisor }
import ./units { memory_text }

const client_limits = conns.Limits {
  max_unsent_bytes: 1 << 20,
  max_connections: 64,
  idle_timeout: 10s,
  write_timeout: 10s,
}

// A client whose request hasn't all arrived.
data Client { peer: Credentials, received: List<u8> = [] }

type Daemon {
  jobs: Supervisor,
  connections: Conns<Int>,
  clients: Map<Int, Client> = Map(),
  next_key: Int = 0,
}

pub fn serve(folders: Layout, rules: Policy) {
  folders.prepare(Process.user())
  _lock = io.lock(folders.lock(), 0s) catch io.Error { reason: :busy, .. } {
    fail error.other("another daemon is using {folders.top.display()}")
  }

  // Log lines that nobody reads are dropped, since waiting would leave the memory unguarded.
  _serving = serving.begin()
  var daemon = Daemon {
    jobs: Supervisor.open(folders, rules),
    connections: Conns.new(client_limits),
  }

  listener = net.listen_at(folders.socket())
  file_details.chmod(folders.socket(), 0o666)
  Log.line("serving, with a budget of {memory_text(rules.budget)}")
  with Keepers = Launcher.new(folders) {
    while not tasks.is_canceled() {
      daemon.jobs.round()
      daemon.serve_until(Clock.monotonic() + rules.interval, listener)
    }
  }
}

// However busy the clients are, this returns in time for the next round.
fn Daemon.serve_until(edit self, deadline: MonotonicTime, listener: net.Conn) {
  while Clock.monotonic() < deadline and not tasks.is_canceled() {
    if take @connections.next() is some(event) {
      @handle(event)
    } else {
      tasks.limit_waits(deadline - Clock.monotonic(), () => @connections.wait_and_accept([
        listener.id(),
      ]))
    }
  }
}

fn Daemon.handle(edit self, take event: conns.Event<Int>) {
  match take event {
    :accepted(connection, _) => @welcome(connection)
    :data(key, bytes) => @receive(key, bytes)
    :read_closed(key) => @connections.close(key)
    :closed(key, _) => _ = @clients.swap_remove(key)
    :writable(_) => {}
  }
}

fn Daemon.welcome(edit self, take connection: net.Conn) {
  // A client is whoever the kernel says has connected, and no other client is changed.
  claim every key, client in @clients {
    (old @clients).get(key) == client
      or (key == old @next_key + 1
        and client.received.is_empty()
        and Sockets.peer_credentials(_) returned :known(client.peer))
  }

  :known(peer) = Sockets.peer_credentials(connection) else return
  @next_key += 1
  if @connections.add(@next_key, connection) { @clients[@next_key] = Client { peer } }
}

fn Daemon.receive(edit self, key: Int, bytes: [u8]) {
  // A request is answered in the name of the client that sent all of it.
  claim before requests.answer(_, peer, line) {
    (old @clients).get(key) is some(client)
      and peer == client.peer
      and line == client.received + bytes.cut('\n').0
  }

  // No client's name changes, and nobody else gets these bytes.
  claim every other, client in @clients {
    (old @clients).get(other) is some(before)
      and client.peer == before.peer
      and (other == key or client == before)
  }

  edit client = @clients.get(key) else return
  (part, after_line) = bytes.cut('\n')
  client.received.extend(part)
  if client.received.size > max_request_bytes {
    @reply(key, :refused("the request is too large"))
  } else if after_line is not none {
    answer = requests.answer(edit @jobs, client.peer, client.received)
    @reply(key, answer)
  }
}

fn Daemon.reply(edit self, key: Int, reply: Reply) {
  _ = @clients.swap_remove(key)

  // A first send is always queued, unless the client has gone.
  _ = @connections.send(key, "{json.encode(reply)}\n")
  @connections.close(key)
}
