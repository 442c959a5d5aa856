// These serve several users at once, over fake sockets.
import fake_net
import streams
import system
import unix { FakeProcess }
import ./fixtures { FakeClient, disk_with_clients, folders, standard }
import ./jobs { JobId }
import ./keeper { Account, Invocation, Order }
import ./store
import ./ulimits

const colleagues = [
  Credentials { process: 50, user: 1000, group: 100 },
  Credentials { process: 60, user: 1001, group: 101 },
  Credentials { process: 70, user: 1002, group: 102 },
]

// Each colleague has one more group, and a soft limit on open files, with their process's number.
fn client_of(peer: Credentials) -> FakeClient {
  FakeClient { peer, umask: "0022", groups: "{peer.process}", open_files: peer.process }
}

with Fs, Disk, FileInfo, FileControl = disk_with_clients(colleagues.map(client_of)),
  Process, ProcessControl = FakeProcess.new(),
  fake_net.Network = fake_net.new_fake_network(fake_net.no_faults),
  Net = fake_net.FakeNet {},
  Sockets = fake_net.FakeSockets {}

type Server { daemon: Daemon, listener: net.Conn }

fn new_server() -> Server {
  folders.prepare(0)
  Server {
    daemon: Daemon {
      jobs: Supervisor.open(folders, standard),
      connections: Conns.new(client_limits),
    },
    listener: net.listen_at(folders.socket()),
  }
}

fn Server.catch_up(edit self) { @daemon.serve_until(Clock.monotonic() + 100ms, @listener) }

fn Server.connect(edit self, peer: Credentials?) -> net.Conn {
  Sockets.peer_credentials.answer_next(if peer is some(known) { :known(known) } else { :unknown })
  connection = net.connect_at(folders.socket())
  @catch_up()
  connection
}

fn reply_on(connection: net.Conn) -> Reply? {
  var lines = streams.LineReader.new(system.no_limit)
  if connection.next_line(edit lines) { json.decode<Reply>(lines.line()) } else { none }
}

fn Server.ask(edit self, peer: Credentials?, request: Str) -> Reply? {
  connection = @connect(peer)
  connection.add("{request}\n")
  @catch_up()
  reply_on(connection)
}

// The command says who submitted it.
fn submission(peer: Credentials) -> Text {
  `{"submit":{"method":"hf","size":5,"invocation":{"words":["USER"],"folder":"/"}}}`.replace(
    "USER",
    "{peer.user}",
  )
}

fn expect_belongs_to(server: Server, id: JobId, peer: Credentials) {
  order = store.load_order(folders, id) else panic("it has no order")
  expect ulimits.of(order.limits, :files).soft == peer.process
  expect order == Order {
    account: Account { user: u32(peer.user), group: u32(peer.group), groups: [u32(peer.process)] },
    invocation: Invocation { words: ["{peer.user}"], folder: "/" },
    limits: order.limits,
  }

  expect server.daemon.jobs.state.queue.waiting.first_where(job => job.id == id)?.owner == peer.user
}

type Colleague = Int where 0 <= it < 3

// This colleague's next bytes arrive.
data Piece { from: Colleague, size: u8 }
type Pieces = List<Piece> where it.size <= 20

test "however colleagues' requests overlap, each job is its own submitter's" (pieces: Pieces) {
  var server = new_server(), connections = List<net.Conn>()
  var unsent = colleagues.map(peer => "{submission(peer)}\n")
  for peer in colleagues { connections.push(server.connect(peer)) }
  for piece in pieces {
    rest = unsent[piece.from]
    size = min(Int(piece.size), rest.size)
    if size > 0 { connections[piece.from].add(rest[..size]) }
    unsent[piece.from] = copy rest[size..]
    server.catch_up()
  }

  for at, rest in unsent {
    if not rest.is_empty() { connections[at].add(rest) }
  }

  server.catch_up()
  for at, peer in colleagues {
    some(:ok(text)) = reply_on(connections[at]) else panic("it wasn't accepted")
    expect_belongs_to(server, text.trim().to_int() else panic("that's no number"), peer)
  }
}

test "a client that hangs up leaves neither its name nor its words to the next" {
  var server = new_server()
  first = server.connect(colleagues[0])
  first.add(submission(colleagues[0]))
  Net.close(first)
  expect server.ask(colleagues[1], submission(colleagues[1])) == :ok("1\n")
  expect_belongs_to(server, 1, colleagues[1])
  expect server.daemon.clients.is_empty()
}

test "a client that the kernel can't name gets nothing" {
  var server = new_server()
  expect reply_on(server.connect(none)) is none
  expect server.daemon.clients.is_empty()
}

test "a job is canceled by its owner, root or the daemon's user, and not by a colleague" {
  (own_user, user, may) = each(
    (0, 1000, true),
    (0, 0, true),
    (0, 1001, false),
    (1000, 0, true),
    (1001, 1001, true),
    (1001, 1002, false),
  )
  var server = new_server()
  _ = server.ask(colleagues[0], submission(colleagues[0]))
  Process.own_user = own_user
  reply = server.ask(Credentials { process: 80, user, group: 0 }, `{"cancel":1}`)
  expect reply == if may { Reply.ok("") } else { :refused("job 1 is someone else's") }
  expect server.daemon.jobs.state.queue.waiting.is_empty() == may
}
