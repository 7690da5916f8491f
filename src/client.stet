// Sends one request to the daemon.
import error
import net
import tasks
import ./protocol { Reply, Request }

// The daemon replies at once, unless it has been frozen. The status line mustn't freeze with it.
const patience = 2s

pub fn ask(folder: Path, request: Request) -> Reply {
  tasks.limit_waits(patience, () => {
    daemon = net.connect_at("{folder}/socket")
    if not protocol.is_same_user(daemon) { fail error.other("it belongs to another user") }
    daemon.add(request.encode())
    var reply = List<u8>()
    while daemon.next() is some(chunk) { reply.extend(chunk) }
    protocol.parse_reply(reply) else fail error.other("its reply was cut off")
  })
}
