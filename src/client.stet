// Sends one request to the daemon.
import error
import net
import tasks
import ./own_folder
import ./protocol { Reply, Request }

// The daemon replies at once, unless it has been frozen. The status line mustn't freeze with it.
const patience = 2s

pub fn ask(folder: Path, request: Request) -> Reply {
  // Nothing is sent to another user's daemon, or read from one.
  claim before net.Conn.add(to, _) { protocol.is_same_user(to) returned true }
  claim before net.Conn.next(from) { protocol.is_same_user(from) returned true }

  // It sends this request, and returns the reply that it reads.
  claim before net.Conn.add(_, sent) { sent == request.encode() }
  claim if succeeds { last protocol.parse_reply returned some(result) }

  tasks.limit_waits(patience, () => {
    daemon = net.connect_at(own_folder.socket(folder))
    if not protocol.is_same_user(daemon) { fail error.other("it belongs to another user") }
    daemon.add(request.encode())
    var reply = List<u8>()
    while daemon.next() is some(chunk) { reply.extend(chunk) }
    protocol.parse_reply(reply) else fail error.other("its reply was cut off")
  })
}
