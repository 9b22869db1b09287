// Sends replies, and remembers them for proofs. What it remembers costs nothing at run time.
import json
import server/listener { Connection }
import ./protocol { Reply }

pub type Transcript { pub readonly replies: ProofOnly<List<Reply>> }

pub fn Transcript.new() -> Transcript {
  claim result.replies.is_empty()

  Transcript { replies: proof_only([]) }
}

pub fn Transcript.send(edit self, edit connection: Connection, reply: Reply) {
  claim before Connection.send(_, line) { json.means(line, reply) }
  claim if succeeds {
    Connection.send.calls.size == 1 and @replies == old @replies + [reply]
  }

  connection.send(reply.line())
  @replies = proof_only(@replies + [reply])
}
