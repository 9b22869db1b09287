// When a connection is closed.
import json
import server/scenarios { checkpoint, send_sigterm, write_bytes }
import ./client { send, with_server }
import ./regions { valley }

test "a line that isn't a request closes the connection" with scenarios {
  line = each(
    valley.replace(`"population":70`, `"population":70,"capacity":0`),
    valley.replace(`"population":70`, `"population":70,"capacity":1000000001`),
    valley.replace(`"population":70`, `"population":70,"capacity":null`),
    "hello",
    valley.replace("seasonal", "seasonnal"),
    valley.replace(`"population":70`, `"population":-70`),
    valley.replace(`"metres":1000`, `"metres":0`),
  )
  with_server(() => {
    reply = write_bytes("a", "{line}\n{valley}\n", 1s)
    expect json.parse(reply.bytes()).at("code").text() == "bad_request"
    expect reply.is_closed()
  })
}

test "a connection is closed after 10 idle minutes, with no reply" with scenarios {
  with_server(() => {
    _ = send("a", valley)
    expect not write_bytes("a", "", 590s).is_closed()
    reply = write_bytes("a", "", 20s)
    expect reply.is_closed() and reply.bytes().is_empty()
  })
}

test "a shutdown doesn't wait for an idle client" with scenarios {
  with_server(() => {
    _ = send("a", valley)
    since = checkpoint()
    send_sigterm()
    expect since.exit_codes() == [0]
    expect checkpoint().at - since.at < 1000
  })
}
