// These tests run the real main on a simulated network and clock.
import tasks
import server/scenarios { checkpoint, send_sigterm, write_bytes }

with scenarios

fn with_server(scenario: fn()) {
  scenarios.run(main, settings: ["--listen", "127.0.0.1:8090"], scenario)
}

// Sends a request on the named connection, which stays open, and returns the reply.
fn send(connection: Str, request: Str) -> Text {
  write_bytes(connection, "{request}\n", 1s).bytes().utf8_lossy().trim_end()
}

test "the chambers are listed with their delays" {
  with_server(() => {
    lines = send("a", "CHAMBERS").lines()
    expect lines[0] == "OK 8"
    expect lines[8] == "p8 volume_ml=4000 area_cm2=318 tube_m=100 delay=50 limit=300"
  })
}

test "a line that isn't a command closes the connection, and bad arguments don't" {
  with_server(() => {
    expect send("a", "CHAMBERS please") == "ERR args those aren't that command's arguments"
    reply = write_bytes("a", "HELLO\nCHAMBERS\n", 1s)
    expect reply.bytes() == "ERR unknown there's no such command\n"
    expect reply.is_closed()
  })
}

test "a line that's too long closes the connection" {
  with_server(() => {
    reply = write_bytes("a", "x".repeat(5_000), 1s)
    expect reply.bytes() == "ERR long a line has at most 4096 bytes\n"
    expect reply.is_closed()
  })
}

test "a shutdown doesn't wait for an idle caller" {
  with_server(() => {
    expect send("a", "CHAMBERS").starts_with("OK")
    since = checkpoint()
    send_sigterm()
    expect since.exit_codes() == [0]
    expect checkpoint().at - since.at < 1000
  })
}

test "when one caller closes the last valve as another starts the pump, one is refused" {
  with_server(() => {
    expect send("a", "PUMP OFF") == "OK"
    replies =
      simulate(only: [], () => tasks.map(["VALVE p1 CLOSE", "PUMP ON"], line => send(line, line)))
    expect replies.count(reply => reply == "OK") == 1
    expect not send("a", "STATUS").contains("valve=- pump=on")
  })
}
