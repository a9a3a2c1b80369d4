// These tests run the real main on a simulated network, disk and clock.
import tasks
import server/scenarios { power_loss, start, write_bytes }

with scenarios

fn with_server(scenario: fn()) {
  scenarios.run(main, settings: ["--listen", "127.0.0.1:8090"], scenario)
}

// Sends a request on the named connection, which stays open. Returns the reply, which is empty if
// there wasn't one.
fn send(connection: Str, request: Str) -> Text {
  write_bytes(connection, "{request}\n", 10s).bytes().utf8_lossy().trim_end()
}

test "a study is listed, even after a power failure" {
  with_server(() => {
    expect send("before", "STUDY wages") == "OK"
    power_loss()
    start([])
    expect send("after", "STUDIES") == "OK 1\nwages"
  })
}

test "when two editors add the same study at once, only one succeeds" {
  with_server(() => {
    replies = simulate(only: [], () => tasks.map_index(2, i => send("editor-{i}", "STUDY wages")))
    expect replies.sorted() == ["ERR exists there is already a study wages", "OK"]
  })
}

test "a bad argument is explained, and a line that isn't a command closes the connection" {
  with_server(() => {
    expect send("editor", "STUDIES now") == "ERR bad write STUDIES"
    expect send("editor", "STUDY a/b").starts_with("ERR bad a name is")

    reply = write_bytes("editor", "HELLO\nSTUDY wages\n", 1s)
    expect reply.bytes() == "ERR unknown that isn't a command\n"
    expect reply.is_closed()
    expect send("other", "STUDIES") == "OK 0"
  })
}

test "QUIT closes the connection" {
  with_server(() => {
    reply = write_bytes("editor", "QUIT\n", 1s)
    expect reply.bytes() == "OK\n"
    expect reply.is_closed()
  })
}
