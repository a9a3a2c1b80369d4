// These tests run the real main on a simulated network, disk and clock.
import tasks
import server/scenarios { power_loss, start, wait, write_bytes }

with scenarios

fn with_server(scenario: fn()) {
  settings = [
    "--listen",
    "127.0.0.1:8090",
    "EDITOR_TOKENS=eve:token-of-eve-0123456789",
    "RUNNER_TOKENS=ann:token-of-ann-0123456789,bo:token-of-bo-0123456789",
  ]
  scenarios.run(main, settings: settings, scenario)
}

// Sends a request on the named connection, which stays open. Returns the reply, which is empty if
// there wasn't one.
fn send(connection: Str, request: Str) -> Text {
  write_bytes(connection, "{request}\n", 10s).bytes().utf8_lossy().trim_end()
}

// Sends a request, and expects that the server closes the connection after its reply.
fn last_reply(connection: Str, request: Str) -> Text {
  reply = write_bytes(connection, "{request}\n", 10s)
  expect reply.is_closed()
  reply.bytes().utf8_lossy().trim_end()
}

fn sign_in_editor(connection: Str) {
  expect send(connection, "EDITOR token-of-eve-0123456789") == "OK eve"
}

fn sign_in_runner(connection: Str, name: Str) {
  expect send(connection, "RUNNER token-of-{name}-0123456789") == "OK {name}"
}

// ## Connections

test "nothing runs without a token of the right kind" {
  with_server(() => {
    for i, first_line in ["STUDY wages 0 0", "EDITOR wrong", "EDITOR token-of-ann-0123456789", ""] {
      reply = last_reply("stranger-{i}", "{first_line}\nSTUDY wages 0 0")
      expect reply.starts_with("ERR denied") and reply.lines().size == 1
    }

    sign_in_runner("runner", "ann")
    expect last_reply("runner", "STUDY wages 0 0") == "ERR denied only an editor may do that"

    sign_in_editor("editor")
    expect send("editor", "STUDIES") == "OK 0"
  })
}

test "a stranger can't stay silent for long, but someone who has signed in can" {
  with_server(() => {
    sign_in_editor("editor")
    expect write_bytes("stranger", "", 1m).is_closed()
    wait(2h, jumps: 4)
    expect send("editor", "STUDIES") == "OK 0"
  })
}

test "a bad argument is explained, and a line that isn't a command closes the connection" {
  with_server(() => {
    sign_in_editor("editor")
    expect send("editor", "STUDIES now") == "ERR bad write STUDIES"
    expect send("editor", "STUDY a/b 0 0").starts_with("ERR bad a name is")
    expect send("editor", "STUDY wages -1 0").starts_with("ERR bad a tolerance is")
    expect send("editor", "TOLERANCE wages 0 0") == "ERR missing there is no study wages"
    expect last_reply("editor", "HELLO\nSTUDY wages 0 0") == "ERR unknown that isn't a command"

    sign_in_editor("other")
    expect send("other", "STUDIES") == "OK 0"
    expect last_reply("other", "QUIT") == "OK"
  })
}

// ## Studies

test "a study is listed, even after a power failure" {
  with_server(() => {
    sign_in_editor("before")
    expect send("before", "STUDY wages 0 0") == "OK"
    expect send("before", "TOLERANCE wages 1e-9 0.001") == "OK"
    power_loss()
    start([])
    sign_in_editor("after")
    expect send("after", "STUDIES") == "OK 1\nwages: absolute 1e-9, relative 0.001"
  })
}

test "when two editors add the same study at once, only one succeeds" {
  with_server(() => {
    for i in 0..2 { sign_in_editor("editor-{i}") }
    replies =
      simulate(only: [], () => tasks.map_index(2, i => send("editor-{i}", "STUDY wages 0 0")))
    expect replies.sorted() == ["ERR exists there is already a study wages", "OK"]
  })
}
