// A scene's comparisons take no time. So these tests take a command's snapshot, let it age on the
// real store, and then carry the command out.
import error
import fake_net
import system { FakeDisk, FakeEnv }
import tasks
import server/saved_state
import server/saved_state_disk
import ./access { Caller, Role }
import ./runners
import ./samples

const tokens: List<(Text, Text)> = [
  ("EDITOR_TOKENS", "eve:token-of-editor-0123456789"),
  ("RUNNER_TOKENS", "ann:token-of-runner-0123456789"),
]

with fake_net, Env = FakeEnv { vars: Map.of_pairs(tokens) }
with Fs, Disk, FileInfo, FileControl = FakeDisk.new()

fn signed_in(role: Role) -> Caller {
  :ok(socket) = Net.listen("127.0.0.1", 0) else panic("the fake network has room")
  access.sign_in(socket, access.tokens_from_env(), role, "token-of-{role.name}-0123456789")
}

fn send_run(name: Name, script: Str) {
  (ann, sent) = (signed_in(:runner).as_runner(), samples.run_of(script))
  var current: RunKey? = none
  _ = runners.run(ann, edit current, :open_run(("s", name)))
  for at, step in sent.steps {
    _ = runners.run(ann, edit current, :add_step(at + 1, step, 1))
  }

  if sent.is_ended() {
    _ = runners.run(ann, edit current, :end_run(sent.steps.size))
  }
}

// The author's run is "a", "r" has lost a row, and "unfinished" has one step so far. There's too
// much for the store to keep in memory.
fn send_study() {
  notes = "note order={"x".repeat(200_000)};".repeat(10)
  save(state => state.add_study("s", samples.tolerance()))
  send_run("a", "{notes} load rows=100; T(load) printed=1")
  send_run("r", "{notes} load rows=99; T(load) printed=1")
  send_run("unfinished", "load rows=100…")
  save(state => state.set_author(("s", "a")))
}

// Returns a snapshot that the store no longer keeps the files for.
fn aged_snapshot() -> Frozen<State> {
  snapshot = database.state()
  send_run("unfinished", "load rows=100; T(load) printed=2")
  database.erase_removed_data()  // This compacts the store.
  expect tasks.sleep(2m) is :woke
  snapshot
}

test "a command that took minutes while a script was sending still gets its reply" {
  with saved_state.Store = saved_state_disk.open_in(database, "data") {
    database.upkeep().run(() => {
      send_study()
      snapshot = aged_snapshot()
      match each("RUNS", "REPORT", "ACCEPT") {
        "RUNS" => expect run_lines(snapshot, "s") == [
          `a (from "ann", 12 steps, ended): the author's run`,
          `r (from "ann", 12 steps, ended): differs, first by lost rows at step 11 "load"`,
          `unfinished (from "ann", 1 step, not ended): incomplete`,
        ]
        "REPORT" => expect report_lines(snapshot, "s", "r", :open, 1)
          .has(`Difference 1 of 1: lost rows at step 11 "load"`)
        else => {
          eve = signed_in(:editor).as_editor()
          expect accept(snapshot, eve, ("s", "r"), :difference(1), "ok")
            == "OK 1: 1 accepted, 0 open"
        }
      }
    })
  }
}

test "a disk that can't be read still fails the command" {
  with saved_state.Store = saved_state_disk.open_in(database, "data") {
    database.upkeep().run(send_study)
  }

  var reopened = saved_state_disk.open_in(database, "data")
  reopened.fail_reads("unfinished")
  with saved_state.Store = edit reopened {
    expect run_lines(database.state(), "s") fails error.Error { status: 503, .. }
  }
}
