// These tests run the real main on a simulated network, disk and clock.
import tasks
import server/scenarios { close, kill, power_loss, start, wait, write_bytes, write_bytes_until }
import ./samples { headings }

with scenarios

// ## Helpers

fn with_server(scenario: fn()) {
  settings = [
    "--listen",
    "127.0.0.1:8090",
    "EDITOR_TOKENS=eve:token-of-eve-0123456789,max:token-of-max-0123456789",
    "RUNNER_TOKENS=ann:token-of-ann-0123456789,bo:token-of-bo-0123456789",
  ]
  scenarios.run(main, settings: settings, scenario)
}

// Sends a request on the named connection, which stays open. Returns the reply, which is empty if
// there wasn't one.
fn send(connection: Str, request: Str) -> Text {
  write_bytes(connection, "{request}\n", 10s).bytes().utf8_lossy().trim_end()
}

// Sends a request, and expects that the server closes the connection after its reply.
fn last_reply(connection: Str, request: Str) -> Text {
  reply = write_bytes(connection, "{request}\n", 10s)
  expect reply.is_closed()
  reply.bytes().utf8_lossy().trim_end()
}

fn sign_in_editor(connection: Str, name: Str = "eve") {
  expect send(connection, "EDITOR token-of-{name}-0123456789") == "OK {name}"
}

fn sign_in_runner(connection: Str, name: Str) {
  expect send(connection, "RUNNER token-of-{name}-0123456789") == "OK {name}"
}

// Returns the first two words of eve's reply, such as "ERR missing".
fn code_for(request: Str) -> Text { send("eve", request).words_n(3)[..2].join(" ") }

// Has eve and max each send a request at the same time, and returns their replies.
fn at_once(by_eve: Str, by_max: Str) -> (Text, Text) {
  simulate(only: [], () => tasks.all(() => send("eve", by_eve), () => send("max", by_max)))
}

const editor_names: List<Text> = ["eve", "max"]

// Signs each editor in, on a connection that has their name.
fn sign_in_editors() {
  for name in editor_names { sign_in_editor(name, name) }
}

type Failure = kill | power_loss

// The editors connect and sign in again.
fn restart_after(failure: Failure) {
  match failure {
    :kill => kill()
    :power_loss => power_loss()
  }

  start([])
  for name in editor_names { close(name) }
  sign_in_editors()
}

// The editors are signed in, and have added the study "s".
fn with_study(scenario: fn()) {
  with_server(() => {
    sign_in_editors()
    expect send("eve", "STUDY s 0.01 0") == "OK"
    scenario()
  })
}

// The study also has the author's run, "a".
fn with_author_run(steps: [Text], ends: Bool = true, scenario: fn()) {
  with_study(() => {
    send_run("a", steps, ends)
    expect send("eve", "AUTHOR s a") == "OK"
    scenario()
  })
}

// Signs in as a runner, opens a run of the study, and returns the reply.
fn open_run(connection: Str, runner: Str, run: Str) -> Text {
  sign_in_runner(connection, runner)
  send(connection, "RUN s {run}")
}

// Sends a new run, on a connection that has the run's name.
fn send_run(run: Str, steps: [Text], ends: Bool = true, runner: Str = "ann") {
  sign_in_runner(run, runner)
  var request = "RUN s {run}\n", expected = "OK 0\n"
  for i, step in steps {
    request.add("STEP {i + 1} {step}\n")
    expected.add("OK {i + 1}\n")
  }

  // The server holds its replies back while it has more steps to save.
  replies = write_bytes_until(run, request, 1m, it => it.bytes().size >= expected.size)
  expect replies.bytes().utf8_lossy() == expected
  if ends { expect send(run, "END {steps.size}") == "OK" }
}

// Returns the lines of a report, from its verdict on.
fn report_of(arguments: Str) -> List<Text> {
  send("eve", "REPORT s {arguments}").lines()[3..].map(line => Text(line))
}

// Returns a run's line in RUNS.
fn line_of(run: Str) -> Text {
  listed = send("eve", "RUNS s")
  Text(listed.lines().first_where(it => it.starts_with("{run} (")) else panic("it's listed"))
}

// Returns what RUNS says of a run, after its name and its progress.
fn outcome_of(run: Str) -> Text {
  Text(line_of(run).cut_text("): ").1 else panic("it has an outcome"))
}

// ## Connections

test "nothing runs without a token of the right kind" {
  with_server(() => {
    for i, first_line in ["STUDY s 0 0", "EDITOR wrong", "EDITOR token-of-ann-0123456789", ""] {
      reply = last_reply("stranger-{i}", "{first_line}\nSTUDY s 0 0")
      expect reply.starts_with("ERR denied") and reply.lines().size == 1
    }

    sign_in_runner("runner", "ann")
    expect last_reply("runner", "STUDY s 0 0") == "ERR denied only an editor may do that"

    sign_in_editor("eve")
    expect send("eve", "STUDIES") == "OK 0"
  })
}

test "the server doesn't start if a runner's token is also an editor's" {
  settings = [
    "EDITOR_TOKENS=eve:token-of-eve-0123456789", "RUNNER_TOKENS=ann:token-of-eve-0123456789",
  ]
  scenarios.run(main, autostart: false, settings: settings, () => {
    ended = scenarios.run_command("--listen 127.0.0.1:8090")
    expect ended.exit_code == 2 and ended.stderr.contains("have a token in common")
  })
}

test "a stranger can't stay silent for long, but someone who has signed in can" {
  with_server(() => {
    sign_in_editor("eve")
    expect write_bytes("stranger", "", 1m).is_closed()
    wait(2h, jumps: 4)
    expect send("eve", "STUDIES") == "OK 0"
  })
}

test "a bad argument is explained, and a line that isn't a command closes the connection" {
  with_server(() => {
    sign_in_editor("eve")
    expect send("eve", "STUDIES now") == "ERR bad write STUDIES"
    expect send("eve", "STUDY a/b 0 0").starts_with("ERR bad a name is")
    expect send("eve", "STUDY s -1 0").starts_with("ERR bad a tolerance is")
    expect send("eve", "TOLERANCE s 0 0") == "ERR missing there is no study s"
    expect last_reply("eve", "HELLO\nSTUDY s 0 0") == "ERR unknown that isn't a command"

    sign_in_editor("other")
    expect send("other", "STUDIES") == "OK 0"
    expect last_reply("other", "QUIT") == "OK"
  })
}

test "a negative number is a bad argument, and a line that isn't UTF-8 closes the connection" {
  with_server(() => {
    sign_in_editor("eve")
    expect send("eve", "STUDY a 0.01 0") == "OK"
    expect send("eve", "WITHDRAW a r -1") == "ERR bad a number is written in digits"

    reply = write_bytes("eve", concat(["STUDIES", [0xff], "\n"]), 10s)
    expect reply.bytes().utf8_lossy() == "ERR unknown a line has to be UTF-8\n"
      and reply.is_closed()
  })
}

// ## Studies

test "studies are listed by name, with capitals first" {
  with_server(() => {
    sign_in_editor("eve")
    for name in ["b", "a", "B"] { expect send("eve", "STUDY {name} 0.01 0") == "OK" }
    expect send("eve", "STUDIES") == """
      OK 3
      B: absolute 0.01, relative 0
      a: absolute 0.01, relative 0
      b: absolute 0.01, relative 0
      """
  })
}

test "a study is listed, even after a power failure" {
  with_server(() => {
    sign_in_editors()
    expect send("eve", "STUDY s 0 0") == "OK"
    expect send("eve", "TOLERANCE s 1e-9 0.001") == "OK"
    restart_after(:power_loss)
    expect send("eve", "STUDIES") == "OK 1\ns: absolute 1e-9, relative 0.001"
  })
}

test "when two editors add the same study at once, only one succeeds" {
  with_server(() => {
    sign_in_editors()
    (eve, max) = at_once("STUDY s 0 0", "STUDY s 0 0")
    expect [eve, max].sorted() == ["ERR exists there is already a study s", "OK"]
  })
}

// ## Sending runs

const load = `{"name":"load","rows":100}`
const clean = `{"name":"clean","inputs":["load"],"rows":90}`

test "steps have to come in order, and read only what earlier steps made" {
  with_study(() => {
    expect open_run("script", "ann", "linux") == "OK 0"
    expect send("script", "STEP {each(0, 2)} {load}") == "ERR order the next step is 1"
    expect send("script", "STEP 1 {clean}") == `ERR missing no earlier step made the input "load"`
    expect send("script", "STEP 1 {load}\nSTEP 2 {clean}\nEND 2") == "OK 1\nOK 2\nOK"
  })
}

test "an input goes by the name of a result of the same run" {
  with_study(() => {
    send_run("mac", [load], ends: false)
    send_run("linux", [`{"name":"load","output":"raw","rows":100}`], ends: false)
    expect send("linux", "STEP 2 {clean}") == `ERR missing no earlier step made the input "load"`
    expect send("linux", "STEP 2 {clean.replace("load", "raw")}") == "OK 2"
  })
}

test "a run with a refused step can't be ended" {
  with_study(() => {
    expect open_run("script", "ann", "linux") == "OK 0"
    expect send("script", "STEP 1 {load}") == "OK 1"
    expect send("script", `STEP 2 {"name":"clean","row":90}`).starts_with("ERR bad")
    expect send("script", "END 2") == "ERR order 1 steps are saved, and not 2"
  })
}

test "a run can be sent again, but not changed, and not extended once it has ended" {
  with_study(() => {
    for connection in ["first", "again"] {
      expect open_run(connection, "ann", "linux")
        == if connection == "first" { "OK 0" } else { "OK 1" }
      expect send(connection, "STEP 1 {load}\nEND 1") == "OK 1\nOK"
    }

    expect last_reply("first", "STEP 2 {clean}") == "ERR conflict the run ended at step 1"
    expect last_reply("again", `STEP 1 {"name":"load","rows":99}`)
      == "ERR conflict step 1 was saved with other contents"
  })
}

test "only the runner who began a run can add to it" {
  with_study(() => {
    expect open_run("ann", "ann", "linux") == "OK 0"
    expect open_run("bo", "bo", "linux") == "ERR denied linux is another runner's run"
    expect last_reply("eve", "RUN s linux") == "ERR denied only a runner may do that"
  })
}

test "after a refused RUN, steps don't go to the previous run" {
  with_study(() => {
    expect open_run("script", "ann", "linux") == "OK 0"
    expect send("script", each("RUN prices linux", "RUN s my mac", "RUN s a/b")).starts_with("ERR")
    expect send("script", "STEP 1 {load}") == "ERR order send RUN first"
  })
}

test "when two machines send different steps under one name, only one carries on" {
  with_study(() => {
    for i in 0..2 { expect open_run("machine-{i}", "ann", "linux") == "OK 0" }
    replies = simulate(only: [], () => tasks.map_index(2, i => {
      send("machine-{i}", "STEP 1 \{\"name\":\"load\",\"rows\":{i}}\nSTEP 2 {clean}")
    }))

    expect replies.sorted() == ["ERR conflict step 1 was saved with other contents", "OK 1\nOK 2"]
  })
}

// This runs many times, with a crash, a power loss, a full disk or a failed sync at each write.
test "whatever fails, a confirmed step is kept, and the run can be finished" {
  with_study(() => {
    expect open_run("before", "ann", "linux") == "OK 0"
    reply = simulate(() => send("before", "STEP 1 {load}"))

    saved = open_run("after", "ann", "linux")
    expect saved == "OK 1" or (saved == "OK 0" and reply != "OK 1")
    expect send("after", "STEP 1 {load}\nSTEP 2 {clean}\nEND 2") == "OK 1\nOK 2\nOK"
  })
}

// ## Reports

const table_one = `{"name":"Table 1","inputs":["clean"],"printed":"0.12"}`
const three_steps: List<Text> = [load, clean, table_one]

test "an editor reads where each rerun parted, even after a power failure" {
  with_author_run(three_steps, () => {
    send_run("linux", three_steps, runner: "bo")
    send_run(
      "mac",
      [load, clean.replace("90", "88"), table_one.replace("0.12", "0.13")],
      runner: "bo",
    )
    send_run("windows", [load], ends: false, runner: "bo")
    restart_after(:power_loss)

    expect send("eve", "RUNS s") == """
      OK 4
      a (from "ann", 3 steps, ended): the author's run
      linux (from "bo", 3 steps, ended): agrees in full
      mac (from "bo", 3 steps, ended): differs, first by lost rows at step 2 "clean"; 1 figure printed differently
      windows (from "bo", 1 step, not ended): incomplete
      """
    expect send("eve", "REPORT s mac") == """
      OK 10
      Study s: absolute 0.01, relative 0
      Rerun mac, against the author's run a
      Verdict: differs
      Steps: 3 paired, 0 only the author's, 0 only the rerun's
      Figures: 1 printed differently, 0 printed the same, 0 not produced
      Difference 1 of 1: lost rows at step 2 "clean"
        Origin: step 2 "clean", which is the rerun's step 2
          lost rows: rows 90 -> 88
        Reaches 1 published figure
          step 3 "Table 1": printed digits change, "0.12" -> "0.13"
      """
  })
}

test "a report lists a step's changes by their kinds, and has the first in its heading" {
  author = `{"name":"T","counts":{"n":3},"texts":{"s":"NY"},`
    + `"decimals":{"b":"NaN","m":1},"printed":"1"}`
  rerun = `{"name":"T","rows":5,"counts":{"n":4},"texts":{"s":"ny"},`
    + `"decimals":{"b":null,"m":1.005},"printed":"2"}`
  with_author_run([author], () => {
    send_run("r", [rerun])
    expect report_of("r")[3..].join("\n") == """
      Difference 1 of 1: changed count at step 1 "T"
        Origin: step 1 "T", which is the rerun's step 1
          changed count: "n" 3 -> 4
          changed text: "s" "NY" -> "ny"
          beyond tolerance: "b" NaN -> NA
          changed printed digits: printed "1" -> "2"
          reported by one run only: rows (absent) -> 5
          rounding noise: "m" 1 -> 1.005
        Reaches 1 published figure
          step 1 "T": printed digits change, "1" -> "2"
      """
  })
}

test "each study has its own runs, author and tolerance" {
  with_author_run(three_steps, () => {
    send_run("linux", three_steps, runner: "bo")
    expect send("eve", "STUDY s2 1 0") == "OK"
    for run, b in Map.of_pairs([("linux", 1), ("mac", 2)]) {
      step = "\{\"name\":\"fit\",\"decimals\":\{\"b\":{b}},\"printed\":\"1\"}"
      expect send("a", "RUN s2 {run}\nSTEP 1 {step}\nEND 1") == "OK 0\nOK 1\nOK"
    }

    expect send("eve", "AUTHOR s2 linux") == "OK"
    expect send("eve", "RUNS s2") == """
      OK 2
      linux (from "ann", 1 step, ended): the author's run
      mac (from "ann", 1 step, ended): agrees in full
      """
    expect send("eve", "RUNS s") == """
      OK 2
      a (from "ann", 3 steps, ended): the author's run
      linux (from "bo", 3 steps, ended): agrees in full
      """
  })
}

test "a runner can't read results, or choose the author's run" {
  with_author_run(three_steps, () => {
    request = each("REPORT s a", "RUNS s", "AUTHOR s a", "STUDIES")
    expect last_reply("a", request) == "ERR denied only an editor may do that"
  })
}

test "a script that drops its connection doesn't agree until it comes back and ends" {
  with_author_run(three_steps, () => {
    send_run("linux", three_steps, ends: false, runner: "bo")
    _ = write_bytes("linux", "END 3", 1s)  // The line is cut off before its newline.
    close("linux")
    expect report_of("linux")[0] == "Verdict: incomplete"

    expect open_run("again", "bo", "linux") == "OK 3"
    expect send("again", "END 3") == "OK"
    expect report_of("linux")[0] == "Verdict: agrees in full"
  })
}

test "a report goes by the tolerance that is stated now" {
  with_author_run([`{"name":"fit","decimals":{"b":1},"printed":"1.0"}`], () => {
    send_run("linux", [`{"name":"fit","decimals":{"b":1.1},"printed":"1.0"}`], runner: "bo")
    expect report_of("linux")[0] == "Verdict: differs"
    expect send("eve", "TOLERANCE s 0 0.1") == "OK"
    expect report_of("linux")[0] == "Verdict: agrees in full"
  })
}

test "a report needs the author's run and a rerun" {
  with_study(() => {
    send_run("a", [], ends: false)
    expect send("a", "END 0") == "ERR order a run needs a step before it can end"
    expect send("eve", "REPORT s linux") == "ERR order mark the author's run with AUTHOR first"
    expect send("eve", "RUNS s").ends_with("no run is marked as the author's")
    expect send("eve", "AUTHOR s linux") == "ERR missing there is no run linux of s"
    expect send("eve", "AUTHOR s a") == "OK"
    expect send("eve", "REPORT s linux") == "ERR missing there is no run linux of s"
    expect send("eve", "REPORT s a").starts_with("ERR bad a is the author's")
    expect send("eve", "REPORT s linux 0") == "ERR bad differences are numbered from 1"
  })
}

test "editors who read while a script sends never see it agree too soon" {
  with_author_run(three_steps, () => {
    send_run("linux", [load], ends: false, runner: "bo")
    for i in 0..3 { sign_in_editor("reader-{i}") }
    (_, reports) = simulate(
      only: [],
      () => tasks.all(
        () => send("linux", "STEP 2 {clean}\nSTEP 3 {table_one}\nEND 3"),
        () => tasks.map_index(3, i => send("reader-{i}", "REPORT s linux")),
      ),
    )
    for report in reports {
      is_whole = report.contains("Steps: 3 paired") and not report.contains("ended early")
      expect report.contains(
        if is_whole { "Verdict: agrees in full" } else { "Verdict: incomplete" }
      )
    }
  })
}

test "a rerun doesn't agree with an author's run that said END too soon" {
  counted = `{"name":"load","rows":100,"printed":"100"}`
  with_author_run([counted], () => {
    send_run("linux", [counted, clean, table_one], runner: "bo")
    expect send("eve", "RUNS s").contains(`linux (from "bo", 3 steps, ended): incomplete`)
    expect send("eve", "REPORT s linux").ends_with("0 not produced, 1 only the rerun's")
  })
}

test "a rerun doesn't agree with a saved author's run that ran its closing step but no figure" {
  closing = `{"name":"close","rows":0}`
  with_author_run([load, closing], () => {
    send_run("linux", [load, clean, closing], runner: "bo")
    restart_after(:power_loss)

    expect send("eve", "RUNS s").contains(`linux (from "bo", 3 steps, ended): incomplete`)
    expect send("eve", "REPORT s linux").contains("""
      Verdict: incomplete
      The author's run has no published figure, so it may have stopped short
      """)
  })
}

test "when two runners begin the same run at once, only one can add to it" {
  with_study(() => {
    names = ["ann", "bo"]
    for name in names { sign_in_runner(name, name) }
    replies =
      simulate(only: [], () => tasks.map(names, name => send(name, "RUN s x\nSTEP 1 {load}")))
    expect replies.sorted() == ["ERR denied x is another runner's run", "OK 0\nOK 1"]

    winner = if replies[0].starts_with("OK") { "ann" } else { "bo" }
    expect send("eve", "RUNS s").contains("x (from \"{winner}\", 1 step, not ended)")
  })
}

// ## Accepting differences

// A bootstrap, in which each draw has the mean of its number followed by `fraction`.
fn bootstrap(fraction: Str, draws: Size = 3) -> List<Text> {
  numbers = List.filled_by(draws, i => "{i + 1}")
  draw = `{"name":"draw","iteration":"#","inputs":["load"],"output":"b#","rows":100,`
    + `"decimals":{"m":#~}}`
  se = `{"name":"se","inputs":[#],"decimals":{"s":0.41}}`
  [Text(load)] + numbers.map(n => draw.replace("#", n).replace("~", fraction)) + [
    se.replace("#", numbers.map(n => "\"b{n}\"").join(",")),
    Text(`{"name":"T1","inputs":["se"],"printed":"0.4"}`),
    Text(`{"name":"T2","inputs":["load"],"printed":"100"}`),
  ]
}

fn plain_rerun() -> List<Text> { bootstrap(".5") }

// Its standard error moves far enough to change a printed digit.
fn reprinted_rerun() -> List<Text> {
  plain_rerun().map(step => step.replace("0.41", "0.46").replace(`"0.4"`, `"0.5"`))
}

fn with_rerun(steps: [Text], scenario: fn()) {
  with_author_run(bootstrap(""), () => {
    send_run("r", steps)
    scenario()
  })
}

const held_open = "  Open until its changed figures are accepted"

test "one acceptance covers a bootstrap, in that rerun alone, even after the server is killed" {
  with_rerun(plain_rerun(), () => {
    before = report_of("r")
    expect report_of("r ALL") == before
    expect send("eve", "ACCEPT s r DIFFERENCE 2 Other seed") == "OK 1: 3 accepted, 0 open"
    send_run("r2", plain_rerun())
    if each(false, true) { restart_after(:kill) }

    expect report_of("r").join("\n") == """
      Verdict: accepted with differences
      Steps: 7 paired, 0 only the author's, 0 only the rerun's
      Figures: 0 printed differently, 2 printed the same, 0 not produced
      Accepted: 3 of 3 differences, 0 of 0 changed figures
      """
    all = report_of("r ALL")
    expect all[4]
      == `Difference 1 of 3: beyond tolerance at step 2 "draw" (iteration "1") (accepted)`
    expect all
      == report_of("r") + before[3..].map(line => {
        if line.starts_with("Difference") { "{line} (accepted)" } else { line }
      })

    expect outcome_of("r") == "accepted with differences"
    expect report_of("r2") == before and outcome_of("r2").starts_with("differs")
  })
}

test "a draw that also lost a row stays open" {
  var steps = plain_rerun()
  steps[2] = steps[2].replace("100", "99")
  with_rerun(steps, () => {
    expect send("eve", "ACCEPT s r DIFFERENCE 1 Other seed") == "OK 1: 2 accepted, 1 open"
    report = report_of("r")
    expect report[0] == "Verdict: differs"
    expect report[3] == "Accepted: 2 of 3 differences, 0 of 0 changed figures"
    expect headings(report) == [`Difference 2 of 3: lost rows at step 3 "draw" (iteration "2")`]
    expect outcome_of("r") == `differs, first by lost rows at step 3 "draw" (iteration "2")`
  })
}

test "accepting a lost row doesn't accept a fit on data that wasn't cleaned" {
  author: List<Text> = [
    `{"name":"load","output":"d","rows":1000}`,
    `{"name":"clean","inputs":["d"],"output":"d","rows":500}`,
    `{"name":"fit","inputs":["d"],"decimals":{"b":1.5}}`,
    `{"name":"T","inputs":["fit"],"printed":"1.5"}`,
  ]
  with_author_run(author, () => {
    send_run("r", [
      author[0].replace("1000", "999"),
      author[2].replace("1.5", "1.52"),
      author[1].replace("500", "499"),
      author[3],
    ])
    expect send("eve", "ACCEPT s r DIFFERENCE 1 ok") == "OK 1: 1 accepted, 1 open"
    expect outcome_of("r") == `differs, first by other inputs at step 3 "fit"`
  })
}

test "accepting a small loss also accepts a large one that follows it, which has no Later line" {
  author: List<Text> = [
    `{"name":"load","rows":1000}`,
    `{"name":"merge","inputs":["load"],"rows":1000}`,
    `{"name":"T","inputs":["merge"],"printed":"1"}`,
  ]
  with_author_run(author, () => {
    send_run("r", [author[0].replace("1000", "998"), author[1].replace("1000", "500"), author[2]])
    report = report_of("r")
    expect headings(report) == [`Difference 1 of 1: lost rows at step 1 "load"`]
    expect not report.any(line => line.contains("Later"))
    expect send("eve", "ACCEPT s r DIFFERENCE 1 ok") == "OK 1: 1 accepted, 0 open"
    expect outcome_of("r") == "accepted with differences"
  })
}

// Each turn has a step that nothing reads.
fn solver(turns: Size) -> List<Text> {
  var steps: List<Text> = [`{"name":"load","output":"x","decimals":{"b":1}}`]
  for _ in 0..turns {
    steps.push(`{"name":"iter","inputs":["x"],"output":"x","decimals":{"b":1}}`)
    steps.push(`{"name":"ll","inputs":["x"],"decimals":{"v":5}}`)
  }

  steps.push(`{"name":"T","inputs":["x"],"printed":"1"}`)
  steps
}

test "a solver that converges a turn sooner is incomplete, and has no difference to accept" {
  with_author_run(solver(3), () => {
    send_run("r", solver(2))
    report = report_of("r")
    expect report[0] == "Verdict: incomplete" and report.has(`Not rerun: 1 step, first step 7 "ll"`)
    expect send("eve", "ACCEPT s r DIFFERENCE 1 ok") == "ERR missing there is no difference 1"
  })
}

test "a changed figure needs an acceptance of its own, and each is withdrawn by itself" {
  with_rerun(reprinted_rerun(), () => {
    expect send("eve", "ACCEPT s r DIFFERENCE 1 Other seed") == "OK 1: 0 accepted, 3 open"
    report = report_of("r")
    expect report[0] == "Verdict: differs" and report.count(line => line == held_open) == 3

    expect send("eve", "ACCEPT s r FIGURE 6 Last digit") == "OK 2: 3 accepted, 0 open"
    expect report_of("r").has("Accepted: 3 of 3 differences, 1 of 1 changed figure")
    expect outcome_of("r") == "accepted with differences; 1 figure printed differently"
    expect send("eve", "ACCEPT s r FIGURE 6 Again").starts_with("ERR exists")

    expect send("max", "WITHDRAW s r 1") == "OK" and send("eve", "WITHDRAW s r 1") == "OK"
    after = report_of("r")
    expect after[0] == "Verdict: differs"
    expect after[3] == "Accepted: 0 of 3 differences, 1 of 1 changed figure"
    expect headings(after).size == 3 and not after.has(held_open)
    expect send("eve", "ACCEPTANCES s r") == """
      OK 2
      1: beyond tolerance at "draw", by "eve", withdrawn by "max": "Other seed"
      2: figure at step 6, by "eve", in force: "Last digit"
      """
  })
}

test "an acceptance is suspended while the tolerance or the author's run is another" {
  with_rerun(plain_rerun(), () => {
    before = report_of("r")
    expect send("eve", "ACCEPT s r DIFFERENCE 2 Other seed") == "OK 1: 3 accepted, 0 open"
    send_run("a2", bootstrap(""))
    for (away, back) in [
      ("TOLERANCE s 0.02 0", "TOLERANCE s 1e-2 0.0"),
      ("AUTHOR s a2", "AUTHOR s a"),
    ] {
      expect send("eve", away) == "OK"
      expect report_of("r") == before and outcome_of("r").starts_with("differs")
      expect send("eve", "ACCEPTANCES s r")
        == "OK 1\n" + `1: beyond tolerance at "draw", by "eve", suspended: "Other seed"`
      expect send("eve", back) == "OK"
      expect report_of("r")[0] == "Verdict: accepted with differences"
    }
  })
}

test "a figure that the rerun left out can't be accepted" {
  with_rerun(plain_rerun()[..6], () => {
    expect send("eve", "ACCEPT s r DIFFERENCE 1 Other seed") == "OK 1: 3 accepted, 0 open"
    report = report_of("r")
    expect report[0] == "Verdict: incomplete" and report.has(`Not rerun: 1 step, first step 7 "T2"`)
    expect send("eve", "ACCEPT s r FIGURE 7 Skip it").starts_with("ERR missing")
  })
}

test "a figure whose step printed nothing in the rerun can't be accepted" {
  var steps = plain_rerun()
  steps[6] = `{"name":"T2","inputs":["load"],"rows":1}`
  with_rerun(steps, () => {
    expect send("eve", "ACCEPT s r DIFFERENCE 1 Other seed") == "OK 1: 3 accepted, 1 open"
    expect headings(report_of("r"))
      == [`Difference 4 of 4: reported by one run only at step 7 "T2"`]
    expect send("eve", "ACCEPT s r DIFFERENCE 4 Not needed") == "OK 2: 4 accepted, 0 open"
    expect report_of("r")[0] == "Verdict: incomplete" and outcome_of("r") == "incomplete"
    expect send("eve", "ACCEPT s r FIGURE 7 Skip it").starts_with("ERR missing")
  })
}

test "ACCEPT needs two ended runs, something to accept and a reason" {
  with_author_run(bootstrap(""), () => {
    send_run("r", plain_rerun(), ends: false)
    expect code_for("ACCEPT s r DIFFERENCE 1 x") == "ERR order"
    expect send("eve", "AUTHOR s r") == "OK"
      and code_for("ACCEPT s a DIFFERENCE 1 x") == "ERR order"
    expect code_for("ACCEPT s other DIFFERENCE 1 x") == "ERR missing"
    expect send("eve", "AUTHOR s a") == "OK" and send("r", "END 7") == "OK"

    for target in ["DIFFERENCE 4", "DIFFERENCE 0", "FIGURE 6", "FIGURE 0", "FIGURE 2", "FIGURE 8"] {
      expect code_for("ACCEPT s r {target} x") == "ERR missing"
    }

    for rest in ["DIFFERENCE 1", "DIFFERENCE 1 \t ", "DIFFERENCE one x", "STEP 1 x"] {
      expect code_for("ACCEPT s r {rest}") == "ERR bad"
    }

    expect code_for("ACCEPT s r DIFFERENCE 1 x{"é".repeat(250)}") == "ERR bad"
    expect code_for("ACCEPT s a DIFFERENCE 1 x") == "ERR bad"
    expect code_for("WITHDRAW s r 1") == "ERR missing"
    expect code_for("REPORT s r ALL 0") == "ERR bad" and code_for("REPORT s r 1 ALL") == "ERR bad"
    expect code_for("ACCEPT t r DIFFERENCE 1 x") == "ERR missing"
    expect send("eve", "STUDY t 0 0") == "OK"
      and code_for("ACCEPT t r DIFFERENCE 1 x") == "ERR order"

    expect send("eve", "ACCEPT s r DIFFERENCE 1  {"é".repeat(250)} ") == "OK 1: 3 accepted, 0 open"
    expect code_for("ACCEPT s r DIFFERENCE 3 y") == "ERR exists"
    expect send("eve", "WITHDRAW s r 1") == "OK"
    expect send("eve", "ACCEPT s r DIFFERENCE 3 y") == "OK 2: 3 accepted, 0 open"
  })
}

test "a reason is the rest of the line, and is quoted" {
  with_rerun(plain_rerun(), () => {
    expect send("max", "ACCEPT s r DIFFERENCE 1 \t a  \"b\"\tc\u{202e} \r").starts_with("OK 1")
    expect send("eve", "ACCEPTANCES s r").ends_with(`by "max", in force: "a  \"b\"\tc\u202e"`)
  })
}

test "any run that exists has its acceptances listed and withdrawn" {
  with_rerun(plain_rerun(), () => {
    expect send("eve", "ACCEPT s r DIFFERENCE 1 x").starts_with("OK 1")
    for request in ["ACCEPTANCES s q", "ACCEPTANCES t r", "WITHDRAW s a 1", "WITHDRAW s r 0"] {
      expect code_for(request) == "ERR missing"
    }

    expect send("eve", "STUDY t 0 0") == "OK" and send("r", "RUN t r") == "OK 0"
    expect send("eve", "ACCEPTANCES t r") == "OK 0" and send("eve", "ACCEPTANCES s a") == "OK 0"

    expect send("eve", "AUTHOR s r") == "OK"
    expect send("eve", "ACCEPTANCES s r").contains("suspended")
    expect send("eve", "WITHDRAW s r 1") == "OK" and send("eve", "AUTHOR s a") == "OK"
    expect report_of("r")[0] == "Verdict: differs"
  })
}

test "a runner can't accept anything, or read what was accepted" {
  with_rerun(plain_rerun(), () => {
    request = each(
      "ACCEPT s r DIFFERENCE 1 x",
      "ACCEPT s r FIGURE 6 x",
      "REPORT s r ALL",
      "WITHDRAW s r 1",
      "ACCEPTANCES s r",
    )
    expect last_reply("r", request) == "ERR denied only an editor may do that"
  })
}

test "998 accepted draws don't bury the difference that matters" {
  trim = `{"name":"trim","inputs":["load"],"rows":95}`
  with_author_run(bootstrap("", 998) + [Text(trim)], () => {
    send_run("r", bootstrap(".5", 998) + [trim.replace("95", "94")])
    expect send("eve", "ACCEPT s r DIFFERENCE 1 Other seed") == "OK 1: 998 accepted, 1 open"
    last = `Difference 999 of 999: lost rows at step 1003 "trim"`
    expect headings(report_of("r")) == [last]

    all = headings(report_of("r ALL"))
    expect all.size == 101 and all[100] == "More: ask again from difference 101"
    for i in 0..100 { expect all[i].starts_with("Difference {i + 1} of 999") }
    expect headings(report_of("r ALL 998")) == [
      `Difference 998 of 999: beyond tolerance at step 999 "draw" (iteration "998") (accepted)`,
      last,
    ]
  })
}

test "when two editors accept the same differences at once, only one succeeds" {
  with_rerun(plain_rerun(), () => {
    (eve, max) = at_once("ACCEPT s r DIFFERENCE 1 x", "ACCEPT s r DIFFERENCE 3 y")
    expect [eve, max].sorted()
      == ["ERR exists an acceptance already covers that", "OK 1: 3 accepted, 0 open"]
  })
}

test "when two editors accept different things at once, the second reply counts both" {
  with_rerun(reprinted_rerun(), () => {
    (eve, max) = at_once("ACCEPT s r DIFFERENCE 1 x", "ACCEPT s r FIGURE 6 y")
    expect [eve, max].sorted() == ["OK 1: 0 accepted, 3 open", "OK 2: 3 accepted, 0 open"]
  })
}

test "an acceptance that races a new tolerance covers what was looked up under its own" {
  var steps = plain_rerun()
  steps[2] = steps[2].replace("100", "99")
  with_rerun(steps, () => {
    // Under the wider tolerance, difference 1 is the lost row and no other is left.
    (reply, _) = at_once("ACCEPT s r DIFFERENCE 1 x", "TOLERANCE s 1 0")
    expect (reply, send("eve", "ACCEPTANCES s r")) is (
      "OK 1: 2 accepted, 1 open",
      "OK 1\n1: beyond tolerance at \"draw\", by \"eve\", suspended: \"x\"",
    ) | ("OK 1: 1 accepted, 0 open", "OK 1\n1: lost rows at \"draw\", by \"eve\", in force: \"x\"")
  })
}

// This runs many times, with a crash, a power loss, a full disk or a failed sync at each write.
test "whatever fails, a confirmed acceptance or withdrawal is kept" {
  with_rerun(plain_rerun()[..2], () => {
    is_withdrawal = each(false, true)
    (accept, withdraw) = ("ACCEPT s r DIFFERENCE 1 x", "WITHDRAW s r 1")
    if is_withdrawal { expect send("eve", accept).starts_with("OK 1") }
    before = send("eve", "ACCEPTANCES s r")
    reply = simulate(() => send("eve", if is_withdrawal { withdraw } else { accept }))

    sign_in_editor("after")
    standing = if is_withdrawal { `withdrawn by "eve"` } else { "in force" }
    found = send("after", "ACCEPTANCES s r")
    expect found == "OK 1\n1: beyond tolerance at \"draw\", by \"eve\", {standing}: \"x\""
      or (found == before and not reply.starts_with("OK"))
  })
}

// ## Closing a run

const five_steps: List<Text> = [
  load,
  clean,
  `{"name":"T1","inputs":["clean"],"printed":"90"}`,
  `{"name":"fit","inputs":["clean"],"decimals":{"b":1.5}}`,
  `{"name":"T2","inputs":["fit"],"printed":"1.5"}`,
]

// The author's run has the five steps, and the rerun "r" has sent these and no END.
fn with_open_rerun(steps: [Text], scenario: fn()) {
  with_author_run(five_steps, () => {
    send_run("r", steps, ends: false)
    scenario()
  })
}

const closed_after_three = `r (from "ann", 3 steps, closed by "eve"): incomplete`

test "a run is closed at its saved steps by the first editor, even after the server is killed" {
  with_open_rerun(five_steps[..3], () => {
    expect send("eve", "CLOSE s r") == "OK 3"
    for is_restarted in [false, true] {
      if is_restarted { restart_after(:kill) }
      expect line_of("r") == closed_after_three
      expect report_of("r").join("\n") == """
        Verdict: incomplete
        The rerun was closed after 3 steps
        Steps: 3 paired, 2 only the author's, 0 only the rerun's
        Not rerun: 2 steps, first step 4 "fit"
        Figures: 0 printed differently, 1 printed the same, 1 not produced
        """
      expect send("max", "CLOSE s r") == "OK 3" and line_of("r") == closed_after_three
    }
  })
}

test "a closed run's script may send a saved step again, but no new one and no END" {
  with_open_rerun(five_steps[..3], () => {
    refusal = "ERR conflict an editor closed the run at step 3"
    expect send("eve", "CLOSE s r") == "OK 3"
    expect send("r", "STEP 3 {five_steps[2]}") == "OK 3"
    expect last_reply("r", "STEP {each(4, 5, 0)} {five_steps[3]}") == refusal

    sign_in_runner("again", "ann")
    expect send("again", "RUN s r") == "OK 3"
    expect last_reply("again", "END {each(3, 5, 0)}") == refusal
    expect line_of("r") == closed_after_three
  })
}

test "a closed run's differences can be accepted" {
  with_open_rerun([five_steps[0], five_steps[1].replace("90", "88")], () => {
    accept = "ACCEPT s r DIFFERENCE 1 Two duplicates"
    expect code_for(accept) == "ERR order"
    expect send("eve", "CLOSE s r") == "OK 2"
    expect line_of("r")
      == `r (from "ann", 2 steps, closed by "eve"): differs, first by lost rows at step 2 "clean"`
    expect send("eve", accept) == "OK 1: 1 accepted, 0 open"
    report = report_of("r")
    expect report[0] == "Verdict: incomplete"
    expect report.has(`Not rerun: 3 steps, first step 3 "T1"`)
  })
}

test "CLOSE leaves a run that has ended as it is" {
  with_open_rerun(five_steps, () => {
    expect send("r", "END 5") == "OK"
    expect send("eve", "CLOSE s r") == "OK 5"
    expect line_of("r") == `r (from "ann", 5 steps, ended): agrees in full`
    expect send("r", "END 5") == "OK"
  })
}

test "the author's run can be closed" {
  with_author_run(five_steps[..3], ends: false, () => {
    send_run("r", five_steps)
    expect send("eve", "CLOSE s a") == "OK 3"
    expect line_of("a") == `a (from "ann", 3 steps, closed by "eve"): the author's run`
    report = report_of("r")
    expect report[..2] == ["Verdict: incomplete", "The author's run was closed after 3 steps"]
    expect report.has(`Beyond the author's run: 2 steps, first the rerun's step 4 "fit"`)
  })
}

test "CLOSE needs an editor and a run, which may have no steps" {
  with_author_run(five_steps, () => {
    sign_in_runner("r", "ann")
    expect send("r", "RUN s r") == "OK 0"
    for request in ["CLOSE s nope", "CLOSE nope r"] { expect code_for(request) == "ERR missing" }
    expect send("eve", "CLOSE s") == "ERR bad write CLOSE study run"
    expect last_reply("r", "CLOSE s r") == "ERR denied only an editor may do that"
    expect send("eve", "CLOSE s r") == "OK 0"
    expect line_of("r") == `r (from "ann", 0 steps, closed by "eve"): incomplete`

    // Nor does anything agree with it.
    expect send("eve", "AUTHOR s r") == "OK" and outcome_of("a") == "incomplete"
    expect code_for("ACCEPT s a DIFFERENCE 1 x") == "ERR missing"
  })
}

test "closing runs whose scripts died never makes them agree in full" {
  steps = five_steps[..each(3, 5)]
  (author_ends, rerun_ends) = each((true, false), (false, true), (false, false))
  with_author_run(steps, ends: author_ends, () => {
    send_run("r", steps, ends: rerun_ends)
    for run in ["a", "r"] { expect send("eve", "CLOSE s {run}") == "OK {steps.size}" }
    expect report_of("r")[0] == "Verdict: incomplete" and outcome_of("r") == "incomplete"
  })
}

test "accepting leaves a rerun incomplete if either run was closed, even after its last figure" {
  (author_ends, rerun_ends) = (each(false, true), each(false, true))
  steps = five_steps[..3]
  with_author_run(steps, ends: author_ends, () => {
    send_run("r", [steps[0], steps[1].replace("90", "88"), steps[2]], ends: rerun_ends)
    for run in ["a", "r"] { expect send("eve", "CLOSE s {run}") == "OK 3" }
    expect send("eve", "ACCEPT s r DIFFERENCE 1 ok") == "OK 1: 1 accepted, 0 open"

    verdict = if author_ends and rerun_ends { "accepted with differences" } else { "incomplete" }
    report = report_of("r")
    expect report[0] == "Verdict: {verdict}" and outcome_of("r") == verdict
    expect report.has("The author's run was closed after 3 steps") == not author_ends
    expect report.has("The rerun was closed after 3 steps") == not rerun_ends
  })
}

test "closing changes no other run, and no acceptance" {
  with_rerun(plain_rerun(), () => {
    send_run("r2", plain_rerun()[..2], ends: false)
    send_run("r22", plain_rerun()[..2], ends: false)
    expect send("eve", "STUDY t 0 0") == "OK" and send("a", "RUN t r2") == "OK 0"
    expect send("eve", "ACCEPT s r DIFFERENCE 1 x") == "OK 1: 3 accepted, 0 open"
    requests = ["ACCEPTANCES s r", "REPORT s r ALL", "REPORT s r22", "RUNS t"]
    before = requests.map(request => send("eve", request))

    expect send("eve", "CLOSE s r2\nCLOSE s r\nCLOSE s a") == "OK 2\nOK 7\nOK 7"
    expect requests.map(request => send("eve", request)) == before
  })
}

test "a run that's closed while its script is sending keeps just the steps that CLOSE counted" {
  with_open_rerun(five_steps[..3], () => {
    rest = "STEP 4 {five_steps[3]}\nSTEP 5 {five_steps[4]}\nEND 5"
    (sent, closed) =
      simulate(only: [], () => tasks.all(() => send("r", rest), () => send("eve", "CLOSE s r")))

    refusal = "ERR conflict an editor closed the run at step"
    outcomes: List<(Text, Text, Text)> = [
      ("{refusal} 3", "OK 3", closed_after_three),
      ("OK 4\n{refusal} 4", "OK 4", closed_after_three.replace("3", "4")),
      ("OK 4\nOK 5\n{refusal} 5", "OK 5", closed_after_three.replace("3", "5")),
      ("OK 4\nOK 5\nOK", "OK 5", `r (from "ann", 5 steps, ended): agrees in full`),
    ]
    expect outcomes.has((sent, closed, line_of("r")))
  })
}

test "when END and CLOSE come at once, the run either ends or is closed" {
  with_open_rerun(five_steps, () => {
    (sent, closed) =
      simulate(only: [], () => tasks.all(() => send("r", "END 5"), () => send("eve", "CLOSE s r")))

    expect closed == "OK 5"
    expect (sent, line_of("r")) is ("OK", `r (from "ann", 5 steps, ended): agrees in full`)
      | (
        "ERR conflict an editor closed the run at step 5",
        `r (from "ann", 5 steps, closed by "eve"): incomplete`,
      )
  })
}

test "when two editors close a run at once, both get its count, and one is named" {
  with_open_rerun(five_steps[..3], () => {
    expect at_once("CLOSE s r", "CLOSE s r") == ("OK 3", "OK 3")
    expect ["eve", "max"].any(name => line_of("r") == closed_after_three.replace("eve", name))
  })
}

// This runs many times, with a crash, a power loss, a full disk or a failed sync at each write.
test "whatever fails, a run has the steps that either editor was told, and takes no more" {
  with_open_rerun(five_steps[..3], () => {
    (sent, eve, max) = simulate(
      () => tasks.all(
        () => send("r", "STEP 4 {five_steps[3]}"),
        () => send("eve", "CLOSE s r"),
        () => send("max", "CLOSE s r"),
      )
    )

    sign_in_runner("after", "ann")
    saved = send("after", "RUN s r")
    expect saved == "OK 4" or (saved == "OK 3" and sent != "OK 4")
    for reply in [eve, max].filter(it => it.starts_with("OK")) { expect reply == saved }
    if eve == saved or max == saved {
      expect last_reply("after", "STEP 5 {five_steps[4]}").starts_with("ERR conflict")
    }
  })
}

// ## Against a plain model

type Sender = ann | bo
type RunName = a | ab  // One begins the other, as do the keys under which their steps are saved.
type Value = Int where 1 <= it <= 2
type Sent = next_step(Value) | first_step(Value) | end

type Action =
  | script(Sender, RunName, Sent)
  | close_run(RunName)
  | mark_author(RunName)
  | tolerate(Bool)
  | lose_power

type Actions = List<Action> where it.size <= 12

data ModelRun {
  sender: Sender,
  values: List<Value>,
  has_figures: Bool,
  is_ended: Bool = false,  // By its script.
  is_closed: Bool = false,
}

data Model { runs: List<ModelRun>, author: RunName = :a, is_tolerant: Bool = false }

fn ModelRun.step_line(self, number: Int, value: Value) -> Text {
  printed = if @has_figures { `,"printed":"1"` } else { "" }
  "STEP {number} \{\"name\":\"s{number}\",\"decimals\":\{\"b\":{value}}{printed}}"
}

// Returns the request, and the replies that it and the RUN before it should get.
fn ModelRun.receive(edit self, sent: Sent) -> (Text, Text) {
  count = @values.size
  closed = "ERR conflict an editor closed the run at step {count}"
  (request, reply): (Text, Text) = match sent {
    :next_step(value) if @is_closed => (@step_line(count + 1, value), closed)
    :next_step(value) if @is_ended =>
      (@step_line(count + 1, value), "ERR conflict the run ended at step {count}")
    :next_step(value) => {
      @values.push(value)
      (@step_line(count + 1, value), "OK {count + 1}")
    }
    :first_step(value) if value == @values[0] => (@step_line(1, value), "OK 1")
    :first_step(value) =>
      (@step_line(1, value), "ERR conflict step 1 was saved with other contents")
    :end if @is_closed => ("END {count}", closed)
    :end => {
      @is_ended = true
      ("END {count}", "OK")
    }
  }

  (request, "OK {count}\n{reply}")
}

// The tolerant bound is half of the author's value, so it allows 2 -> 1 but not 1 -> 2.
fn Model.verdict(self, name: RunName) -> Text {
  if name == @author { return "the author's run" }
  (author, rerun) = (@runs[Int(@author)], @runs[Int(name)])
  for at, expected in author.values {
    actual = rerun.values.get(at) else break
    if actual > expected or (actual < expected and not @is_tolerant) { return "differs" }
  }

  is_whole = author.is_ended and rerun.is_ended and author.values.size == rerun.values.size
  if is_whole and author.has_figures { "agrees in full" } else { "incomplete" }
}

fn Model.expect_listed(self) {
  lines = send("eve", "RUNS s").lines().map(line => Text(line))
  for name in RunName.all {
    run = @runs[Int(name)]
    steps = run.values.size.with_noun("step", "steps")
    unended = if run.is_closed { `closed by "eve"` } else { "not ended" }
    progress = if run.is_ended { "ended" } else { unended }
    expect lines[Int(name) + 1].cut_text(", first by").0
      == "{name.name} (from \"{run.sender.name}\", {steps}, {progress}): {@verdict(name)}"
  }
}

fn Model.act(edit self, action: Action) {
  match action {
    :script(sender, name, sent) => {
      var run = copy @runs[Int(name)]
      (request, replies) = run.receive(sent)
      sign_in_runner("script", sender.name)
      found = send("script", "RUN s {name.name}\n{request}")
      close("script")
      if sender == run.sender {
        expect found == replies
        @runs[Int(name)] = run
      } else {
        expect found == "ERR denied {name.name} is another runner's run"
      }
    }
    :close_run(name) => {
      edit run = @runs[Int(name)]
      expect send("eve", "CLOSE s {name.name}") == "OK {run.values.size}"
      if not run.is_ended { run.is_closed = true }
    }
    :mark_author(name) => {
      expect send("eve", "AUTHOR s {name.name}") == "OK"
      @author = name
    }
    :tolerate(is_tolerant) => {
      expect send("eve", "TOLERANCE s 0 {if is_tolerant { "0.5" } else { "0" }}") == "OK"
      @is_tolerant = is_tolerant
    }
    :lose_power => restart_after(:power_loss)
  }
}

test "the server agrees with a plain list of runs" (first: (Value, Value), actions: Actions) {
  has_figures = each(true, false)
  with_study(() => {
    a = ModelRun { sender: :ann, values: [first.0], has_figures }
    ab = ModelRun { sender: :bo, values: [first.1], has_figures }
    expect open_run("a", "ann", "a") == "OK 0" and send("a", a.step_line(1, first.0)) == "OK 1"
    expect open_run("ab", "bo", "ab") == "OK 0" and send("ab", ab.step_line(1, first.1)) == "OK 1"
    var model = Model { runs: [a, ab] }

    endings: List<Action> = [:script(:ann, :a, :end), :script(:bo, :ab, :end)]
    model.act(:mark_author(:a))
    for action in actions + endings {
      model.act(action)
      model.expect_listed()
    }
  })
}

// ## Acceptances against a plain model

// Each rerun has two differences. The first reaches a changed figure, and the second reaches none.
table Topic | target: Str    | subject: Str {
  draw      | "DIFFERENCE 1" | `beyond tolerance at "draw"`
  trim      | "DIFFERENCE 2" | `lost rows at "trim"`
  digits    | "FIGURE 3"     | "figure at step 3"
}

table Bound | written: Str | hundredths: Int {
  usual     | "0.01 0"     | 1
  respelled | "1e-2 0.0"   | 1
  wider     | "0.02 0"     | 2
}

type Rerun = r | r2
type Author = a | a2
type EditorName = eve | max
type AcceptanceNumber = Int where 1 <= it <= 3

type Decision =
  | accept(EditorName, Rerun, Topic)
  | withdraw(EditorName, Rerun, AcceptanceNumber)
  | tolerate(Bound)
  | mark_author(Author)
  | lose_power

type Decisions = List<Decision> where it.size <= 10

data Entry {
  topic: Topic,
  editor: EditorName,
  terms: (Author, Int),
  withdrawer: EditorName? = none,
}

data Ledger { entries: List<List<Entry>> = [[], []], terms: (Author, Int) = (:a, 1) }

fn Ledger.covers(self, rerun: Rerun, topic: Topic) -> Bool {
  @entries[Int(rerun)].any(it => it.topic == topic and it.withdrawer is none and it.terms == @terms)
}

fn Ledger.accepted(self, rerun: Rerun) -> Int {
  Int(@covers(rerun, :draw) and @covers(rerun, :digits)) + Int(@covers(rerun, :trim))
}

fn Ledger.decide(edit self, decision: Decision) {
  match decision {
    :accept(editor, rerun, topic) => {
      reply = send(editor.name, "ACCEPT s {rerun.name} {topic.target} x")
      if @covers(rerun, topic) {
        expect reply.starts_with("ERR exists")
        return
      }

      @entries[Int(rerun)].push(Entry { topic, editor, terms: @terms })
      (number, accepted) = (@entries[Int(rerun)].size, @accepted(rerun))
      expect reply == "OK {number}: {accepted} accepted, {2 - accepted} open"
    }
    :withdraw(editor, rerun, number) => {
      reply = send(editor.name, "WITHDRAW s {rerun.name} {number}")
      if number > @entries[Int(rerun)].size {
        expect reply.starts_with("ERR missing")
        return
      }

      expect reply == "OK"
      edit entry = @entries[Int(rerun)][number - 1]
      entry.withdrawer = entry.withdrawer else editor
    }
    :tolerate(bound) => {
      expect send("eve", "TOLERANCE s {bound.written}") == "OK"
      @terms = (@terms.0, bound.hundredths)
    }
    :mark_author(author) => {
      expect send("eve", "AUTHOR s {author.name}") == "OK"
      @terms = (author, @terms.1)
    }
    :lose_power => restart_after(:power_loss)
  }
}

fn Ledger.expect_shown(self, rerun: Rerun) {
  var listed = "OK {@entries[Int(rerun)].size}"
  for i, entry in @entries[Int(rerun)] {
    standing: Text = match entry.withdrawer {
      some(editor) => "withdrawn by \"{editor.name}\""
      none => if entry.terms == @terms { "in force" } else { "suspended" }
    }

    listed.add("\n{i + 1}: {entry.topic.subject}, by \"{entry.editor.name}\", {standing}: \"x\"")
  }

  expect send("eve", "ACCEPTANCES s {rerun.name}") == listed

  (report, accepted) = (report_of(rerun.name), @accepted(rerun))
  verdict = if accepted == 2 { "accepted with differences" } else { "differs" }
  expect report[0] == "Verdict: {verdict}" and outcome_of(rerun.name).starts_with(verdict)
  expect headings(report).size == 2 - accepted
  expect report.has(held_open) == (@covers(rerun, :draw) and not @covers(rerun, :digits))
  figures = Int(@covers(rerun, :digits))
  expect report.has("Accepted: {accepted} of 2 differences, {figures} of 1 changed figure")
    == Topic.all.any(topic => @covers(rerun, topic))
}

fn small_run(value: Int) -> List<Text> {
  steps = [
    `{"name":"draw","decimals":{"m":#}}`,
    `{"name":"trim","rows":#}`,
    `{"name":"T1","inputs":["draw"],"printed":"#"}`,
  ]
  steps.map(step => step.replace("#", "{value}"))
}

test "the server agrees with a plain list of acceptances" (before: Decisions, after: Decisions) {
  with_author_run(small_run(2), () => {
    send_run("a2", small_run(2))
    for rerun in Rerun.all { send_run(rerun.name, small_run(1)) }

    // Chance alone would seldom accept all of a rerun.
    everything: List<Decision> = Topic.all.map(topic => Decision.accept(:eve, :r, topic))
    var ledger = Ledger {}
    for decision in before + everything + after {
      ledger.decide(decision)
      for rerun in Rerun.all { ledger.expect_shown(rerun) }
    }
  })
}
