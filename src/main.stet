// analyses --listen HOST:PORT [--data DIR]
//
// Collects the steps of a study's runs, and reports where a rerun parts from the author's run.
// EDITOR_TOKENS and RUNNER_TOKENS say who may connect, and README.md describes the protocol.
import cli
import net
import system
import tasks
import server/listener
import server/saved_state
import server/saved_state_disk
import server/store
import ./access
import ./comparison
import ./comparison_queue
import ./editors
import ./review
import ./runners
import ./saved_runs
import ./state { database }
import ./talk

// Only the editors' and the runners' commands take a snapshot of the saved state, or change it.
claim never uses saved_state.Database.state except [editors.run]
claim never uses saved_state.Database.change except [editors.save, runners.run]

// Outside a change, the disk is only read through the latest state, by the claim on this function.
claim never uses store.read_state except [saved_runs.read_steps]

// Every comparison is of saved runs, by the claim on this function.
claim never uses comparison.Comparison.new except [comparison_queue.with_review]
claim never uses review.Review.new except [comparison_queue.with_review]

// Only ACCEPT makes an acceptance, or counts by acceptances that are newer than its snapshot.
claim never uses state.State.accept except [editors.accept]
claim never uses review.Review.covering except [editors.accept]

data Options is cli.Cli {
  listen: net.Address,  // where scripts and editors connect
  data: cli.File?,      // the folder that holds the studies (data by default)
}

fn run_listener(address: net.Address, tokens: access.Tokens) {
  has_listened = listener.serve(
    address.host,
    address.port,
    talk.options,
    port => Console.line("listening on {address.line_with_port(port)}"),
    connection => talk.handle_connection(edit connection, tokens),
    talk.send_goodbye,
  )
  if not has_listened { tasks.quit(1) }
}

// The exit code is 2 for a bad setting, 3 if the data is in use, 4 if it's damaged, and 1 for any
// other failure.
fn main() {
  system.private_file_modes()  // so that this machine's other users can't read unpublished results
  options = cli.read<Options>("analyses")
  tokens = access.tokens_from_env()
  data: Path = options.data?.path() else "data"
  with saved_state.Store = saved_state_disk.open_in(database, data) {
    database.upkeep().run(() => run_listener(options.listen, tokens))
  }
}
