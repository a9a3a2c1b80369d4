// The stored data, and the rules that every change to it has to follow.
import server/saved_state
import server/store
import ./number { Tolerance }
import ./refusal { Refusal }

const max_studies = 100_000

// The name of a study or of a run.
pub type Name = Text where is_name(it)

fn is_name(text: Str) -> Bool {
  1 <= text.size <= 64
    and text.bytes.all(c => c.is_letter() or c.is_digit() or c is '-' | '_' | '.')
}

pub data Study { tolerance: Tolerance }

pub type State { studies: store.Table<Name, Study> = store.Table(max_rows: max_studies) }

pub State is store.Tables

pub const database = saved_state.Database<State>.new()

pub State is saved_state.Stored {
  // This runs after every change, and nothing is saved if a rule is broken.
  fn rules(_before: State, _after: State, edit _tx: saved_state.Tx) {}
}

// ## Studies

pub fn State.add_study(edit self, name: Name, tolerance: Tolerance) {
  if @studies.has(name) { fail Refusal(:exists, "there is already a study {name}") }
  if @studies.size() >= max_studies { fail Refusal(:full, "there are {max_studies} studies") }
  @studies.insert(name, Study { tolerance })
}

pub fn State.study(self, name: Name) -> Study {
  @studies.get(name) else fail Refusal(:missing, "there is no study {name}")
}

pub fn State.set_tolerance(edit self, name: Name, tolerance: Tolerance) {
  @studies.put(name, Study { ..@study(name), tolerance })
}

pub fn State.all_studies(self) -> List<(Name, Study)> { @studies.all().to_list() }
