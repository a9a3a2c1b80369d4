// Carries out the editors' commands.
import server/rules
import ./access { Editor }
import ./protocol { EditorCommand }
import ./state { database, Name, Study }

// Returns the reply.
pub fn run(_editor: Editor, command: EditorCommand) -> Text {
  match command {
    :add_study(study, tolerance) => {
      database.change(rules.no_caller(), (state, _) => state.add_study(study, tolerance))
      "OK"
    }
    :set_tolerance(study, tolerance) => {
      database.change(rules.no_caller(), (state, _) => state.set_tolerance(study, tolerance))
      "OK"
    }
    :list_studies => protocol.listing(
      database.state().all_studies().map(((name, study)) => study_line(name, study))
    )
  }
}

fn study_line(name: Name, study: Study) -> Text {
  "{name}: absolute {study.tolerance.absolute}, relative {study.tolerance.relative}"
}
