// Carries out the editors' commands.
import server/rules
import ./access { Editor }
import ./protocol { EditorCommand }
import ./state { database }

// Returns the reply.
pub fn run(_editor: Editor, command: EditorCommand) -> Text {
  match command {
    :add_study(study) => {
      database.change(rules.no_caller(), (state, _) => state.add_study(study))
      "OK"
    }
    :list_studies => protocol.listing(database.state().all_studies().map(((name, _)) => "{name}"))
  }
}
