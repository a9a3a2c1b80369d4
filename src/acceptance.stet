// An editor's decision that some of a rerun's differences, or a changed figure, are harmless.
import ./number { Tolerance }
import ./quoting { quote }
import ./review { Subject }
import ./state { Name }

pub const max_reason_size = 500

pub type Reason = Text where 1 <= it.size <= max_reason_size

// What a rerun is compared with. Other terms give other differences, which nobody has looked into.
pub data Terms { author_run: Name, tolerance: Tolerance }

pub data Acceptance {
  subject: Subject,
  terms: Terms,  // Those under which it was made.
  editor: Text,
  reason: Reason,
  withdrawn_by: Text? = none,
}

// Whether it was made for this author's run and this tolerance, and hasn't been withdrawn.
pub spec fn Acceptance.holds_under(self, terms: Terms) -> Bool {
  @withdrawn_by is none
    and @terms.author_run == terms.author_run
    and @terms.tolerance.is_equal_to(terms.tolerance)
}

pub fn Acceptance.is_in_force(self, terms: Terms) -> Bool {
  claim result == @holds_under(terms)

  @withdrawn_by is none
    and @terms.author_run == terms.author_run
    and @terms.tolerance.has_same_value(terms.tolerance)
}

// `terms` are the study's now.
pub fn Acceptance.describe(self, terms: Terms) -> Text {
  subject = match @subject {
    :difference(form, step_name) => "{form.title()} at {quote(step_name)}"
    :figure(number) => "figure at step {number}"
  }

  standing = match @withdrawn_by {
    some(editor) => "withdrawn by {quote(editor)}"
    none => if @is_in_force(terms) { "in force" } else { "suspended" }
  }

  "{subject}, by {quote(@editor)}, {standing}: {quote(@reason)}"
}
