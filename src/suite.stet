// A calculator test, and what's expected of it.
import ./answers { Answer }

// A test's id or a function's name. Both appear in paths, so they have nothing to escape.
pub type Name = Text
  where is_name(it), "must be 1 to 64 letters, digits or any of _.-, and can't begin with a dot"

fn is_name(text: Str) -> Bool {
  1 <= text.size <= 64
    and not text.starts_with(".")
    and text.bytes.all(byte => byte is 'a'..='z' | 'A'..='Z' | '0'..='9' | '_' | '.' | '-')
}

// What the rig keys in. It's only shown to reviewers.
pub type Input = Text where it.size <= 500, "must be at most 500 bytes"

// An answer in the baseline, and the run whose review put it there.
pub data Accepted { answer: Answer, run: Text }

// `revision` goes up whenever the reference or the accepted answer changes. So a comparison can
// tell that it's out of date, even if they have since changed back. `refinements` is how many of
// the latest revisions only refined the reference, and so left the baseline as it was.
pub data Test {
  function: Name,
  input: Input,
  reference: Answer,
  accepted: Accepted? = none,
  revision: Int = 1,
  refinements: Size = 0,
}

// The revision at which the baseline last changed.
pub fn Test.baseline_revision(self) -> Int { @revision - @refinements }

pub fn Test.with_reference(self, reference: Answer) -> Test {
  refinements = if answers.refines(reference, @reference) { @refinements + 1 } else { 0 }
  Test { ..self, reference, revision: @revision + 1, refinements }
}

pub fn Test.accepting(self, answer: Answer, run: Str) -> Test {
  Test { ..self, accepted: Accepted { answer, run }, revision: @revision + 1, refinements: 0 }
}

pub spec fn Test.is_accepting(self, was: Test, answer: Answer, run: Str) -> Bool {
  @accepted is some(accepted)
    and accepted.answer == answer
    and accepted.run == run
    and @revision > was.revision
    and @refinements == 0
    and (@function, @input, @reference) == (was.function, was.input, was.reference)
}
