// What members do to the stored data. Each function runs inside one change, so if it fails partway,
// nothing is saved.
import error
import json { Json }
import server/saved_state { Tx }
import ./access
import ./answers { Answer }
import ./state { State }
import ./suite { Input, Name, Test }

pub data Definition is Json { id: Name, function: Name, input: Input, reference: Answer }
pub data Defined is Json { added: Int = 0, updated: Int = 0, unchanged: Int = 0 }

// Adds the tests that are new, and replaces the references of the others.
pub fn define_tests(edit state: State, tx: Tx, definitions: [Definition]) -> Defined {
  access.permit(tx.role, :define_tests)

  var defined = Defined {}
  for index, Definition { id, function, input, reference } in definitions {
    match state.tests.get(id) {
      none => {
        state.tests.insert(id, Test { function, input, reference })
        defined.added += 1
      }
      // Its accepted answer would be the answer to another question.
      some(test) if test.function != function or test.input != input => {
        redefined = error.conflict("can't change its function or input", code: "test_redefined")
        fail error.with_field(redefined, "tests[{index}]")
      }
      some(test) if test.reference == reference => defined.unchanged += 1
      some(test) => {
        state.tests.put(id, Test { ..test, reference, revision: test.revision + 1 })
        defined.updated += 1
      }
    }
  }

  defined
}
