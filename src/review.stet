// Where one group's review stands.
import json { Json }
import ./runs { Stamp }

pub type Prose = Text where not it.is_blank() and it.size <= 10_000, "must be 1 to 10,000 bytes"

// `version` goes up with each rewrite.
pub data Explanation { text: Prose, version: Int, by: Stamp }

// `size` is how many changes it has.
pub data Group { size: Size, explanation: Explanation? = none }

pub type Status = unexplained | explained
pub Status is Json

pub fn Group.status(self) -> Status {
  if @explanation is none { :unexplained } else { :explained }
}

pub fn Group.explain(edit self, text: Prose, by: Stamp) {
  @explanation = Explanation { text, version: (@explanation?.version else 0) + 1, by }
}
