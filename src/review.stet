// Where one group's review stands.
import error
import json { Json }
import ./accuracy { Limit }
import ./runs { Stamp }

pub type Prose = Text where not it.is_blank() and it.size <= 10_000, "must be 1 to 10,000 bytes"

// `version` goes up with each rewrite.
pub data Explanation { text: Prose, version: Int, by: Stamp }

pub type Verdict = approved | rejected
pub data Decision { verdict: Verdict, comment: Prose?, by: Stamp }

// `size` is how many changes it has, and `limit` is the one that they were judged by. `worst` is
// the id of the test whose answer is farthest from its reference. Only a group that needs a waiver
// has one, and none that an earlier version saved.
pub data Group {
  size: Size,
  limit: Limit? = none,
  worst: Text? = none,
  explanation: Explanation? = none,
  decision: Decision? = none,
}

pub fn Group.is_approved(self) -> Bool { @decision?.verdict == :approved }

// A `stale` group can't be approved, for one of the reasons in staleness.stet.
pub type Status = unexplained | explained | stale | approved | rejected
pub Status is Json

pub fn Group.status(self, is_stale: Bool) -> Status {
  match @decision?.verdict {
    some(:approved) => :approved
    some(:rejected) => :rejected
    none if is_stale => :stale
    none => if @explanation is none { :unexplained } else { :explained }
  }
}

fn Group.check_undecided(self) {
  if @decision is not none {
    fail error.conflict("the group has been decided", code: "already_decided")
  }
}

pub fn Group.explain(edit self, text: Prose, by: Stamp) {
  @check_undecided()
  @explanation = Explanation { text, version: (@explanation?.version else 0) + 1, by }
}

// The signer names the version that they read, so that they can't sign words that they haven't
// seen.
pub data Approval is Json { explanation_version: Int, comment: Prose? }

pub fn Group.approve(edit self, approval: Approval, by: Stamp) {
  @check_undecided()
  explanation = @explanation
    else fail error.conflict("a developer has to explain the group first", code: "not_explained")

  if explanation.version != approval.explanation_version {
    fail error.conflict(
      "the explanation is at version {explanation.version}",
      code: "explanation_changed",
    )
  }

  @decision = Decision { verdict: :approved, comment: approval.comment, by }
}

// A group needs no explanation to be turned down.
pub fn Group.reject(edit self, comment: Prose, by: Stamp) {
  @check_undecided()
  @decision = Decision { verdict: :rejected, comment, by }
}
