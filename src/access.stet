// Who may do what. Every member may read everything.

// A member has one role. The library saves it as a number, which must never change its meaning.
pub table Role | number: Int {
  reader       | 0
  rig          | 1
  developer    | 2
  specialist   | 3
  admin        | 4
}
