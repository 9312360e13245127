// How far an estate has got.

pub type Stage =
  | preparing             // The executor is listing the belongings and the heirs.
  | wishing(due: Moment)  // The lists are fixed, and the heirs are spreading their points.
  | divided(at: Moment)
