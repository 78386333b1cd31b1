// Fits a model's marks to a target. A marked member is direct, and gets no added pointer.

import ./terms { Term }

pub fn drop_marks(edit term: Term) {
  if edit term.head is :shape(shape) { shape.marks.clear() }

  // allow(may-not-terminate): each call is on a part of the term.
  for edit part in term.parts { drop_marks(edit part) }
}
