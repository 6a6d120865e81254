// The versions of the rules. A save is replayed from its moves, so changing a rule in place would
// rewrite the summers that people have saved. To change one, add an edition at the end, and keep
// the old rule for the editions before it. Name the difference with a method here, and give the
// edition a row of `digests` in diary.tests.
import json { Json }

pub type Edition =
  // Replies last until newer ones push them off, and no guest comes back. Its saves don't name it.
  | first
  // Only guests who found something mended can vote that things work at the hotel.
  | second
  // Replies wear out, and guests who are answered look again.
  | third

pub Edition is Json

// Every new summer begins under this.
pub const newest_edition = Edition.third

expect Edition.all.last() == newest_edition

// Whether a guest who read a denial, and merely missed the fault, votes that things work. The
// second edition ended that.
pub fn Edition.counts_missed_faults(self) -> Bool { self == :first }

// Whether a reply goes off show after three Saturdays. The third edition began that.
pub fn Edition.wears_out_replies(self) -> Bool { self != :first and self != :second }

// Whether a guest whose first review is answered looks again. The third edition began that.
pub fn Edition.brings_guests_back(self) -> Bool { self != :first and self != :second }
