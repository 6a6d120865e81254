// The versions of the rules. A save is replayed from its moves, so changing a rule in place would
// rewrite the summers that people have saved. To change one, add an edition at the end, and keep
// the old rule for the editions before it.
import json { Json }

pub type Edition = first | second | third

pub Edition is Json

// Every new summer begins under this.
pub const newest_edition = Edition.third

expect Edition.all.last() == newest_edition

pub fn Edition.wears_out_replies(self) -> Bool { self != :first and self != :second }

pub fn Edition.brings_guests_back(self) -> Bool { self != :first and self != :second }
