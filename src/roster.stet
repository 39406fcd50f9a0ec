// The packs that are connected. A name belongs to one connection at a time.
import ./name { Name }

pub shared port Roster = Packs { sign_in, sign_out }

pub type Packs { names: Set<Name> = Set() }

pub fn new() -> Packs { Packs {} }

// Returns false if the name is in use.
pub fn Packs.sign_in(edit self, pack: Name) -> Bool { @names.add(pack) }

pub fn Packs.sign_out(edit self, pack: Name) { @names.swap_remove(pack) }
