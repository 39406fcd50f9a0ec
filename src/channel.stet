// One party-line channel and its rules.
import ./name { Name }

pub type Limit = Int where it >= 1

pub type Channel {
  pub readonly name: Name,
  pub readonly limit: Limit,  // how many packs may talk at once
  pub readonly members: Set<Name> = Set(),
}

pub fn Channel.new(name: Name, limit: Limit) -> Channel { Channel { name, limit } }

pub fn Channel.join(edit self, pack: Name) { @members.add(pack) }

pub fn Channel.leave(edit self, pack: Name) { @members.swap_remove(pack) }
