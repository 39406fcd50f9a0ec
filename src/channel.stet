// One party-line channel and its rules.
import ./name { Name }

pub type Limit = Int where it >= 1

// Where a pack stands on a channel. The next to get the floor is waiting in place 1.
pub type Standing = off | talking | waiting(place: Int)

// A channel numbers its call lights from 1, in the order that they arrive.
pub data Light { number: Int, from: Name }

pub type Event = standing(Standing) | light(Light)

// Something that a pack has to be told.
pub data Notice { to: Name, channel: Name, event: Event }

pub data NotMember {}

pub type Channel {
  pub readonly name: Name,
  pub readonly limit: Limit,  // how many packs may talk at once
  pub readonly members: Set<Name> = Set(),
  // The packs that are pressing talk, in the order that they pressed it. The first `limit` of them
  // have the floor and the rest are waiting, so nobody has to be moved from a queue to a floor.
  pub readonly line: List<Name> = [],
  pub readonly light_count: Int = 0,
}

pub fn Channel.new(name: Name, limit: Limit) -> Channel { Channel { name, limit } }

pub fn Channel.talkers(self) -> [Name] { @line[..min(@limit, @line.size)] }

pub fn Channel.waiting(self) -> [Name] { @line[min(@limit, @line.size)..] }

pub fn Channel.join(edit self, pack: Name) { @members.add(pack) }

pub fn Channel.leave(edit self, pack: Name) -> List<Notice> {
  notices = @release(pack)
  @members.swap_remove(pack)
  notices
}

// A pack that presses again keeps its place, and is told it again.
pub fn Channel.press(edit self, pack: Name) -> List<Notice> fails NotMember {
  if not @members.has(pack) { fail NotMember {} }
  if @line.find(pack) is some(position) { return [@standing_notice(position)] }
  @line.push(pack)
  [@standing_notice(@line.size - 1)]
}

pub fn Channel.release(edit self, pack: Name) -> List<Notice> {
  position = @line.find(pack) else return []
  _ = @line.remove(position)

  // Everyone behind it moves up, which is news to all but those who were already talking.
  var notices: List<Notice> = [@notice(pack, :standing(:off))]
  for moved in max(position, @limit - 1)..@line.size { notices.push(@standing_notice(moved)) }
  notices
}

// The pack that flashed sees its own light too, so it knows where that came among the others.
pub fn Channel.flash(edit self, pack: Name) -> List<Notice> fails NotMember {
  if not @members.has(pack) { fail NotMember {} }
  @light_count += 1
  light = Light { number: @light_count, from: pack }
  @members.map(member => @notice(member, :light(light)))
}

// Tells the pack at this position in the line where it stands.
fn Channel.standing_notice(self, position: Size) -> Notice {
  standing: Standing = if position < @limit { :talking } else { :waiting(position - @limit + 1) }
  @notice(@line[position], :standing(standing))
}

fn Channel.notice(self, to: Name, event: Event) -> Notice { Notice { to, channel: @name, event } }
