// One party-line channel and its rules.
import ./name { Name }
import ./refusal { Refusal }

const max_flashers = 100  // how many of the packs that flashed the console is shown

pub type Limit = Int where it >= 1

// Where a pack stands on a channel. The next to get the floor is waiting in place 1.
pub type Standing = off | talking | waiting(place: Int)

// A channel numbers its call lights from 1, in the order that they arrive.
pub data Light { number: Int, from: Name, at: Moment }

// A pack that gets `cut` was forced off by the director.
pub type Event = standing(Standing) | cut | light(Light) | patched | unpatched

// Something that a pack has to be told.
pub data Notice { to: Name, channel: Name, event: Event }

// What the console is shown of a channel.
pub data Listing {
  name: Name,
  limit: Limit,
  talkers: List<Name>,
  waiting: List<Name>,
  lights: List<Light>,
}

pub type Channel {
  pub readonly name: Name,
  pub readonly limit: Limit,                // how many packs may talk at once
  pub readonly patched: Set<Name>? = none,  // none if the station has no patch, so anyone may join
  pub readonly members: Set<Name> = Set(),
  // The packs that are pressing talk, in the order that they pressed it. The first `limit` of them
  // have the floor and the rest are waiting, so nobody has to be moved from a queue to a floor.
  pub readonly line: List<Name> = [],
  // Those who wait at this position or later have moved up, and are owed their new places. Hundreds
  // of packs may go at once, and telling the whole queue for each would hold up the station. So a
  // pack's going leaves the places owing, and `tell_places` tells them once. A cut or a new limit
  // is a single order, and may hand out many floors, so it tells all who moved straight away.
  pub readonly moved_from: Size? = none,
  pub readonly light_count: Int = 0,
  // Each pack's latest light, oldest first, so that one that keeps flashing can't hide the others.
  pub readonly latest_lights: List<Light> = [],
}
  // Only members talk or wait, and none has two places.
  claim every pack in @line { @members.has(pack) }
  claim every i in 0..@line.size {
    every j in 0..i { @line[j] != @line[i] }
  }
  // With a patch, only the packs that are patched to it are members.
  claim every pack in @members { @admits(pack) }
  claim every method except [patch, unpatch] { identical(@patched, old @patched) }
  claim every method { (@patched is none) == (old @patched is none) }
  claim every method except [join, connect, leave, unpatch] { @members == old @members }
  claim every method except [release, leave, unpatch, tell_places] {
    @moved_from == old @moved_from
  }
  claim every method except [flash] { @light_count == old @light_count }
  claim every method except [set_limit] { @limit == old @limit }
  claim every method { @name == old @name }
  claim every method { nobody_overtakes(old @line, @line) }

// Whoever is ahead of a pack that was already in line was ahead of it before.
pub spec fn nobody_overtakes(before: [Name], after: [Name]) -> Bool {
  every i in 0..after.size {
    if before.find(after[i]) is some(was) {
      every j in 0..i { before[..was].has(after[j]) }
    }
  }
}

// Whether the pack at this position in the line has yet to be told its place.
pub spec fn Channel.owes_place(self, position: Int) -> Bool {
  @moved_from is some(first) and first <= position and @limit <= position
}

// Whether it owes no places, and is otherwise just as it was.
pub spec fn Channel.is_settled_from(self, before: Channel) -> Bool {
  identical(self, Channel { ..before, moved_from: none })
}

// Whether every pack that has got the floor, moved up the queue or left the line is sent a notice,
// or else is owed its place. A place that was owed before is sent, or is still owed.
pub spec fn tells_of_changes(before: Channel, after: Channel, notices: [Notice]) -> Bool {
  every i in 0..before.line.size {
    pack = before.line[i]
    is_unchanged = (after.line.get(i) == pack
        and after.limit == before.limit
        and not before.owes_place(i))
      or (i < before.limit and after.stands(pack, :talking))
    is_owed = (after.line.get(i) == pack and after.owes_place(i))
      or (after.line.get(i - 1) == pack and after.owes_place(i - 1))
    is_unchanged or is_owed or tells_standing(notices, pack, before.name)
  }
}

pub spec fn tells_standing(notices: [Notice], pack: Name, channel: Name) -> Bool {
  any notice in notices {
    notice.to == pack
      and notice.channel == channel
      and notice.event is :standing(_) | :cut | :unpatched
  }
}

pub spec fn Channel.stands(self, pack: Name, standing: Standing) -> Bool {
  match standing {
    :off => not @line.has(pack)
    :talking => any i in 0..@line.size { i < @limit and @line[i] == pack }
    :waiting(place) => place >= 1 and @line.get(@limit + place - 1) == pack
  }
}

// Whether a pack that believes this notice is right about the channel, and is entitled to it.
pub spec fn Channel.bears_out(self, notice: Notice) -> Bool {
  notice.channel == @name and match notice.event {
    :standing(standing) => @stands(notice.to, standing)
    :cut => @stands(notice.to, :off)
    :light(light) => @members.has(notice.to) and light.number == @light_count
    :patched => @is_patched(notice.to) and @members.has(notice.to)
    :unpatched =>
      not @admits(notice.to) and not @members.has(notice.to) and @stands(notice.to, :off)
  }
}

// Reads a limit, from the command line or from the console.
pub fn parse_limit(word: Str) -> Limit? { Limit.of(try word.to_int()) }

pub fn Channel.new(name: Name, limit: Limit, take patched: Set<Name>? = none) -> Channel {
  claim result.name == name and result.limit == limit and identical(result.patched, old patched)
  claim result.members.is_empty() and result.light_count == 0

  Channel { name, limit, patched }
}

pub fn Channel.is_patched(self, pack: Name) -> Bool { @patched is some(packs) and packs.has(pack) }

pub fn Channel.admits(self, pack: Name) -> Bool { @patched is none or @is_patched(pack) }

pub fn Channel.talkers(self) -> [Name] {
  claim result.size <= @limit
  claim result + @waiting() == @line
  claim result.size == @limit or @waiting().is_empty()  // Nobody waits while a floor is free.

  @line[..min(@limit, @line.size)]
}

pub fn Channel.waiting(self) -> [Name] { @line[min(@limit, @line.size)..] }

pub fn Channel.listing(self) -> Listing {
  claim result.talkers.size <= @limit and result.talkers + result.waiting == @line
  claim result.talkers.size == @limit or result.waiting.is_empty()
  claim result.name == @name and result.limit == @limit

  Listing {
    name: @name,
    limit: @limit,
    talkers: @talkers(),
    waiting: @waiting(),
    lights: @latest_lights,
  }
}

pub fn Channel.join(edit self, pack: Name) fails Refusal {
  claim if @admits(pack) { succeeds } else { fails :not_patched }
  claim if fails { identical(self, old self) }
  claim every other: Name {
    @members.has(other) == ((succeeds and other == pack) or (old @members).has(other))
  }

  claim @line == old @line

  if not @admits(pack) { fail :not_patched }
  @members.add(pack)
}

// Makes a connected pack a member, if it's patched to this channel.
pub fn Channel.connect(edit self, pack: Name) -> List<Notice> {
  claim every other: Name {
    @members.has(other) == ((@is_patched(pack) and other == pack) or (old @members).has(other))
  }

  claim @line == old @line
  claim result == patched_notices(old self, pack)

  if not @is_patched(pack) { return [] }
  @members.add(pack)
  [@notice(pack, :patched)]
}

pub spec fn patched_notices(channel: Channel, pack: Name) -> [Notice] {
  notice = Notice { to: pack, channel: channel.name, event: :patched }
  if channel.is_patched(pack) { [notice] } else { [] }
}

pub fn Channel.leave(edit self, pack: Name) -> List<Notice> {
  claim every other: Name {
    @members.has(other) == (other != pack and (old @members).has(other))
  }

  claim @line == (old @line).filter(other => other != pack)
  claim every notice in result { @bears_out(notice) }
  claim every notice in result { notice.event is :standing(_) and (old @line).has(notice.to) }
  claim tells_of_changes(old self, self, result)
  claim result.size <= 2

  notices = @release(pack)
  @members.swap_remove(pack)
  notices
}

pub fn Channel.patch(edit self, pack: Name) {
  claim every other: Name {
    @is_patched(other) == ((other == pack and @patched is not none) or (old self).is_patched(other))
  }

  claim @line == old @line

  if edit @patched is some(packs) { packs.add(pack) }
}

// The pack is told just `unpatched`, whatever it loses, and even if it had left the channel.
pub fn Channel.unpatch(edit self, pack: Name, is_online: Bool) -> List<Notice> {
  proved require @is_patched(pack)
  claim every other: Name {
    @is_patched(other) == (other != pack and (old self).is_patched(other))
      and @members.has(other) == (other != pack and (old @members).has(other))
  }

  claim @line == (old @line).filter(other => other != pack)
  claim every notice in result { @bears_out(notice) }
  claim every notice in result {
    if notice.to == pack {
      notice.event is :unpatched
    } else {
      notice.event is :standing(_) and (old @line).has(notice.to)
    }
  }

  claim result.count(notice => notice.to == pack)
    == if is_online or (old @members).has(pack) { 1 } else { 0 }
  claim tells_of_changes(old self, self, result)
  claim result.size <= 2

  is_told = is_online or @members.has(pack)
  var notices = @leave(pack).filter(notice => notice.to != pack)
  if edit @patched is some(packs) { packs.swap_remove(pack) }
  if is_told { notices.push(@notice(pack, :unpatched)) }
  notices
}

// A pack that presses again keeps its place, and is told it again.
pub fn Channel.press(edit self, pack: Name) -> List<Notice> fails Refusal {
  claim if @members.has(pack) { succeeds } else { fails :not_member }
  claim @line == if fails or (old @line).has(pack) { old @line } else { old @line + [pack] }
  claim if succeeds {
    result.size == 1 and result[0].to == pack and @bears_out(result[0])
  }

  if not @members.has(pack) { fail :not_member }
  if @line.find(pack) is some(position) { return [@standing_notice(position)] }
  @line.push(pack)
  [@standing_notice(@line.size - 1)]
}

pub fn Channel.release(edit self, pack: Name) -> List<Notice> {
  claim @line == (old @line).filter(other => other != pack)
  claim every notice in result { @bears_out(notice) }
  claim every notice in result { notice.event is :standing(_) and (old @line).has(notice.to) }
  claim tells_of_changes(old self, self, result)
  claim result.size <= 2

  position = @line.find(pack) else return []
  _ = @line.remove(position)

  // Everyone behind it moves up. If it had a floor, the first in the queue gets that.
  @moved_from = min(@moved_from else position, position)
  var notices: List<Notice> = [@notice(pack, :standing(:off))]
  if position < @limit <= @line.size { notices.push(@standing_notice(@limit - 1)) }
  notices
}

// Tells the packs that are owed their places.
pub fn Channel.tell_places(edit self) -> List<Notice> {
  claim @is_settled_from(old self)
  claim every notice in result {
    @bears_out(notice) and notice.event is :standing(:waiting(_))
  }

  claim tells_of_changes(old self, self, result)

  first = @moved_from.take() else return []
  @standing_notices(max(first, @talkers().size))
}

// Forces the talkers off. They stay members, and one that presses again goes to the back.
pub fn Channel.cut(edit self) -> List<Notice> {
  claim @line == (old self).waiting()
  claim every notice in result { @bears_out(notice) }
  claim every notice in result {
    if (old self).stands(notice.to, :talking) {
      notice.event is :cut
    } else {
      notice.event is :standing(_) and (old @line).has(notice.to)
    }
  }

  claim tells_of_changes(old self, self, result)

  var notices = @talkers().map(talker => @notice(talker, :cut))
  @line.remove_range(0, min(@limit, @line.size))
  notices.append(@standing_notices(0))
  notices
}

// A limit never takes a floor away, so it can't go below the number that are talking.
pub fn Channel.set_limit(edit self, limit: Limit) -> List<Notice> fails Refusal {
  proved require limit != @limit
  claim if min(old @limit, @line.size) <= limit { succeeds } else { fails :too_many_talkers }
  claim if succeeds { @limit == limit } else { identical(self, old self) }
  claim @line == old @line
  claim if succeeds {
    tells_of_changes(old self, self, result) and every notice in result {
      @bears_out(notice) and notice.event is :standing(_) and (old self).waiting().has(notice.to)
    }
  }

  if @talkers().size > limit { fail :too_many_talkers }

  // If any are waiting, the limit is going up, and so they all move.
  first_waiting = @talkers().size
  @limit = limit
  @standing_notices(first_waiting)
}

// The pack that flashed sees its own light too, so it knows where that came among the others.
pub fn Channel.flash(edit self, pack: Name, now: Moment) -> List<Notice> fails Refusal {
  claim if @members.has(pack) { succeeds } else { fails :not_member }
  claim @line == old @line
  claim @light_count == old @light_count + if succeeds { 1 } else { 0 }
  claim if succeeds { result.map(notice => notice.to) == @members.keys() }
  claim if succeeds {
    every notice in result {
      notice.event is :light(light) and light.from == pack and @bears_out(notice)
    }
  }

  if not @members.has(pack) { fail :not_member }
  @light_count += 1
  light = Light { number: @light_count, from: pack, at: now }
  @latest_lights.retain(earlier => earlier.from != pack)
  if @latest_lights.size >= max_flashers { _ = @latest_lights.remove(0) }
  @latest_lights.push(light)
  @members.map(member => @notice(member, :light(light)))
}

// Tells each pack in the line where it stands, from this position on.
fn Channel.standing_notices(self, first: Size) -> List<Notice> {
  var notices = List<Notice>()
  for position in first..@line.size { notices.push(@standing_notice(position)) }
  notices
}

// Tells the pack at this position in the line where it stands.
fn Channel.standing_notice(self, position: Size) -> Notice {
  require position < @line.size

  standing: Standing = if position < @limit { :talking } else { :waiting(position - @limit + 1) }
  @notice(@line[position], :standing(standing))
}

fn Channel.notice(self, to: Name, event: Event) -> Notice { Notice { to, channel: @name, event } }
