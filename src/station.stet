// The base station's channels, and what each request does to them. Nothing here waits or uses a
// port.
import ./channel {
  Channel, Limit, Listing, NotMember, NotPatched, Notice, nobody_overtakes, patched_notices,
  tells_of_changes, tells_standing,
}
import ./name { Name }
import ./patch { Patch }

// What a pack can ask for. A Text is the name of a channel, which may not exist.
pub type Action =
  | connect
  | join(Text)
  | leave(Text)
  | talk(Text)
  | release
  | flash(Text)
  | disconnect

// What the console can ask for.
pub type Order = list | cut(Text)

pub type Request = pack(Name, Action) | console(Order)

// A connection that's refused as `replaced` is sent `bye replaced`, and no error.
pub type Refusal = unknown_channel | not_member | not_patched | too_fast | replaced
pub type Reply = ok | listed(List<Listing>) | refused(Refusal)

// The reply goes to whoever made the request.
pub data Outcome { reply: Reply = :ok, notices: List<Notice> = [] }

pub type Station {
  pub readonly channels: List<Channel> = [],
  pub readonly packs: List<Name> = [],  // the patch's packs in the file's order, if there's a patch
}
  // A patch covers every channel, and lasts.
  claim every channel in @channels { (channel.patched is none) == @packs.is_empty() }
  claim every method { @packs == old @packs }
  // A name means one channel.
  claim every i in 0..@channels.size {
    every j in 0..i { @channels[j].name != @channels[i].name }
  }

// The name of the channel that a request is for, if it's for just one.
spec fn named_channel(request: Request) -> Text? {
  match request {
    :pack(_, :join(name) | :leave(name) | :talk(name) | :flash(name)) => name
    :console(:cut(name)) => name
    :pack(_, :connect | :release | :disconnect) | :console(:list) => none
  }
}

// Why a request has to be refused, if it does.
spec fn refusal_of(channels: [Channel], request: Request) -> Refusal? {
  name = named_channel(request) else return none
  if every channel in channels { channel.name != name } { return :unknown_channel }
  match request {
    :pack(pack, :talk(_) | :flash(_)) => {
      is_member = any channel in channels { channel.name == name and channel.members.has(pack) }
      if is_member { none } else { :not_member }
    }
    :pack(pack, :join(_)) => {
      is_admitted = any channel in channels { channel.name == name and channel.admits(pack) }
      if is_admitted { none } else { :not_patched }
    }
    else => none
  }
}

spec fn is_member_after(channel: Channel, request: Request, pack: Name) -> Bool {
  match request {
    :pack(from, :connect) if from == pack and channel.is_patched(pack) => true
    :pack(from, :join(name)) if from == pack and name == channel.name => channel.admits(pack)
    :pack(from, :leave(name)) if from == pack and name == channel.name => false
    :pack(from, :disconnect) if from == pack => false
    else => channel.members.has(pack)
  }
}

spec fn line_after(channel: Channel, request: Request) -> [Name] {
  line = channel.line
  match request {
    :pack(pack, :talk(name)) if name == channel.name => {
      if channel.members.has(pack) and not line.has(pack) { line + [pack] } else { line }
    }
    :pack(pack, :leave(name)) if name == channel.name => line.filter(other => other != pack)
    :pack(pack, :release | :disconnect) => line.filter(other => other != pack)
    :console(:cut(name)) if name == channel.name => line[min(channel.limit, line.size)..]
    else => line
  }
}

spec fn makes_light(channel: Channel, request: Request) -> Bool {
  request is :pack(pack, :flash(name)) and name == channel.name and channel.members.has(pack)
}

// Whether a request did just what it should to a channel, which may be nothing.
pub spec fn is_applied(before: Channel, request: Request, after: Channel) -> Bool {
  after.name == before.name
    and after.limit == before.limit
    and identical(after.patched, before.patched)
    and after.line == line_after(before, request)
    and after.light_count == before.light_count + (if makes_light(before, request) { 1 } else { 0 })
    and every pack: Name {
      after.members.has(pack) == is_member_after(before, request, pack)
    }
}

// Whether a notice is about this channel, is true, and is for one of its members. A light needs a
// flash, and a pack is told `cut` just when the director has forced it off. Only `patched` may be
// for a pack that wasn't a member.
spec fn is_warranted(notice: Notice, before: Channel, request: Request, after: Channel) -> Bool {
  if notice.event is :patched {
    return after.bears_out(notice) and request == :pack(notice.to, :connect)
  }

  is_cut = request is :console(:cut(name)) and name == before.name
  after.bears_out(notice)
    and before.members.has(notice.to)
    and (notice.event is :light(_)) == makes_light(before, request)
    and (notice.event is :cut) == (is_cut and before.stands(notice.to, :talking))
}

pub spec fn Station.is_rid_of(self, pack: Name) -> Bool {
  every channel in @channels { not channel.members.has(pack) and not channel.line.has(pack) }
}

pub fn Station.new() -> Station { Station {} }

// Returns false if there's a channel of that name already.
pub fn Station.add_channel(edit self, name: Name, limit: Limit) -> Bool {
  proved require @packs.is_empty()
  claim result == every channel in old @channels { channel.name != name }
  claim if result {
    identical(@channels, old @channels + [Channel(name, limit)])
  } else {
    identical(self, old self)
  }

  if @channels.any(channel => channel.name == name) { return false }
  @channels.push(Channel(name, limit))
  true
}

// A station with the same channels and this patch, to which no pack has connected.
pub fn Station.with_patch(self, patch: Patch) -> Station {
  proved require not patch.is_empty()
  claim result.packs == patch.keys() and result.channels.size == @channels.size
  claim every i, channel in result.channels {
    channel.name == @channels[i].name and channel.limit == @channels[i].limit and every pack: Name {
      channel.admits(pack) == (patch.get(pack) is some(names) and names.has(channel.name))
    }
  }

  channels =
    @channels.map(channel => Channel(channel.name, channel.limit, patched_to(channel.name, patch)))
  Station { channels, packs: patch.keys() }
}

fn patched_to(channel: Name, patch: Patch) -> Set<Name> {
  claim every pack: Name {
    result.has(pack) == (patch.get(pack) is some(names) and names.has(channel))
  }

  var packs = Set<Name>()
  for pack, channels in patch {
    if channels.has(channel) { packs.add(pack) }
  }

  packs
}

pub fn Station.handle(edit self, request: Request, now: Moment) -> Outcome {
  claim @channels.size == old @channels.size
  claim every i in 0..@channels.size { is_applied((old @channels)[i], request, @channels[i]) }

  // A fair request is never refused, and one that's refused changes nothing.
  claim match refusal_of(old @channels, request) {
    some(refusal) => {
      result.reply == :refused(refusal) and result.notices.is_empty() and identical(self, old self)
    }
    none => if request is :console(:list) {
      result.reply is :listed(_)
    } else {
      result.reply is :ok
    }
  }

  // Whatever a pack asks for, no other loses its membership, or its floor or place to a later one.
  claim if request is :pack(pack, _) {
    every i, before in old @channels {
      nobody_overtakes(before.line, @channels[i].line)
        and (every other in before.line { other == pack or @channels[i].line.has(other) })
        and (every other in before.members { other == pack or @channels[i].members.has(other) })
    }
  }

  // The console is shown each channel as it is.
  claim if result.reply is :listed(listings) {
    identical(self, old self) and listings == @channels.map(channel => channel.listing())
  }

  // No pack is told of a floor or a place that it doesn't have, or of another channel's light.
  claim every notice in result.notices {
    any channel in @channels { channel.bears_out(notice) }
  }

  claim every notice in result.notices {
    any i in 0..@channels.size {
      is_warranted(notice, (old @channels)[i], request, @channels[i])
    }
  }

  // No notice is left out. A pack is told whenever its standing changes, or it presses talk.
  claim every i in 0..@channels.size {
    tells_of_changes((old @channels)[i], @channels[i], result.notices)
  }

  claim every channel in old @channels {
    if request is :pack(pack, :talk(name)) and name == channel.name and channel.members.has(pack) {
      tells_standing(result.notices, pack, channel.name)
    }
  }

  // Each member is sent a light once, and they're all sent the same one.
  claim every channel in old @channels {
    if request is :pack(pack, _) and makes_light(channel, request) {
      result.notices.map(notice => notice.to) == channel.members.keys()
        and every notice in result.notices {
          notice.channel == channel.name
            and notice.event is :light(light)
            and light.number == channel.light_count + 1
            and light.from == pack
        }
    }
  }

  // A pack that connects is told its patch, in the channels' order.
  claim if request is :pack(pack, :connect) {
    result.notices == (old @channels).flat_map(channel => patched_notices(channel, pack))
  }

  claim if request is :pack(pack, :release | :disconnect) {
    every channel in @channels { not channel.line.has(pack) }
  }

  claim if request is :pack(pack, :disconnect) {
    every channel in @channels { not channel.members.has(pack) }
  }

  @carry_out(request, now) catch e {
    match e {
      Refusal(refusal) => Outcome { reply: :refused(refusal) }
      NotMember(_) => Outcome { reply: :refused(:not_member) }
      NotPatched(_) => Outcome { reply: :refused(:not_patched) }
    }
  }
}

fn Station.carry_out(edit self, request: Request, now: Moment) -> Outcome {
  match request {
    :pack(pack, action) => Outcome { notices: @act(pack, action, now) }
    :console(:cut(name)) => Outcome { notices: @channels[@find(name)].cut() }
    :console(:list) => Outcome { reply: :listed(@channels.map(channel => channel.listing())) }
  }
}

fn Station.act(edit self, pack: Name, action: Action, now: Moment) -> List<Notice> {
  match action {
    :connect => @connect(pack)
    :join(name) => {
      @channels[@find(name)].join(pack)
      []
    }
    :leave(name) => @channels[@find(name)].leave(pack)
    :talk(name) => @channels[@find(name)].press(pack)
    :release => @release(pack)
    :flash(name) => @channels[@find(name)].flash(pack, now)
    :disconnect => @disconnect(pack)
  }
}

fn Station.connect(edit self, pack: Name) -> List<Notice> {
  claim @channels.size == old @channels.size
  claim every i in 0..@channels.size {
    is_applied((old @channels)[i], :pack(pack, :connect), @channels[i])
  }

  claim result == (old @channels).flat_map(channel => patched_notices(channel, pack))

  var notices = List<Notice>()
  for edit channel in @channels { notices.append(channel.connect(pack)) }
  notices
}

fn Station.release(edit self, pack: Name) -> List<Notice> {
  claim @channels.size == old @channels.size
  claim every i in 0..@channels.size {
    is_applied((old @channels)[i], :pack(pack, :release), @channels[i])
      and tells_of_changes((old @channels)[i], @channels[i], result)
  }

  claim every notice in result {
    any i in 0..@channels.size {
      is_warranted(notice, (old @channels)[i], :pack(pack, :release), @channels[i])
    }
  }

  var notices = List<Notice>()
  for edit channel in @channels { notices.append(channel.release(pack)) }
  notices
}

// The owner calls this itself for a pack that's too slow.
pub fn Station.disconnect(edit self, pack: Name) -> List<Notice> {
  claim @channels.size == old @channels.size
  claim every i in 0..@channels.size {
    is_applied((old @channels)[i], :pack(pack, :disconnect), @channels[i])
      and tells_of_changes((old @channels)[i], @channels[i], result)
  }

  claim every notice in result {
    any i in 0..@channels.size {
      is_warranted(notice, (old @channels)[i], :pack(pack, :disconnect), @channels[i])
    }
  }

  claim @is_rid_of(pack)
  claim every other: Name {
    if (old self).is_rid_of(other) { @is_rid_of(other) }
  }

  var notices = List<Notice>()
  for edit channel in @channels { notices.append(channel.leave(pack)) }
  notices
}

fn Station.find(self, name: Str) -> Size fails Refusal {
  @channels.find_where(channel => channel.name == name) else fail :unknown_channel
}
