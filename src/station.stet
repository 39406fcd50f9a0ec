// The base station's channels, and what each request does to them. Nothing here waits or uses a
// port.
import ./channel {
  Channel, Limit, Listing, Notice, nobody_overtakes, patched_notices, tells_of_changes,
  tells_standing,
}
import ./name { Name }
import ./patch { Patch }
import ./refusal { Refusal }

// What a pack can ask for. A Text is the name of a channel, which may not exist. Its connection
// asks for `connect` once the pack has given its key, and for `disconnect` as it ends.
pub type Action =
  | connect
  | join(Text)
  | leave(Text)
  | talk(Text)
  | release
  | flash(Text)
  | disconnect

// What the console can ask for. A pack that it names may not exist either.
pub type Order =
  | list
  | packs
  | cut(Text)
  | limit(channel: Text, limit: Limit?)  // none if the word that it gave isn't a limit
  | patch(pack: Text, channel: Text)
  | unpatch(pack: Text, channel: Text)

pub type Request = pack(Name, Action) | console(Order)

// `unchanged` is the `ok` for a limit, a patch or an unpatch that had nothing to do.
pub type Reply =
  | ok
  | unchanged
  | listed(List<Listing>)
  | listed_packs(List<PackListing>)
  | refused(Refusal)

// What the console is shown of a pack, and of each channel that it's patched to.
pub data PackListing { name: Name, is_online: Bool, channels: List<Membership> }
pub data Membership { channel: Name, is_member: Bool }

// The reply goes to whoever made the request.
pub data Outcome { reply: Reply = :ok, notices: List<Notice> = [] }

pub type Station {
  pub readonly channels: List<Channel> = [],
  pub readonly packs: List<Name> = [],  // the patch's packs in the file's order, if there's a patch
  pub readonly online: Set<Name> = Set(),  // those of them that are connected
}
  // A patch covers every channel, and lasts.
  claim every channel in @channels { (channel.patched is none) == @packs.is_empty() }
  claim every method { @packs == old @packs }
  // A name means one channel.
  claim every i in 0..@channels.size {
    every j in 0..i { @channels[j].name != @channels[i].name }
  }

// The name of the channel that a request is for, if it's for just one.
spec fn named_channel(request: Request) -> Text? {
  match request {
    :pack(_, :join(name) | :leave(name) | :talk(name) | :flash(name)) => name
    :console(:cut(name) | :limit(name, _) | :patch(_, name) | :unpatch(_, name)) => name
    :pack(_, :connect | :release | :disconnect) | :console(:list | :packs) => none
  }
}

// Why a request has to be refused, if it does.
spec fn refusal_of(channels: [Channel], packs: [Name], request: Request) -> Refusal? {
  if request is :console(:packs) and packs.is_empty() { return :no_patch }
  if request is :console(:patch(pack, _) | :unpatch(pack, _)) {
    if packs.is_empty() { return :no_patch }
    if every known in packs { known != pack } { return :unknown_pack }
  }

  name = named_channel(request) else return none
  if every channel in channels { channel.name != name } { return :unknown_channel }
  match request {
    :pack(pack, :talk(_) | :flash(_)) => {
      is_member = any channel in channels { channel.name == name and channel.members.has(pack) }
      if is_member { none } else { :not_member }
    }
    :pack(pack, :join(_)) => {
      is_admitted = any channel in channels { channel.name == name and channel.admits(pack) }
      if is_admitted { none } else { :not_patched }
    }
    :console(:limit(_, none)) => :bad_limit
    :console(:limit(_, some(limit))) => {
      has_room = any channel in channels { channel.name == name and fits_talkers(channel, limit) }
      if has_room { none } else { :too_many_talkers }
    }
    else => none
  }
}

spec fn fits_talkers(channel: Channel, limit: Limit) -> Bool {
  min(channel.limit, channel.line.size) <= limit
}

spec fn limit_after(channel: Channel, request: Request) -> Limit {
  match request {
    :console(:limit(name, some(limit))) if name == channel.name and fits_talkers(channel, limit) =>
      limit
    else => channel.limit
  }
}

// Whether a request adds this channel to this pack's patch, which didn't have it.
spec fn Station.patches(self, channel: Channel, request: Request, pack: Name) -> Bool {
  request is :console(:patch(whom, name))
    and whom == pack
    and name == channel.name
    and @packs.has(pack)
    and not channel.admits(pack)
}

// Whether a request takes this channel from this pack's patch, which had it.
spec fn Station.unpatches(self, channel: Channel, request: Request, pack: Name) -> Bool {
  request is :console(:unpatch(whom, name))
    and whom == pack
    and name == channel.name
    and @packs.has(pack)
    and channel.is_patched(pack)
}

spec fn Station.is_patched_after(self, channel: Channel, request: Request, pack: Name) -> Bool {
  @patches(channel, request, pack)
    or (channel.is_patched(pack) and not @unpatches(channel, request, pack))
}

spec fn Station.is_online_after(self, request: Request, pack: Name) -> Bool {
  match request {
    :pack(from, :connect) if from == pack => true
    :pack(from, :disconnect) if from == pack => false
    else => @online.has(pack)
  }
}

spec fn Station.is_member_after(self, channel: Channel, request: Request, pack: Name) -> Bool {
  if @patches(channel, request, pack) { return @online.has(pack) }
  if @unpatches(channel, request, pack) { return false }
  match request {
    :pack(from, :connect) if from == pack and channel.is_patched(pack) => true
    :pack(from, :join(name)) if from == pack and name == channel.name => channel.admits(pack)
    :pack(from, :leave(name)) if from == pack and name == channel.name => false
    :pack(from, :disconnect) if from == pack => false
    else => channel.members.has(pack)
  }
}

spec fn Station.line_after(self, channel: Channel, request: Request) -> [Name] {
  line = channel.line
  match request {
    :pack(pack, :talk(name)) if name == channel.name => {
      if channel.members.has(pack) and not line.has(pack) { line + [pack] } else { line }
    }
    :pack(pack, :leave(name)) if name == channel.name => line.filter(other => other != pack)
    :pack(pack, :release | :disconnect) => line.filter(other => other != pack)
    :console(:cut(name)) if name == channel.name => line[min(channel.limit, line.size)..]
    :console(:unpatch(_, _)) => line.filter(pack => not @unpatches(channel, request, pack))
    else => line
  }
}

spec fn makes_light(channel: Channel, request: Request) -> Bool {
  request is :pack(pack, :flash(name)) and name == channel.name and channel.members.has(pack)
}

// Whether a request did just what it should to a channel, which may be nothing.
pub spec fn Station.is_applied(self, before: Channel, request: Request, after: Channel) -> Bool {
  after.name == before.name
    and after.limit == limit_after(before, request)
    and (after.patched is none) == (before.patched is none)
    and after.line == @line_after(before, request)
    and after.light_count == before.light_count + (if makes_light(before, request) { 1 } else { 0 })
    and every pack: Name {
      after.members.has(pack) == @is_member_after(before, request, pack)
        and after.is_patched(pack) == @is_patched_after(before, request, pack)
    }
}

// Whether a notice is about this channel, is true, and is for one of its members. A light needs a
// flash, and a pack is told `cut` just when the director has forced it off. Only news of its patch
// may be for a pack that wasn't a member.
spec fn Station.is_warranted(
  self,
  notice: Notice,
  before: Channel,
  request: Request,
  after: Channel,
) -> Bool {
  if notice.event is :patched {
    return after.bears_out(notice)
      and (request == :pack(notice.to, :connect) or @patches(before, request, notice.to))
  }

  if notice.event is :unpatched {
    return after.bears_out(notice)
      and @unpatches(before, request, notice.to)
      and (@online.has(notice.to) or before.members.has(notice.to))
  }

  is_cut = request is :console(:cut(name)) and name == before.name
  after.bears_out(notice)
    and before.members.has(notice.to)
    and (notice.event is :light(_)) == makes_light(before, request)
    and (notice.event is :cut) == (is_cut and before.stands(notice.to, :talking))
}

pub spec fn Station.is_rid_of(self, pack: Name) -> Bool {
  every channel in @channels { not channel.members.has(pack) and not channel.line.has(pack) }
}

pub fn Station.new() -> Station { Station {} }

// Returns false if there's a channel of that name already.
pub fn Station.add_channel(edit self, name: Name, limit: Limit) -> Bool {
  proved require @packs.is_empty()
  claim result == every channel in old @channels { channel.name != name }
  claim if result {
    identical(@channels, old @channels + [Channel(name, limit)])
  } else {
    identical(self, old self)
  }

  if @channels.any(channel => channel.name == name) { return false }
  @channels.push(Channel(name, limit))
  true
}

// A station with the same channels and this patch, to which no pack has connected.
pub fn Station.with_patch(self, patch: Patch) -> Station {
  proved require not patch.is_empty()
  claim result.packs == patch.keys() and result.channels.size == @channels.size
  claim result.online.is_empty() and every channel in result.channels { channel.members.is_empty() }
  claim every i, channel in result.channels {
    channel.name == @channels[i].name and channel.limit == @channels[i].limit and every pack: Name {
      channel.admits(pack) == (patch.get(pack) is some(names) and names.has(channel.name))
    }
  }

  channels =
    @channels.map(channel => Channel(channel.name, channel.limit, patched_to(channel.name, patch)))
  Station { channels, packs: patch.keys() }
}

fn patched_to(channel: Name, patch: Patch) -> Set<Name> {
  claim every pack: Name {
    result.has(pack) == (patch.get(pack) is some(names) and names.has(channel))
  }

  var packs = Set<Name>()
  for pack, channels in patch {
    if channels.has(channel) { packs.add(pack) }
  }

  packs
}

// Carries out one request. Its claims are the station's rules, by subject.
pub fn Station.handle(edit self, request: Request, now: Moment) -> Outcome {
  // ---- What each request does ----

  // Each channel changes just as the request asks, which may be not at all.
  claim @channels.size == old @channels.size
  claim every i in 0..@channels.size {
    (old self).is_applied((old @channels)[i], request, @channels[i])
  }

  // A pack is online from when it connects until it disconnects.
  claim every pack: Name {
    @online.has(pack) == (old self).is_online_after(request, pack)
  }

  // ---- Replies ----

  // A fair request is never refused, and one that's refused changes nothing.
  claim match refusal_of(old @channels, @packs, request) {
    some(refusal) => {
      result.reply == :refused(refusal) and result.notices.is_empty() and identical(self, old self)
    }
    none => match request {
      :console(:list) => result.reply is :listed(_)
      :console(:packs) => result.reply is :listed_packs(_)
      :console(:limit(_, _) | :patch(_, _) | :unpatch(_, _)) => result.reply is :ok | :unchanged
      else => result.reply is :ok
    }
  }

  // If there's nothing to change, nobody is told anything.
  claim if result.reply is :unchanged { result.notices.is_empty() and identical(self, old self) }

  // The console is shown each channel as it is.
  claim if result.reply is :listed(listings) {
    identical(self, old self) and listings == @channels.map(channel => channel.listing())
  }

  // And it's shown each pack as it is, in the patch's order.
  claim if result.reply is :listed_packs(listings) {
    identical(self, old self) and listings == @packs.map(pack => @pack_listing(pack))
  }

  // ---- Floors, queues and members ----

  // Whatever a pack asks for, no other loses its membership, or its floor or place to a later one.
  claim if request is :pack(pack, _) {
    every i, before in old @channels {
      nobody_overtakes(before.line, @channels[i].line)
        and (every other in before.line { other == pack or @channels[i].line.has(other) })
        and (every other in before.members { other == pack or @channels[i].members.has(other) })
    }
  }

  // A pack that releases or disconnects has no floor or place left.
  claim if request is :pack(pack, :release | :disconnect) {
    every channel in @channels { not channel.line.has(pack) }
  }

  // One that disconnects is a member of nothing.
  claim if request is :pack(pack, :disconnect) {
    every channel in @channels { not channel.members.has(pack) }
  }

  // ---- Limits ----

  // Only a console changes a limit, and only that of the channel that it named.
  claim every i, before in old @channels {
    @channels[i].limit == before.limit
      or (request is :console(:limit(name, _)) and name == before.name)
  }

  // Once it has its `ok`, that's the channel's limit. The reply says whether that's a change.
  claim if request is :console(:limit(name, limit)) and result.reply is :ok | :unchanged {
    any i, before in old @channels {
      before.name == name
        and limit == @channels[i].limit
        and (result.reply is :unchanged) == (limit == before.limit)
    }
  }

  // Whatever limit is asked for, every talker keeps the floor, and only those who waited are told.
  claim if request is :console(:limit(name, _)) {
    (every i, before in old @channels {
      every pack in before.talkers() { @channels[i].stands(pack, :talking) }
    })
      and every notice in result.notices {
        any before in old @channels { before.name == name and before.waiting().has(notice.to) }
      }
  }

  // ---- The patch ----

  // Only a console changes the patch.
  claim if request is :pack(_, _) {
    every i, before in old @channels {
      every pack: Name { @channels[i].admits(pack) == before.admits(pack) }
    }
  }

  // With a patch, nobody talks, waits, flashes or is sent a light without being patched.
  claim if not @packs.is_empty() {
    (every channel in @channels {
      every pack in channel.line { channel.is_patched(pack) }
    })
      and every notice in result.notices {
        if notice.event is :light(light) {
          any channel in @channels {
            channel.name == notice.channel
              and channel.is_patched(notice.to)
              and channel.is_patched(light.from)
          }
        }
      }
  }

  // A change to the patch is `ok`, and a connected pack is told of it once, and of nothing else.
  claim every channel in old @channels {
    every pack: Name {
      if (old self).patches(channel, request, pack)
          or (old self).unpatches(channel, request, pack) {
        result.reply is :ok
          and (not @online.has(pack) or result.notices.count(notice => notice.to == pack) == 1)
          and every notice in result.notices {
            notice.to != pack or notice.event is :patched | :unpatched
          }
      }
    }
  }

  // A `patch` or an `unpatch` is only `ok` if it changed the patch. Otherwise it's `unchanged`.
  claim if request is :console(:patch(_, _) | :unpatch(_, _)) and result.reply is :ok {
    any channel in old @channels {
      any pack in @packs {
        (old self).patches(channel, request, pack) or (old self).unpatches(channel, request, pack)
      }
    }
  }

  // A pack that connects is told its patch, in the channels' order.
  claim if request is :pack(pack, :connect) {
    result.notices == (old @channels).flat_map(channel => patched_notices(channel, pack))
  }

  // ---- Notices and lights ----

  // Every notice is true, and is called for. So no pack is told of a floor or a place that it
  // doesn't have, or of another channel's light.
  claim every notice in result.notices {
    any i in 0..@channels.size {
      (old self).is_warranted(notice, (old @channels)[i], request, @channels[i])
    }
  }

  // No notice is left out. A pack is told whenever its standing changes, though a new place in a
  // queue may be left for `tell_places`.
  claim every i in 0..@channels.size {
    tells_of_changes((old @channels)[i], @channels[i], result.notices)
  }

  // A member that presses talk is told where it stands, even if that hasn't changed.
  claim every channel in old @channels {
    if request is :pack(pack, :talk(name)) and name == channel.name and channel.members.has(pack) {
      tells_standing(result.notices, pack, channel.name)
    }
  }

  // However long a queue is, it takes two notices at most for a pack to go from it. So the work
  // doesn't grow with the square of the number that go at once.
  claim if request is :pack(_, :leave(_) | :release | :disconnect) | :console(:unpatch(_, _)) {
    result.notices.size <= 2 * @channels.size
  }

  // Each member is sent a light once, and they're all sent the same one.
  claim every channel in old @channels {
    if request is :pack(pack, _) and makes_light(channel, request) {
      result.notices.map(notice => notice.to) == channel.members.keys()
        and every notice in result.notices {
          notice.channel == channel.name
            and notice.event is :light(light)
            and light.number == channel.light_count + 1
            and light.from == pack
        }
    }
  }

  @carry_out(request, now) catch refusal { Outcome { reply: :refused(refusal) } }
}

// Tells the packs that have moved up a queue, since this was last called, where they now stand.
pub fn Station.tell_places(edit self) -> List<Notice> {
  claim @channels.size == old @channels.size and identical(@online, old @online)
  claim every i, before in old @channels {
    @channels[i].is_settled_from(before) and tells_of_changes(before, @channels[i], result)
  }

  claim every notice in result {
    notice.event is :standing(:waiting(_))
      and any channel in @channels { channel.bears_out(notice) }
  }

  var notices = List<Notice>()
  for edit channel in @channels { notices.append(channel.tell_places()) }
  notices
}

fn Station.carry_out(edit self, request: Request, now: Moment) -> Outcome {
  match request {
    :pack(pack, action) => Outcome { notices: @act(pack, action, now) }
    :console(:cut(name)) => Outcome { notices: @channels[@find(name)].cut() }
    :console(:limit(name, limit)) => @set_limit(@find(name), limit)
    :console(:list) => Outcome { reply: :listed(@channels.map(channel => channel.listing())) }
    :console(:packs) => {
      if @packs.is_empty() { fail Refusal.no_patch }
      Outcome { reply: :listed_packs(@packs.map(pack => @pack_listing(pack))) }
    }
    :console(:patch(pack, name)) => @patch(@find_pack(pack), @find(name))
    :console(:unpatch(pack, name)) => @unpatch(@find_pack(pack), @find(name))
  }
}

fn Station.set_limit(edit self, index: Size, given: Limit?) -> Outcome {
  proved require index < @channels.size
  claim @channels.size == old @channels.size
  claim every i, before in old @channels {
    (old self).is_applied(
      before,
      :console(:limit((old @channels)[index].name, given)),
      @channels[i],
    )
  }

  limit = given else fail Refusal.bad_limit
  edit channel = @channels[index]
  if limit == channel.limit { return Outcome { reply: :unchanged } }
  Outcome { notices: channel.set_limit(limit) }
}

fn Station.pack_listing(self, pack: Name) -> PackListing {
  claim result.name == pack and result.is_online == @online.has(pack)
  claim result.channels
    == @channels
      .filter(channel => channel.is_patched(pack))
      .map(channel => Membership { channel: channel.name, is_member: channel.members.has(pack) })

  var channels = List<Membership>()
  for channel in @channels {
    if channel.is_patched(pack) {
      channels.push(Membership { channel: channel.name, is_member: channel.members.has(pack) })
    }
  }

  PackListing { name: pack, is_online: @online.has(pack), channels }
}

fn Station.patch(edit self, pack: Name, index: Size) -> Outcome {
  proved require index < @channels.size and @packs.has(pack)
  claim @channels.size == old @channels.size
  claim every i, before in old @channels {
    (old self).is_applied(before, :console(:patch(pack, (old @channels)[index].name)), @channels[i])
  }

  edit channel = @channels[index]
  if channel.is_patched(pack) { return Outcome { reply: :unchanged } }
  channel.patch(pack)
  Outcome { notices: if @online.has(pack) { channel.connect(pack) } else { [] } }
}

fn Station.unpatch(edit self, pack: Name, index: Size) -> Outcome {
  proved require index < @channels.size and @packs.has(pack)
  claim @channels.size == old @channels.size
  claim every i, before in old @channels {
    (old self).is_applied(
      before,
      :console(:unpatch(pack, (old @channels)[index].name)),
      @channels[i],
    )
  }

  edit channel = @channels[index]
  if not channel.is_patched(pack) { return Outcome { reply: :unchanged } }
  Outcome { notices: channel.unpatch(pack, @online.has(pack)) }
}

// These claims are part of `handle`'s, whose proof takes a long search without them.
fn Station.act(edit self, pack: Name, action: Action, now: Moment) -> List<Notice> {
  claim @channels.size == old @channels.size
  claim if succeeds {
    every i in 0..@channels.size { tells_of_changes((old @channels)[i], @channels[i], result) }
  }

  claim if succeeds {
    every notice in result {
      any i in 0..@channels.size {
        (old self).is_warranted(notice, (old @channels)[i], :pack(pack, action), @channels[i])
      }
    }
  }

  match action {
    :connect => @connect(pack)
    :join(name) => {
      @channels[@find(name)].join(pack)
      []
    }
    :leave(name) => @channels[@find(name)].leave(pack)
    :talk(name) => @channels[@find(name)].press(pack)
    :release => @release(pack)
    :flash(name) => @channels[@find(name)].flash(pack, now)
    :disconnect => @disconnect(pack)
  }
}

fn Station.connect(edit self, pack: Name) -> List<Notice> {
  claim @channels.size == old @channels.size
  claim every i in 0..@channels.size {
    (old self).is_applied((old @channels)[i], :pack(pack, :connect), @channels[i])
  }

  claim result == (old @channels).flat_map(channel => patched_notices(channel, pack))
  claim every other: Name {
    @online.has(other) == (other == pack or (old @online).has(other))
  }

  @online.add(pack)
  var notices = List<Notice>()
  for edit channel in @channels { notices.append(channel.connect(pack)) }
  notices
}

fn Station.release(edit self, pack: Name) -> List<Notice> {
  claim @channels.size == old @channels.size
  claim every i in 0..@channels.size {
    (old self).is_applied((old @channels)[i], :pack(pack, :release), @channels[i])
      and tells_of_changes((old @channels)[i], @channels[i], result)
  }

  claim every notice in result {
    any i in 0..@channels.size {
      (old self).is_warranted(notice, (old @channels)[i], :pack(pack, :release), @channels[i])
    }
  }

  claim result.size <= 2 * @channels.size
  claim identical(@online, old @online)

  var notices = List<Notice>()
  for edit channel in @channels { notices.append(channel.release(pack)) }
  notices
}

// The owner calls this itself for a pack that's too slow.
pub fn Station.disconnect(edit self, pack: Name) -> List<Notice> {
  claim @channels.size == old @channels.size
  claim every i in 0..@channels.size {
    (old self).is_applied((old @channels)[i], :pack(pack, :disconnect), @channels[i])
      and tells_of_changes((old @channels)[i], @channels[i], result)
  }

  claim every notice in result {
    any i in 0..@channels.size {
      (old self).is_warranted(notice, (old @channels)[i], :pack(pack, :disconnect), @channels[i])
    }
  }

  claim result.size <= 2 * @channels.size
  claim @is_rid_of(pack)
  claim every other: Name {
    if (old self).is_rid_of(other) { @is_rid_of(other) }
  }

  claim every other: Name {
    @online.has(other) == (other != pack and (old @online).has(other))
  }

  @online.swap_remove(pack)
  var notices = List<Notice>()
  for edit channel in @channels { notices.append(channel.leave(pack)) }
  notices
}

fn Station.find(self, name: Str) -> Size fails Refusal {
  @channels.find_where(channel => channel.name == name) else fail :unknown_channel
}

fn Station.find_pack(self, name: Str) -> Name fails Refusal {
  if @packs.is_empty() { fail :no_patch }
  @packs.first_where(pack => pack == name) else fail :unknown_pack
}
