// The base station's channels, and what each request does to them. Nothing here waits or uses a
// port.
import ./channel { Channel, Listing, NotMember, Notice }
import ./name { Name }

// What a pack can ask for. A Text is the name of a channel, which may not exist.
pub type Action = join(Text) | leave(Text) | talk(Text) | release | flash(Text) | disconnect

// What the console can ask for.
pub type Order = list | cut(Text)

pub type Request = pack(Name, Action) | console(Order)

pub type Refusal = unknown_channel | not_member | too_fast
pub type Reply = ok | listed(List<Listing>) | refused(Refusal)

// The reply goes to whoever made the request.
pub data Outcome { reply: Reply = :ok, notices: List<Notice> = [] }

pub data Station { channels: List<Channel> }

pub fn Station.handle(edit self, request: Request, now: Moment) -> Outcome {
  // No pack is told of a floor or a place that it doesn't have, or of another channel's light.
  claim every notice in result.notices {
    any channel in @channels { channel.bears_out(notice) }
  }

  claim if request is :pack(pack, :release | :disconnect) {
    every channel in @channels { not channel.line.has(pack) }
  }

  claim if request is :pack(pack, :disconnect) {
    every channel in @channels { not channel.members.has(pack) }
  }

  @carry_out(request, now) catch e {
    match e {
      Refusal(refusal) => Outcome { reply: :refused(refusal) }
      NotMember(_) => Outcome { reply: :refused(:not_member) }
    }
  }
}

fn Station.carry_out(edit self, request: Request, now: Moment) -> Outcome {
  match request {
    :pack(pack, action) => Outcome { notices: @act(pack, action, now) }
    :console(:cut(name)) => Outcome { notices: @channels[@find(name)].cut() }
    :console(:list) => Outcome { reply: :listed(@channels.map(channel => channel.listing())) }
  }
}

fn Station.act(edit self, pack: Name, action: Action, now: Moment) -> List<Notice> {
  match action {
    :join(name) => {
      @channels[@find(name)].join(pack)
      []
    }
    :leave(name) => @channels[@find(name)].leave(pack)
    :talk(name) => @channels[@find(name)].press(pack)
    :release => @release(pack)
    :flash(name) => @channels[@find(name)].flash(pack, now)
    :disconnect => @disconnect(pack)
  }
}

fn Station.release(edit self, pack: Name) -> List<Notice> {
  var notices = List<Notice>()
  for edit channel in @channels { notices.append(channel.release(pack)) }
  notices
}

pub fn Station.disconnect(edit self, pack: Name) -> List<Notice> {
  var notices = List<Notice>()
  for edit channel in @channels { notices.append(channel.leave(pack)) }
  notices
}

fn Station.find(self, name: Str) -> Size fails Refusal {
  @channels.find_where(channel => channel.name == name) else fail :unknown_channel
}
