// The base station's channels, and what each request does to them. Nothing here waits or uses a
// port.
import ./channel { Channel }
import ./name { Name }

// What a pack can ask for. A Text is the name of a channel, which may not exist.
pub type Action = join(Text) | leave(Text) | disconnect

pub type Request = pack(Name, Action)

pub type Refusal = unknown_channel
pub type Reply = ok | refused(Refusal)

pub data Station { channels: List<Channel> }

pub fn Station.handle(edit self, request: Request) -> Reply {
  :pack(pack, action) = request
  @act(pack, action) catch refusal { return :refused(refusal) }
  :ok
}

fn Station.act(edit self, pack: Name, action: Action) fails Refusal {
  match action {
    :join(name) => @channels[@find(name)].join(pack)
    :leave(name) => @channels[@find(name)].leave(pack)
    :disconnect => for edit channel in @channels { channel.leave(pack) }
  }
}

fn Station.find(self, name: Str) -> Size fails Refusal {
  @channels.find_where(channel => channel.name == name) else fail :unknown_channel
}
