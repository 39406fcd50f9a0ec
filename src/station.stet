// The base station's channels, and what each request does to them. Nothing here waits or uses a
// port.
import ./channel { Channel, NotMember, Notice }
import ./name { Name }

// What a pack can ask for. A Text is the name of a channel, which may not exist.
pub type Action = join(Text) | leave(Text) | talk(Text) | release | flash(Text) | disconnect

pub type Request = pack(Name, Action)

pub type Refusal = unknown_channel | not_member
pub type Reply = ok | refused(Refusal)

// The reply goes to whoever made the request.
pub data Outcome { reply: Reply = :ok, notices: List<Notice> = [] }

pub data Station { channels: List<Channel> }

pub fn Station.handle(edit self, request: Request) -> Outcome {
  :pack(pack, action) = request
  notices = @act(pack, action) catch e {
    match e {
      Refusal(refusal) => return Outcome { reply: :refused(refusal) }
      NotMember(_) => return Outcome { reply: :refused(:not_member) }
    }
  }

  Outcome { notices }
}

fn Station.act(edit self, pack: Name, action: Action) -> List<Notice> {
  match action {
    :join(name) => {
      @channels[@find(name)].join(pack)
      []
    }
    :leave(name) => @channels[@find(name)].leave(pack)
    :talk(name) => @channels[@find(name)].press(pack)
    :release => @release(pack)
    :flash(name) => @channels[@find(name)].flash(pack)
    :disconnect => @disconnect(pack)
  }
}

fn Station.release(edit self, pack: Name) -> List<Notice> {
  var notices = List<Notice>()
  for edit channel in @channels { notices.append(channel.release(pack)) }
  notices
}

fn Station.disconnect(edit self, pack: Name) -> List<Notice> {
  var notices = List<Notice>()
  for edit channel in @channels { notices.append(channel.leave(pack)) }
  notices
}

fn Station.find(self, name: Str) -> Size fails Refusal {
  @channels.find_where(channel => channel.name == name) else fail :unknown_channel
}
