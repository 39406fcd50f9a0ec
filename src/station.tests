// Compares the station with a plain model, which is written from SPEC.md and shares none of its
// code. It keeps the floor and the queue apart, and tells a pack whenever its standing has changed.
import ./protocol

type Pack = ann | bo | cy | di | ed
type Party = stage | cams

type Step =
  | join(Pack, Party)
  | leave(Pack, Party)
  | talk(Pack, Party)
  | flash(Pack, Party)
  | release(Pack)
  | disconnect(Pack)
  | cut(Party)

type SmallLimit = Int where 1 <= it <= 3

data Model {
  party: Party,
  limit: Int,
  members: List<Pack> = Pack.all,
  floor: List<Pack> = [],
  queue: List<Pack> = [],
  flashes: Int = 0,
}

fn Model.standing(self, pack: Pack) -> Text {
  if @queue.find(pack) is some(index) { return "waiting {@party} {index + 1}\n" }
  if @floor.has(pack) { "talking {@party}\n" } else { "off {@party}\n" }
}

fn Model.let_go(edit self, pack: Pack) {
  @floor.retain(other => other != pack)
  @queue.retain(other => other != pack)
}

fn Model.remove(edit self, pack: Pack) {
  @let_go(pack)
  @members.retain(other => other != pack)
}

fn Model.refuses(self, step: Step) -> Bool {
  match step {
    :talk(pack, party) | :flash(pack, party) => party == @party and not @members.has(pack)
    else => false
  }
}

fn Model.apply(edit self, step: Step) {
  if @refuses(step) { return }
  match step {
    :join(pack, party) if party == @party => _ = @members.push_unique(pack)
    :leave(pack, party) if party == @party => @remove(pack)
    :talk(pack, party) if party == @party and not @floor.has(pack) => _ = @queue.push_unique(pack)
    :flash(_, party) if party == @party => @flashes += 1
    :release(pack) => @let_go(pack)
    :disconnect(pack) => @remove(pack)
    :cut(party) if party == @party => @floor.clear()
    else => {}
  }

  while @floor.size < @limit and not @queue.is_empty() { @floor.push(@queue.remove(0)) }
}

// What a pack should be sent, when a step takes a channel from `was` to `now`.
fn news(was: Model, step: Step, now: Model, pack: Pack) -> Text {
  if was.refuses(step) { return "" }
  if step == :cut(now.party) and was.floor.has(pack) { return "cut {now.party}\n" }
  if step is :flash(from, party) and party == now.party and now.members.has(pack) {
    return "light {party} {now.flashes} {from}\n"
  }

  has_changed = now.standing(pack) != was.standing(pack)
  if has_changed or step == :talk(pack, now.party) { now.standing(pack) } else { "" }
}

fn request_for(step: Step) -> Request {
  match step {
    :join(pack, party) => :pack(pack.name, :join(party.name))
    :leave(pack, party) => :pack(pack.name, :leave(party.name))
    :talk(pack, party) => :pack(pack.name, :talk(party.name))
    :flash(pack, party) => :pack(pack.name, :flash(party.name))
    :release(pack) => :pack(pack.name, :release)
    :disconnect(pack) => :pack(pack.name, :disconnect)
    :cut(party) => :console(:cut(party.name))
  }
}

test "the station agrees with a plain model" (
  limit: SmallLimit,
  pressed: List<(Pack, Party)>,
  steps: List<Step>,
) {
  var station = Station { channels: [Channel("stage", limit), Channel("cams", 1)] }
  var models = [Model { party: :stage, limit }, Model { party: :cams, limit: 1 }]
  for pack in Pack.all {
    for party in Party.all {
      _ = station.handle(request_for(:join(pack, party)), Moment.epoch())
    }
  }

  // Random steps alone would seldom build a long queue.
  for step in pressed.map(((pack, party)) => Step.talk(pack, party)) + steps {
    was = copy models
    for edit model in models { model.apply(step) }

    outcome = station.handle(request_for(step), Moment.epoch())
    expected: Reply = if was.any(model => model.refuses(step)) {
      :refused(:not_member)
    } else {
      :ok
    }

    expect outcome.reply == expected
    for pack in Pack.all {
      sent = outcome.notices
        .filter(notice => notice.to == pack.name)
        .map(notice => protocol.format_event(notice.channel, notice.event))
      expect sent.join("")
        == news(was[0], step, models[0], pack) + news(was[1], step, models[1], pack)
    }

    :listed(listings) = station.handle(:console(:list), Moment.epoch()).reply else panic("no list")
    for index, model in models {
      expect listings[index].talkers.join(" ") == model.floor.map(pack => pack.name).join(" ")
      expect listings[index].waiting.join(" ") == model.queue.map(pack => pack.name).join(" ")
    }
  }
}
