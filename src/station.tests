// Compares the station with a plain model, which is written from the spec and shares none of its
// code. It keeps the floor and the queue apart, and tells a pack whenever its standing has changed.
import ./protocol

type Pack = ann | bo | cy | di | ed
type Party = stage | cams

type Step =
  | join(Pack, Party)
  | leave(Pack, Party)
  | talk(Pack, Party)
  | flash(Pack, Party)
  | release(Pack)
  | disconnect(Pack)
  | cut(Party)
  | limit(Party, AskedLimit)
  | connect(Pack)
  | patch(Pack, Party)
  | unpatch(Pack, Party)

type SmallLimit = Int where 1 <= it <= 3
type AskedLimit = Int where 0 <= it <= 5

data Model {
  party: Party,
  limit: Int,
  members: List<Pack> = Pack.all,
  floor: List<Pack> = [],
  queue: List<Pack> = [],
  flashes: Int = 0,
  has_patch: Bool = false,
  patched: List<Pack> = Pack.all,
  online: List<Pack> = Pack.all,
}

fn Model.standing(self, pack: Pack) -> Text {
  if @queue.find(pack) is some(index) { return "waiting {@party} {index + 1}\n" }
  if @floor.has(pack) { "talking {@party}\n" } else { "off {@party}\n" }
}

fn Model.let_go(edit self, pack: Pack) {
  @floor.retain(other => other != pack)
  @queue.retain(other => other != pack)
}

fn Model.remove(edit self, pack: Pack) {
  @let_go(pack)
  @members.retain(other => other != pack)
}

fn Model.refusal(self, step: Step) -> Refusal? {
  match step {
    :talk(pack, party) | :flash(pack, party) if party == @party and not @members.has(pack) =>
      :not_member
    :join(pack, party) if party == @party and not @patched.has(pack) => :not_patched
    :patch(_, _) | :unpatch(_, _) if not @has_patch => :no_patch
    :limit(_, 0) => :bad_limit
    :limit(party, limit) if party == @party and @floor.size > limit => :too_many_talkers
    else => none
  }
}

fn Model.refuses(self, step: Step) -> Bool { @refusal(step) is not none }

// A pack only connects to a station with a patch, and there it does nothing else until it has.
fn Model.can_happen(self, step: Step) -> Bool {
  match step {
    :connect(pack) => not @online.has(pack) and @has_patch
    :join(pack, _) | :leave(pack, _) | :talk(pack, _) | :flash(pack, _) | :release(pack) =>
      @online.has(pack) or not @has_patch
    else => true
  }
}

fn Model.apply(edit self, step: Step) {
  if @refuses(step) { return }
  match step {
    :join(pack, party) if party == @party => _ = @members.push_unique(pack)
    :leave(pack, party) if party == @party => @remove(pack)
    :talk(pack, party) if party == @party and not @floor.has(pack) => _ = @queue.push_unique(pack)
    :flash(_, party) if party == @party => @flashes += 1
    :release(pack) => @let_go(pack)
    :disconnect(pack) => {
      @remove(pack)
      @online.retain(other => other != pack)
    }
    :connect(pack) => {
      @online.push(pack)
      if @patched.has(pack) { @members.push(pack) }
    }
    :patch(pack, party) if party == @party and not @patched.has(pack) => {
      @patched.push(pack)
      if @online.has(pack) { @members.push(pack) }
    }
    :unpatch(pack, party) if party == @party => {
      @remove(pack)
      @patched.retain(other => other != pack)
    }
    :cut(party) if party == @party => @floor.clear()
    :limit(party, limit) if party == @party => @limit = limit
    else => {}
  }

  while @floor.size < @limit and not @queue.is_empty() { @floor.push(@queue.remove(0)) }
}

// What a pack should be sent, when a step takes a channel from `was` to `now`.
fn news(was: Model, step: Step, now: Model, pack: Pack) -> Text {
  if was.refuses(step) { return "" }
  if now.online.has(pack) and was.patched.has(pack) and not now.patched.has(pack) {
    return "unpatched {now.party}\n"
  }

  is_new = step == :connect(pack) or not was.patched.has(pack)
  if now.online.has(pack) and now.patched.has(pack) and is_new { return "patched {now.party}\n" }
  if step == :cut(now.party) and was.floor.has(pack) { return "cut {now.party}\n" }
  if step is :flash(from, party) and party == now.party and now.members.has(pack) {
    return "light {party} {now.flashes} {from}\n"
  }

  has_changed = now.standing(pack) != was.standing(pack)
  if has_changed or step == :talk(pack, now.party) { now.standing(pack) } else { "" }
}

fn request_for(step: Step) -> Request {
  match step {
    :join(pack, party) => :pack(pack.name, :join(party.name))
    :leave(pack, party) => :pack(pack.name, :leave(party.name))
    :talk(pack, party) => :pack(pack.name, :talk(party.name))
    :flash(pack, party) => :pack(pack.name, :flash(party.name))
    :release(pack) => :pack(pack.name, :release)
    :disconnect(pack) => :pack(pack.name, :disconnect)
    :cut(party) => :console(:cut(party.name))
    :limit(party, limit) => :console(:limit(party.name, Limit.of(limit)))
    :connect(pack) => :pack(pack.name, :connect)
    :patch(pack, party) => :console(:patch(pack.name, party.name))
    :unpatch(pack, party) => :console(:unpatch(pack.name, party.name))
  }
}

// A station with no patch, where everyone has joined both channels.
fn all_joined(limit: SmallLimit) -> (Station, List<Model>) {
  var station = Station { channels: [Channel("stage", limit), Channel("cams", 1)] }
  for pack in Pack.all {
    for party in Party.all {
      _ = station.handle(request_for(:join(pack, party)), Moment.epoch())
    }
  }

  (station, [Model { party: :stage, limit }, Model { party: :cams, limit: 1 }])
}

test "however many steps come before the places are told, each pack ends up knowing its own" (
  limit: SmallLimit,
  batches: List<List<Step>>,
) {
  var (station, models) = all_joined(limit)
  var last_told = Map<(Text, Text), Text>()
  presses = Party.all.flat_map(party => Pack.all.map(pack => Step.talk(pack, party)))
  for batch in [presses] + batches {
    var notices = List<Notice>()
    for step in batch.filter(step => models[0].can_happen(step)) {
      if not models.any(model => model.refuses(step)) {
        for edit model in models { model.apply(step) }
      }

      notices.append(station.handle(request_for(step), Moment.epoch()).notices)
    }

    for notice in notices + station.tell_places() {
      if notice.event is :light(_) { continue }
      told = protocol.format_event(notice.channel, notice.event)
      last_told[(notice.to, notice.channel)] = told.replace("cut ", "off ")
    }

    for model in models {
      for pack in Pack.all {
        expect last_told.get((pack.name, model.party.name)) == model.standing(pack)
      }
    }
  }
}

test "the station agrees with a plain model" (
  limit: SmallLimit,
  pressed: List<(Pack, Party)>,
  steps: List<Step>,
) {
  (station, models) = all_joined(limit)

  // Random steps alone would seldom build a long queue.
  compare(station, models, pressed.map(((pack, party)) => Step.talk(pack, party)) + steps)
}

test "a station with a patch agrees with the model" (
  limit: SmallLimit,
  left_out: [(Pack, Party); 3],
  pressed: List<(Pack, Party)>,
  steps: List<Step>,
) {
  var patch: Patch = Map()
  for pack in Pack.all {
    parties = Party.all.filter(party => not left_out.has((pack, party)))
    patch[pack.name] = Set.of(parties.map(party => Name(party.name)))
  }

  station = Station { channels: [Channel("stage", limit), Channel("cams", 1)] }.with_patch(patch)
  models = Party.all.map(party => Model {
    party,
    limit: if party == :stage { limit } else { 1 },
    members: [],
    has_patch: true,
    patched: Pack.all.filter(pack => not left_out.has((pack, party))),
    online: [],
  })

  arrivals = Pack.all.map(pack => Step.connect(pack))
  compare(
    station,
    models,
    arrivals + pressed.map(((pack, party)) => Step.talk(pack, party)) + steps,
  )
}

fn packs_reply(models: [Model]) -> Text {
  if not models[0].has_patch { return "error no_patch\n" }
  var text = ""
  for pack in Pack.all {
    text.add(
      if models[0].online.has(pack) { "pack {pack} online\n" } else { "pack {pack} offline\n" }
    )
    for model in models.filter(model => model.patched.has(pack)) {
      text.add(
        "patched {pack} {model.party} " + if model.members.has(pack) { "in\n" } else { "out\n" }
      )
    }
  }

  text + "ok\n"
}

fn compare(take station: Station, take models: List<Model>, steps: [Step]) {
  for step in steps {
    if not models[0].can_happen(step) { continue }
    was = copy models
    for edit model in models { model.apply(step) }

    outcome = station.handle(request_for(step), Moment.epoch())
    expected: Reply = if (was[0].refusal(step) else was[1].refusal(step)) is some(refusal) {
      :refused(refusal)
    } else if step is :limit(_, _) | :patch(_, _) | :unpatch(_, _) and was == models {
      :unchanged
    } else {
      :ok
    }

    expect outcome.reply == expected
    notices = outcome.notices + station.tell_places()
    for pack in Pack.all {
      sent = notices
        .filter(notice => notice.to == pack.name)
        .sorted_by(notice => notice.channel != "stage")
        .map(notice => protocol.format_event(notice.channel, notice.event))
      expect sent.join("")
        == news(was[0], step, models[0], pack) + news(was[1], step, models[1], pack)
    }

    expect protocol.format_reply(station.handle(:console(:packs), Moment.epoch()).reply)
      == packs_reply(models)
    :listed(listings) = station.handle(:console(:list), Moment.epoch()).reply else panic("no list")
    for index, model in models {
      expect listings[index].limit == model.limit
      expect listings[index].talkers.join(" ") == model.floor.map(pack => pack.name).join(" ")
      expect listings[index].waiting.join(" ") == model.queue.map(pack => pack.name).join(" ")
    }
  }
}
