// The packs that are connected, and what each has yet to be sent. A name belongs to one connection
// at a time. The owner adds to the outboxes and never writes to a socket, so it never waits for a
// slow pack.
import tasks
import ./channel { Notice }
import ./name { Name }
import ./outbox { Outbox, line_for, max_size, place_after }

pub const max_packs = 1000
const notice_added = tasks.Notify.new()

pub shared port Roster = Packs {
  sign_in,
  sign_out,
  holds,
  post,
  has_output,
  take_output,
  discard_output,
}

// One connection's hold on a pack's name. Only signing in makes one, and no two have one number.
pub type Seat { pub readonly pack: Name, pub readonly number: Int }

Seat is Equal

pub type SignIn = accepted(Seat) | name_taken | full

pub type Packs {
  pub readonly room: Size,
  pub readonly outboxes: Map<Name, Outbox> = Map(),
  pub readonly holders: Map<Name, Int> = Map(),  // the number of each pack's latest seat
  pub readonly seat_count: Int = 0,
}
  claim @outboxes.size <= @room
  claim every pack: Name { @holders.has(pack) == @outboxes.has(pack) }
  claim every _, number in @holders { number <= @seat_count }
  claim every method { @room == old @room }
  claim every method except [sign_in, sign_out] { identical(@holders, old @holders) }
  // A seat that has lost its name never gets it back.
  claim every method {
    @seat_count >= old @seat_count and every seat: Seat {
      if seat.number <= old @seat_count and @holds(seat) { (old self).holds(seat) }
    }
  }

spec fn only_changes(pack: Name, before: Packs, after: Packs) -> Bool {
  every other: Name {
    other == pack
      or (identical(after.outboxes.get(other), before.outboxes.get(other))
        and after.holders.get(other) == before.holders.get(other))
  }
}

spec fn Packs.has_overflowed(self, pack: Name) -> Bool {
  @outboxes.get(pack) is some(outbox) and outbox.has_overflowed
}

// The lines of just this pack's notices, in their order.
pub spec fn lines_for(pack: Name, notices: [Notice]) -> [u8] {
  notices.flat_map(notice => if notice.to == pack { line_for(notice) } else { [] })
}

spec fn latest_place(pack: Name, channel: Name, place: Int?, notices: [Notice]) -> Int? {
  last = notices.last() else return place
  earlier = latest_place(pack, channel, place, notices[..notices.size - 1])
  if last.to == pack { place_after(earlier, channel, last) } else { earlier }
}

// Whether a pack's outbox was given all of that pack's notices and no others, unless they don't
// fit.
spec fn is_posted(pack: Name, notices: [Notice], before: Outbox, after: Outbox) -> Bool {
  lines = before.lines.bytes + lines_for(pack, notices)
  if before.has_overflowed or lines.size > max_size { return after.has_overflowed }
  not after.has_overflowed and after.lines.bytes == lines and every channel: Name {
    after.places.get(channel) == latest_place(pack, channel, before.places.get(channel), notices)
  }
}

pub fn new(room: Size = max_packs) -> Packs { Packs { room } }

// This is woken when the pack has something new to be sent, or its name is taken over.
pub fn output_added(pack: Name) -> tasks.Notify { notice_added.derive_from_text(pack) }

// With a patch, the connection has given the pack's key, so it takes the name over.
pub fn Packs.sign_in(edit self, pack: Name, has_patch: Bool) -> SignIn {
  claim (result is :name_taken) == ((old @outboxes).has(pack) and not has_patch)
  claim (result is :accepted(_))
    == if (old @outboxes).has(pack) { has_patch } else { old @outboxes.size < @room }

  // The newcomer is the name's only holder.
  claim if result is :accepted(seat) {
    seat.pack == pack
      and seat.number == @seat_count
      and seat.number > old @seat_count
      and @holds(seat)
      and every other: Seat {
        if other.pack == pack and @holds(other) { other == seat }
      }
  }

  // A pack inherits nothing from an earlier one of its name, and disturbs no other name.
  claim if result is :accepted(_) {
    @outboxes.get(pack) is some(outbox) and outbox.is_empty() and only_changes(pack, old self, self)
  } else {
    identical(self, old self)
  }

  if @outboxes.has(pack) {
    if not has_patch { return :name_taken }
    output_added(pack).wake_all()
  } else if @outboxes.size >= @room {
    return :full
  }

  @seat_count += 1
  @holders[pack] = @seat_count
  @outboxes[pack] = Outbox()
  :accepted(Seat { pack, number: @seat_count })
}

pub fn Packs.holds(self, seat: Seat) -> Bool { @holders.get(seat.pack) == seat.number }

pub fn Packs.sign_out(edit self, seat: Seat) {
  claim if (old self).holds(seat) {
    not @outboxes.has(seat.pack) and only_changes(seat.pack, old self, self)
  } else {
    identical(self, old self)
  }

  if not @holds(seat) { return }
  @holders.swap_remove(seat.pack)
  @outboxes.swap_remove(seat.pack)
}

// Returns the packs whose outboxes this made overflow.
pub fn Packs.post(edit self, notices: [Notice]) -> List<Name> {
  claim every pack: Name { @outboxes.has(pack) == (old @outboxes).has(pack) }
  claim every pack: Name {
    if (old @outboxes).get(pack) is some(before) and @outboxes.get(pack) is some(after) {
      is_posted(pack, notices, before, after)
    }
  }

  // Nothing reaches a pack that has no notice.
  claim every pack: Name {
    notices.any(notice => notice.to == pack)
      or identical(@outboxes.get(pack), (old @outboxes).get(pack))
  }

  claim every pack: Name {
    result.has(pack) == (@has_overflowed(pack) and not (old self).has_overflowed(pack))
  }

  var overflowed = List<Name>()
  for notice in notices {
    edit outbox = @outboxes.get(notice.to) else panic("a pack signed out but is still on a channel")
    if outbox.has_overflowed { continue }
    if not outbox.has_news() { output_added(notice.to).wake_all() }
    outbox.add(notice)
    if outbox.has_overflowed { overflowed.push(notice.to) }
  }

  overflowed
}

pub fn Packs.has_output(self, pack: Name) -> Bool {
  claim @outboxes.get(pack) is some(own) and result == not own.is_empty()

  outbox = @outboxes.get(pack) else panic("the pack isn't signed in")
  outbox.has_news()
}

// Returns none if the pack's outbox has overflowed, or is no longer this seat's.
pub fn Packs.take_output(edit self, seat: Seat) -> Text? {
  claim only_changes(seat.pack, old self, self)
  claim if (old self).holds(seat) {
    (result is none) == (old self).has_overflowed(seat.pack)
      and (result is none) == @has_overflowed(seat.pack)
  } else {
    result is none and identical(self, old self)
  }

  claim if result is some(text) {
    (old @outboxes).get(seat.pack) is some(before)
      and text.bytes == before.contents()
      and @outboxes.get(seat.pack) is some(after)
      and after.is_empty()
  }

  if not @holds(seat) { return none }
  edit outbox = @outboxes.get(seat.pack) else panic("the pack isn't signed in")
  outbox.take_text()
}

pub fn Packs.discard_output(edit self, pack: Name) {
  claim @outboxes.get(pack) is some(own) and own.is_empty() and only_changes(pack, old self, self)

  edit outbox = @outboxes.get(pack) else panic("the pack isn't signed in")
  outbox = Outbox()
}
