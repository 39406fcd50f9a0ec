// The one task that holds the station. It takes requests in the order that they arrive, and
// carries each out before it starts the next, so that order is the same for everyone.
import server/mailbox
import ./channel { Notice }
import ./roster { Roster, Seat }
import ./station { Action, Order, Reply, Request, Station }

// A request as a connection makes it. A pack's has a seat, since its name may have been taken over.
pub type Call = pack(Seat, Action) | console(Order)

pub shared port Requests = mailbox.Mailbox<Call, Reply>

// Answers requests until it's canceled.
pub fn run(initial: Station) {
  claim never uses network  // So no pack's socket can hold it up.
  claim never uses Roster except [take_calls]
  claim never uses answer except [take_call]
  claim never uses Station.handle except [answer]
  claim never uses Station.disconnect except [Station.handle, deliver]
  claim never uses Station.tell_places except [post_places]
  claim never uses Station.with_patch

  var station = copy initial
  mailbox.serve_batches(Requests, Size.largest(), calls => {
    claim before take_calls(_, taken) { taken == calls }
    claim take_calls.calls.size == 1

    take_calls(edit station, calls)
  })
}

// Takes all the calls that are waiting. Those who moved up a queue are told at the end, which is
// still before any reply is sent, and before any connection can look in its outbox.
fn take_calls(edit station: Station, calls: [Call]) -> List<Reply> {
  // Each call is taken once, in its turn.
  claim before take_call(_, taken) { calls.get(take_call.calls.size) == taken }
  claim take_call.calls.size == calls.size

  // No place is left owing.
  claim every channel in station.channels { channel.moved_from is none }

  claim never uses Roster except [take_call, post_places]

  replies = calls.map(call => take_call(edit station, call))
  post_places(edit station)
  replies
}

fn post_places(edit station: Station) {
  // Just the places that were owed are posted, once.
  claim Station.tell_places.calls.size == 1 and Roster.post.calls.size == 1
  claim before Roster.post(posted) {
    any Station.tell_places returned places { places == posted }
  }

  claim never uses Roster except [Roster.post]

  _ = Roster.post(station.tell_places())  // Places don't count toward an outbox's size.
}

fn take_call(edit station: Station, call: Call) -> Reply {
  // Only the connection that holds a pack's name now can act in it.
  claim before answer(_, request) {
    match call {
      :console(order) => request == :console(order)
      :pack(seat, action) => {
        Roster.holds(seat) returned true
          and request == :pack(
            seat.pack,
            if action is :connect and answer never called { :disconnect } else { action },
          )
      }
    }
  }

  // The holder's call is carried out once, after a disconnect if it's a connect, and gets that
  // reply.
  claim if Roster.holds returned false {
    answer never called
  } else {
    answer.calls.size == (if call is :pack(_, :connect) { 2 } else { 1 })
      and last answer returned reply
      and reply == result
  }

  // An outbox is emptied just between its old connection's disconnect and its new one's connect.
  claim before Roster.discard_output(pack) {
    call is :pack(seat, :connect) and pack == seat.pack and answer.calls.size == 1
  }

  claim before answer(_, request) {
    if request is :pack(pack, :connect) { Roster.discard_output(pack) called }
  }

  claim never uses Roster except [answer, Roster.holds, Roster.discard_output]

  match call {
    :console(order) => answer(edit station, :console(order))
    :pack(seat, action) => {
      if not Roster.holds(seat) { return :refused(:replaced) }
      if action is :connect {
        _ = answer(edit station, :pack(seat.pack, :disconnect))
        Roster.discard_output(seat.pack)
      }

      answer(edit station, :pack(seat.pack, action))
    }
  }
}

fn answer(edit station: Station, request: Request) -> Reply {
  // The request is carried out once, and its notices are posted before the next is looked at.
  claim Station.handle.calls.size == 1 and deliver.calls.size == 1
  claim any Station.handle(_, handled) returned outcome {
    handled == request and outcome.reply == result
  }

  claim before deliver(_, notices) {
    any Station.handle returned outcome { outcome.notices == notices }
  }

  claim never uses Roster except [deliver]

  outcome = station.handle(request, Clock.now())
  deliver(edit station, outcome.notices)
  outcome.reply
}

// A pack that has fallen too far behind is taken off its channels here. Its own task doesn't look
// in its outbox while its socket is full, so could take seconds to notice. That makes more notices.
fn deliver(edit station: Station, notices: [Notice]) {
  // These notices are posted first, and then those of each disconnect in turn.
  claim if succeeds { Roster.post.calls.size == 1 + Station.disconnect.calls.size }
  claim before Roster.post(posted) {
    Roster.post.calls.size == Station.disconnect.calls.size
      and if Station.disconnect called {
        last Station.disconnect returned made and made == posted
      } else {
        posted == notices
      }
  }

  // Every pack that's too slow is taken off, and no other is.
  claim every Roster.post returned overflowed {
    every pack in overflowed { station.is_rid_of(pack) }
  }

  claim before Station.disconnect(_, pack) {
    any Roster.post returned overflowed { overflowed.has(pack) }
  }

  var too_slow = Roster.post(notices)
  while too_slow.pop() is some(pack) {
    invariant every Roster.post returned overflowed {
      every slow in overflowed { too_slow.has(slow) or station.is_rid_of(slow) }
    }

    too_slow.append(Roster.post(station.disconnect(pack)))
  }
}

// Returns none if the caller is canceled or the owner has stopped, as in a shutdown.
pub fn ask(call: Call) -> Reply? {
  claim before mailbox.call<Call, Reply>(_, sent, _) { sent == call }
  claim mailbox.call.calls.size == 1

  mailbox.call(Requests, call) catch _ { none }
}
