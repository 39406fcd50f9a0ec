// The one task that holds the station. It takes requests in the order that they arrive, and
// finishes each before it starts the next, so that order is the same for everyone.
import server/mailbox
import ./channel { Notice }
import ./roster { Roster }
import ./station { Reply, Request, Station }

pub shared port Requests = mailbox.Mailbox<Request, Reply>

// Answers requests until it's canceled.
pub fn run(initial: Station) {
  claim never uses network  // So no pack's socket can hold it up.
  claim never uses Roster except [answer]
  claim never uses Station.handle except [answer]
  claim never uses Station.disconnect except [Station.handle, deliver]

  var station = copy initial
  mailbox.serve(Requests, request => {
    claim before answer(_, answered) { answered == request }
    claim answer.calls.size == 1

    answer(edit station, request)
  })
}

fn answer(edit station: Station, request: Request) -> Reply {
  // The request is carried out once, and its notices are posted before the next is looked at.
  claim Station.handle.calls.size == 1 and deliver.calls.size == 1
  claim any Station.handle(_, handled) returned outcome {
    handled == request and outcome.reply == result
  }

  claim before deliver(_, notices) {
    any Station.handle returned outcome { outcome.notices == notices }
  }

  claim never uses Roster except [deliver]

  outcome = station.handle(request, Clock.now())
  deliver(edit station, outcome.notices)
  outcome.reply
}

// A pack that has fallen too far behind is taken off its channels here, since its own task may be
// stuck in a write. That makes more notices.
fn deliver(edit station: Station, notices: [Notice]) {
  // These notices are posted first, and then those of each disconnect in turn.
  claim if succeeds { Roster.post.calls.size == 1 + Station.disconnect.calls.size }
  claim before Roster.post(posted) {
    Roster.post.calls.size == Station.disconnect.calls.size
      and if Station.disconnect called {
        last Station.disconnect returned made and made == posted
      } else {
        posted == notices
      }
  }

  // Every pack that's too slow is taken off, and no other is.
  claim every Roster.post returned overflowed {
    every pack in overflowed { station.is_rid_of(pack) }
  }

  claim before Station.disconnect(_, pack) {
    any Roster.post returned overflowed { overflowed.has(pack) }
  }

  var too_slow = Roster.post(notices)
  while too_slow.pop() is some(pack) {
    invariant every Roster.post returned overflowed {
      every slow in overflowed { too_slow.has(slow) or station.is_rid_of(slow) }
    }

    too_slow.append(Roster.post(station.disconnect(pack)))
  }
}

// Returns none if the caller is canceled or the owner has stopped, as in a shutdown.
pub fn ask(request: Request) -> Reply? {
  claim before mailbox.call<Request, Reply>(_, sent, _) { sent == request }
  claim mailbox.call.calls.size == 1

  mailbox.call(Requests, request) catch _ { none }
}
