// The one task that holds the station. It takes requests in the order that they arrive, and
// finishes each before it starts the next, so that order is the same for everyone.
import server/mailbox
import ./channel { Notice }
import ./roster { Roster }
import ./station { Reply, Request, Station }

pub shared port Requests = mailbox.Mailbox<Request, Reply>

// Answers requests until it's canceled.
pub fn run(initial: Station) {
  var station = copy initial
  mailbox.serve(Requests, request => {
    outcome = station.handle(request, Clock.now())
    deliver(edit station, outcome.notices)
    outcome.reply
  })
}

// A pack that has fallen too far behind is taken off its channels here, since its own task may be
// stuck in a write. That makes more notices.
fn deliver(edit station: Station, notices: [Notice]) {
  var too_slow = Roster.post(notices)
  while too_slow.pop() is some(pack) { too_slow.append(Roster.post(station.disconnect(pack))) }
}

// Returns none if the caller is canceled or the owner has stopped, as in a shutdown.
pub fn ask(request: Request) -> Reply? {
  mailbox.call(Requests, request) catch _ { none }
}
