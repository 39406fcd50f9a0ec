// The one task that holds the station. It takes requests in the order that they arrive, and
// finishes each before it starts the next, so that order is the same for everyone.
import server/mailbox
import ./roster { Roster }
import ./station { Reply, Request, Station }

pub shared port Requests = mailbox.Mailbox<Request, Reply>

// Answers requests until it's canceled.
pub fn run(initial: Station) {
  var station = copy initial
  mailbox.serve(Requests, request => {
    outcome = station.handle(request, Clock.now())
    Roster.post(outcome.notices)
    outcome.reply
  })
}

// Returns none if the caller is canceled or the owner has stopped, as in a shutdown.
pub fn ask(request: Request) -> Reply? {
  mailbox.call(Requests, request) catch _ { none }
}
