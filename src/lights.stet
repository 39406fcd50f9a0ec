// The rules for call lights, proved of the station and the roster together, from a request to the
// bytes in a pack's outbox. Nothing calls these functions, whose bodies say what's proved.
import ./channel { Light, Notice }
import ./name { Name }
import ./outbox { line_for }
import ./protocol { event_line }
import ./roster { Packs, lines_for }
import ./station { Station }

// A flash puts its light, once, after all that a member has yet to be sent, unless that member has
// fallen too far behind. The light's number is the channel's next, whichever member it is.
pub fn member_gets_light(
  edit station: Station,
  edit packs: Packs,
  index: Size,
  from: Name,
  member: Name,
  now: Moment,
) -> ProofOnly<Bool> {
  claim result

  channel = copy (station.channels.get(index) else return proof_only(true))
  if not (channel.members.has(from) and channel.members.has(member)) { return proof_only(true) }
  before = copy (packs.outboxes.get(member) else return proof_only(true))

  notices = station.handle(:pack(from, :flash(copy channel.name)), now).notices
  _ = packs.post(notices)

  light = Light { number: channel.light_count + 1, from, at: now }
  spec receivers = notices.map(notice => notice.to)
  prove receivers == channel.members.keys()
  spec own = receivers.find(member) else 0
  prove 0 <= own < notices.size and notices[own].to == member
  prove every i in 0..notices.size { i == own or receivers[i] != member }
  proof sole_notice(member, notices, own)
  prove line_for(notices[own]) == event_line(channel.name, :light(light))

  after = packs.outboxes.get(member) else return proof_only(false)
  proof_only(
    after.has_overflowed
      or after.lines.bytes == before.lines.bytes + event_line(channel.name, :light(light)),
  )
}

// A flash leaves no trace in the outbox of a pack that isn't a member of that channel.
pub fn outsider_gets_nothing(
  edit station: Station,
  edit packs: Packs,
  name: Name,
  from: Name,
  outsider: Name,
  now: Moment,
) -> ProofOnly<Bool> {
  claim result

  if station.channels.any(channel => channel.name == name and channel.members.has(outsider)) {
    return proof_only(true)
  }

  before = copy packs
  _ = packs.post(station.handle(:pack(from, :flash(name)), now).notices)
  proof_only(identical(packs.outboxes.get(outsider), before.outboxes.get(outsider)))
}

proof fn sole_notice(pack: Name, notices: [Notice], own: Int) {
  require 0 <= own < notices.size
  require every i in 0..notices.size { (notices[i].to == pack) == (i == own) }
  claim lines_for(pack, notices) == line_for(notices[own])
}
