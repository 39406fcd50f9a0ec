# Notes

## What must always hold
1. No channel ever has more talkers than its limit, and nobody waits while a floor is free.
2. Waiting talkers get the floor in the order they pressed talk. However many packs go at once, those that stay keep their order, and each ends up told its true place.
3. A pack that releases talk or disconnects leaves every queue at once, and frees every floor it held. That includes one that's dropped as `silent` or `too_slow`.
4. Nobody else is forced off a channel, unless a console asked to cut that channel or to unpatch that pack from it, or a newer connection gave that pack's key.
5. Every member of a channel sees its call lights in the order they arrived, with none missing.
6. A pack never talks, waits or flashes on a channel, or is given a new light from it, unless it's a member at that moment. With a patch, it has to be patched to the channel at that moment too.
7. Only a console lists the channels or the packs, cuts a channel, or changes the patch or a limit. A `limit CHANNEL N` changes no other channel's limit, and once it has its `ok`, that channel's limit is N.
8. Only the latest connection to give a pack's key acts in that pack's name.
9. A pack that's dead, slow or misbehaving doesn't hold up the others. The exception is a client that keeps taking new names when there's no patch, as README.md says.
10. A bad key disturbs nobody and locks nobody out, and a connection that has been replaced or turned away never keeps out a right key or a right token. Without a patch, that covers only connections that never signed in.
11. Every token that the station starts with can sign in, and none is under 16 bytes.
12. No key is ever printed, and none that the station starts with is a channel's name.

## Other rules

### Lines and names
- A line may have 256 bytes, and end in LF or CR LF. A longer or blank one is a `bad_command`. So is one that isn't UTF-8, even if the fault is in a `limit`'s N, unless the fault earns it a `bad_key`.
- Names are case-sensitive.
- Without a patch, a pack that reconnects gets `name_taken` until its old connection has closed or timed out, and then starts with no channels.
- With a patch, a name that no pack could have gets `bad_key`, like any unknown one. A `pack` line with no name, or with a word after its key, is a `bad_command`.

### Talking and flashing
- A pack may talk on several channels at once.
- Joining twice, or leaving or releasing with nothing to give up, is `ok`, even on a channel that the pack isn't patched to. Pressing talk again keeps the pack's place, and tells it again.
- A pack that joins isn't sent earlier lights.
- A pack may flash 20 times a second, in bursts of up to 100, on all its channels together. More get `too_fast`, and nobody sees them. A flash that's refused for another reason counts too.
- That limit goes by the pack's name, so neither reconnecting nor a takeover starts it again, and packs behind one gateway don't use up each other's.

### The console
- A cut leaves the queue, which moves up. A pack that's cut stays a member, and goes to the back if it presses again. Each cut is logged with the console's name, even if nobody was talking.
- A `limit`, a `patch` or an `unpatch` that changes nothing isn't logged.
- A `limit`'s N is read as the command line's is, so `+3` and `03` are both 3.
- A pack that has left a channel is still told when it's unpatched from it.
- The console sees the latest light of each of the last 100 packs to flash on a channel, even those that have gone.

### Slow and ending connections
- A console has 10 minutes to send each line, and a new connection has 10 seconds to send its first. As for a pack, part of a line buys no time. A line that arrives in time counts, even if the station is held up.
- A pack is dropped as `too_slow` once 256 KB of notices are waiting behind those that are being sent, or if it sends a command while 256 KB are still being sent.
- A pack or a console is dropped, with no `bye`, if its socket is full and takes nothing for 5 seconds. Until then, a pack's commands are still carried out at once.
- When a pack's connection ends, it leaves its channels first, and then has 5 seconds to read what was being sent. It loses what's left of that time when its pack's key is given again.
- A connection that's replaced doesn't get those 5 seconds, since the next newcomer may need its room. If its socket is full, it's reset. The notices that were waiting for it go to nobody.
- A connection that's turned away before it has signed in is closed straight after its `bye`. If it goes on sending, it's reset, and may then miss the `bye`.

### Starting
- Consoles don't count toward the 1,000 packs. A small machine takes only as many packs as could all fall behind at once, about 150 for each 256 MB, and keeps at least an eighth of its connections for consoles and newcomers.
- CONSOLE_TOKENS is required. It may also be a JSON object, as in `{"TOKEN": "NAME"}`, whose members count as pairs. With `{}`, no console can sign in.
- If its only fault isn't a token's size or a space, but one such as a missing colon, a repeated token or a tab, the station still exits with 2, but blames no pair.
- In a patch file, a line of only spaces and tabs is blank, and the last line needs no ending. A `#` only starts a comment as a line's first byte. A byte order mark that isn't at the very start is like any other bytes. Two packs may have the same key.
- A patch file's bad line is blamed even if the file also has too many packs.
