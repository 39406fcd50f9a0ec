# Party line
A base station for the beltpacks of a live show. Packs join channels over TCP, press talk and flash call lights. Each channel allows only so many talkers at once, and queues the rest. The director's console lists the channels, and can force their talkers off or change their limits. A patch can say which packs the show has, and which channels each is on.

## Running it
Name each channel and its talker limit, and give the console a token.

    stet build
    export CONSOLE_TOKENS=director:$(openssl rand -hex 16)
    tmp/main --listen 127.0.0.1:7000 stage:2 cams:1

CONSOLE_TOKENS may hold several NAME:TOKEN pairs, with commas between them. **A token has 16 to 248 bytes, and no space.** If any pair breaks that, the station exits with code 2 before it listens, and says which is the first, counting from 1. It shows no token and no name.

Nothing is saved and nothing is encrypted, so keep the station on the show's own network. Without a patch, packs have no password, and a client that keeps taking new names can flood a channel with lights, which gets members on slow links dropped, or fill every seat, so that no other pack gets in. It can keep a console out as well.

It takes 1,000 packs if it has 2 GB of memory and 2,048 file descriptors. If it has room for fewer, it says how many as it starts.

### Under load
These were measured over loopback, with 2 GB, 2,048 file descriptors and a patch of 1,000 packs. With all of them signed in, that leaves slots for 472 more connections. One that's replaced, or turned away before it has signed in, gives its slot up at once.

**A flood of connections that send no whole line can get a right key or token `bye station_full`.** Once they've filled the slots, a newcomer has to send its line before about 120 more arrive.

| The flood | A right key that's sent | Refused |
|-|-|-|
| Bad keys, 27,000 connections a second | as it connects | in no try |
| Silent, 7,800 a second | as it connects | in no try |
| Silent, 2,000 a second | 50 ms later | in no try |
| Silent, 3,000 a second | 50 ms later | 9 times in 10 |
| Silent, 500 a second | 200 ms later | in no try |
| Silent, 1,000 a second | 200 ms later | 8 times in 10 |

The show's own packs count too, if over 472 open a second connection and wait before they sign in on it. With 4,096 descriptors, all 1,000 can.

**When many waiting packs go at once, more channels mean a longer wait.** With 999 packs pressing on every channel and 900 of them closing together, a `talk` on a separate channel waited up to 0.1 s with 16 channels, 0.4 s with 64 and 2.3 s with 256.

### The patch
`--patch FILE` is read once, at the start, and is never written. Each line is `NAME KEY CHANNEL...`, with spaces or tabs between the words. A key is 16 to 64 printable ASCII characters, with no space, and isn't exactly the name of one of the station's channels. Blank lines, and those that begin with `#`, are skipped. So is one UTF-8 byte order mark at the very start of the file.

    # Act one
    sm    key0000000000001 cams stage
    cam1  key0000000000002 cams
    spare key0000000000004

A bad name or key, a repeated name or an unknown channel makes the station exit with code 2 before it listens. It gives the first bad line's number, and none of its words. It also exits with 2 if the file can't be read, or has no packs, or more than there's room for.

A pack's `patched` lines count toward the 256 KB that may be waiting for it. So it can be patched to 6,393 channels with 32-letter names, and with more it gets `bye too_slow` as it signs in.

## The protocol
Both sides send lines of words. Each command gets `ok`, `error REASON` or `bye REASON`, after any notices that it caused. This is a pack that finds the channel full, and then gets the floor:

    > pack bo
    < ok
    > join cams
    < ok
    > talk cams
    < waiting cams 1
    < ok
    < light cams 1 ann
    < talking cams
    > release
    < off cams
    < ok

The order of presses and lights is the order in which the station takes them. A station that has been held up may take them in another order than they were sent.

### A pack
Its first line is `pack NAME`. The names of packs and channels have 1 to 32 ASCII letters, digits, `-` or `_`. **A pack has to send a whole line at least every 10 seconds,** or it's taken for dead.

With a patch, its first line is `pack NAME KEY`. It's at once a member of every channel that it's patched to, and is told `patched CHANNEL` for each before its `ok`. It may leave those and join them again, but can't join others. **If the name is already connected, the newcomer takes over.** The old connection loses its floors and places, and is sent `bye replaced` if its socket has room.

| Command | What it does |
|-|-|
| `join CHANNEL` | Becomes a member |
| `leave CHANNEL` | Stops being one, and gives up that channel's floor or queue |
| `talk CHANNEL` | Takes the floor, or else the last place in the queue |
| `release` | Gives up every floor and queue |
| `flash CHANNEL` | Sends a call light to every member, including this pack |
| `ping` | Only shows that the pack is alive |

| Notice | What it means |
|-|-|
| `talking CHANNEL` | You have the floor |
| `waiting CHANNEL PLACE` | You're in the queue, where place 1 is next. It's sent again as you move up. If you move several places before you can be told, you get only the latest |
| `off CHANNEL` | You gave up the floor or your place |
| `cut CHANNEL` | The director forced you off |
| `light CHANNEL NUMBER PACK` | That pack flashed. Each channel numbers its lights from 1 |
| `patched CHANNEL` | You're patched to it, and are now a member |
| `unpatched CHANNEL` | You no longer are, and have lost any floor or place there |

### The console
Its first line is `console TOKEN`. It can send `ping`, `cut CHANNEL` to force that channel's talkers off, and `list`. A list has each channel with its limit, and then its talkers, its queue, and its lights with their numbers and Unix times:

    > list
    < channel stage 2
    < channel cams 1
    < talking cams ann
    < waiting cams 1 bo
    < flashed cams 1 ann 1803891602
    < ok

`limit CHANNEL N` sets that channel's talker limit at once, to any number that the command line takes, from 1 to 9223372036854775807. If that frees floors, the first in the queue get them, and the rest are told their new places. A change is logged with the console's name, and lasts until the station stops. **A limit never takes a floor away.** If more than N are talking, it gets `error too_many_talkers`, so wait for them to release, or cut them first.

With a patch, it has three more commands. A change works on an offline pack too, is logged with the console's name, and lasts until the station stops.

| Command | What it does |
|-|-|
| `patch PACK CHANNEL` | Adds the channel to the pack's patch. A connected pack becomes a member |
| `unpatch PACK CHANNEL` | Takes it away, with the pack's membership, floor and place there |
| `packs` | Lists the packs in the file's order, each with its channels, and whether it's a member now |

    > packs
    < pack sm online
    < patched sm stage in
    < patched sm cams out
    < pack spare offline
    < ok

### Errors
After `error`, no channel has changed. The reason is `unknown_channel`, `not_member`, `not_patched`, `too_fast`, `bad_limit`, `too_many_talkers`, `unknown_pack` or `no_patch`.

After `bye`, the station closes the connection. The reason is `bad_command`, `bad_key`, `bad_token`, `try_later` (too many bad tokens), `name_taken`, `replaced`, `station_full`, `silent`, `too_slow` or `shutting_down`. NOTES.md has the limits behind these.

## What's proved
The proofs cover what a request does to the channels, and which notices it puts in each pack's *outbox*, where they wait to be sent. Reading requests, and sending replies and notices, are only partly proved. The gaps are listed under "Where the proofs stop".

Where a rule says that a pack or a channel is left alone, there's one exception. If a request's notices overflow a pack's outbox, that pack is taken off all its channels before the next request, as if it had disconnected. The others are told how that moves them.

**Floors and queues**
- A channel never has more talkers than its limit, and nobody waits while a floor is free.
- A new press goes to the back, and nobody ever overtakes a pack that's talking or waiting. A cut removes just the talkers.
- A release or a disconnect takes the pack off every floor and queue. Nothing that a pack asks for takes another off a floor, a queue or a channel.
- A pack is a member from when it joins, signs in to its patch or is patched, until it leaves, disconnects or is unpatched. Only members talk, wait or flash.
- A request that names a channel changes no other channel's members, talkers, queue or light numbers.
- A refused request changes no channel, and no other pack is told. Apart from `too_fast` and a replaced connection, a request is refused just when:
  - there's no such channel, pack or patch
  - a pack presses or flashes without being a member, or joins without being patched
  - a limit is bad, or is below the number that are talking
- The console's list has each channel's true limit, talkers and queue.

**Limits**
- Only a console's `limit` changes a limit, and only that of the channel that it named. Unless it's refused, that channel's limit is then N.
- A `limit` takes no floor away, and changes no members, light numbers or order of presses. Only packs that were waiting on that channel are told anything, and nobody is if the limit was N already.

**The patch**
- With a patch, only the packs that are patched to a channel are its members, so no other talks, waits, flashes or is given a light there.
- The keys that are read from a patch file never include a channel's name.
- Only a console's `patch` or `unpatch` changes the patch, and just for that pack and channel. A connected pack is told once, and an unpatched one is sent no place in that queue afterward. If there's nothing to change, nobody is told.
- A pack that signs in keeps no floor, place or notice from its old connection. It's told each of its channels, in the command line's order.
- `packs` has each pack's true channels and memberships. A pack is online from when it signs in until it's disconnected.

**Notices and lights**
- Every notice is true when it's made. Apart from `patched` and `unpatched`, it's for a pack that was a member of that channel. There's at least one for each pack that presses talk, or whose floor or place changes. That there are no needless ones is only tested.
- When a pack goes from a line, the rest are told their new places together, once the station has taken all the requests that were waiting. No place is left untold then. Apart from those, its going makes two notices at most for each channel, however long the queues are.
- A flash adds its light once to each member's outbox, after what's already there, with the channel's next number. It leaves every other pack's outbox as it was, and nothing else makes a light.
- An outbox gets all of its pack's notices and no others. It hands them to the pack's connection once and in order, except that only the latest place in each queue is kept, and goes last.
- Unless its connection ends or is replaced, an outbox loses notices only if it overflows, by passing 256 KB. Then it takes no later ones.

**Connections**
- A name has one holder at a time, who starts with an empty outbox. Without a patch, it's never taken over. With one, it's only given for that pack's key, and a takeover needs no room for one more pack. But a flood of connections can still get any newcomer `station_full`.
- A connection that has been replaced never gets the name back. Its requests don't reach the channels, and it can't take the newcomer's notices or free the name.
- A pack's connection makes requests only in its own name, and takes only from its own outbox. It keeps what it took until the socket has accepted it, and tries to send it before each wait for the pack's next line.
- When a pack's connection ends, it asks to disconnect that pack, and only then frees the name.
- A connection can't list, cut, patch or set a limit until its token has been accepted.
- A console's command is carried out at most once, and only with the channel, pack and limit that its line gave. So a `ping` changes nothing.
- The task that holds the channels never uses a socket.

### Where the proofs stop
They rely on Stet's libraries to pass each request on once, in the order that they arrive, to give each reply to its caller, to check a token, and to write bytes to a socket. These are only tested:
- the rule for tokens, and that each token that's accepted can sign in
- reading the patch file and putting its patch and keys to use, that no key is printed, that a right key always gets in, and logging each change
- reading the options, a connection's first line and a pack's commands, that a console's proper line is understood, and the wording of replies and of the console's lists
- that a client is sent the true reply to its command, so that `ok` means it was done
- that a connection sends each notice just once, and makes up none
- that a connection passes on each command as it arrives, and wakes to take a notice from its outbox or to try a full socket again
- noticing that a pack is gone, disconnecting it after a panic, closing a connection that's replaced or too slow, and every time limit
- the limit on unread replies, how many packs fit on a machine, and that a connection that's replaced or turned away frees its slot
- how long a request waits when many packs go at once
- the limit on how fast a pack may flash, and the list of who flashed

The tests compare the station with a plain model. Simulated shows check the limit, the queue order and the order of the lights at every step, and then that each pack heard every light that it should have, in order, and no others. In another show, packs take over while the console repatches them, and in a third it changes a limit as they press and release. Other scenes hold the station up, leave a pack far behind, or have many packs go at once. Scripts run the built program with 1,000 packs on 16 channels, with all of them taking over or coming back into range, with 900 leaving the queues together, under floods of strangers, with every limit changing, with packs that read late or slowly, and with little memory or few files.

That a pack is signed in whenever it's sent something is checked each time, and the station would stop if it weren't.
