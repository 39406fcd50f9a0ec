# Party line
A base station for the beltpacks of a live show. Packs join channels over TCP, press talk and flash call lights. Each channel allows only so many talkers at once, and queues the rest. The director's console lists the channels, and can force their talkers off.

## Running it
Name each channel and its talker limit, and give the console a token.

    stet build
    export CONSOLE_TOKENS=director:$(openssl rand -hex 16)
    tmp/main --listen 127.0.0.1:7000 stage:2 cams:1

CONSOLE_TOKENS may hold several NAME:TOKEN pairs, with commas between them. **A token has 16 to 248 bytes, and no space.** If any pair breaks that, the station exits with code 2 before it listens, and says which is the first, counting from 1. It shows no token and no name.

Nothing is saved. Packs have no password and nothing is encrypted, so keep the station on the show's own network. A client that keeps taking new names can flood a channel with lights, which gets members on slow links dropped, or fill every seat, so that no other pack gets in.

It takes 1,000 packs if it has 2 GB of memory and 2,048 file descriptors. If it has room for fewer, it says how many as it starts.

## The protocol
Both sides send lines of words. Each command gets `ok`, `error REASON` or `bye REASON`, after any notices that it caused. This is a pack that finds the channel full, and then gets the floor:

    > pack bo
    < ok
    > join cams
    < ok
    > talk cams
    < waiting cams 1
    < ok
    < light cams 1 ann
    < talking cams
    > release
    < off cams
    < ok

### A pack
Its first line is `pack NAME`. The names of packs and channels have 1 to 32 ASCII letters, digits, `-` or `_`. **A pack has to send a whole line at least every 10 seconds,** or it's taken for dead.

| Command | What it does |
|-|-|
| `join CHANNEL` | Becomes a member |
| `leave CHANNEL` | Stops being one, and gives up that channel's floor or queue |
| `talk CHANNEL` | Takes the floor, or else the last place in the queue |
| `release` | Gives up every floor and queue |
| `flash CHANNEL` | Sends a call light to every member, including this pack |
| `ping` | Only shows that the pack is alive |

| Notice | What it means |
|-|-|
| `talking CHANNEL` | You have the floor |
| `waiting CHANNEL PLACE` | You're in the queue, where place 1 is next. It's sent again as you move up |
| `off CHANNEL` | You gave up the floor or your place |
| `cut CHANNEL` | The director forced you off |
| `light CHANNEL NUMBER PACK` | That pack flashed. Each channel numbers its lights from 1 |

### The console
Its first line is `console TOKEN`. It can send `ping`, `cut CHANNEL` to force that channel's talkers off, and `list`. A list has each channel with its limit, and then its talkers, its queue, and its lights with their numbers and Unix times:

    > list
    < channel stage 2
    < channel cams 1
    < talking cams ann
    < waiting cams 1 bo
    < flashed cams 1 ann 1803891602
    < ok

### Errors
After `error`, no channel has changed. The reason is `unknown_channel`, `not_member` or `too_fast`.

After `bye`, the station closes the connection. The reason is `bad_command`, `bad_token`, `try_later` (too many bad tokens), `name_taken`, `station_full`, `silent`, `too_slow` or `shutting_down`. NOTES.md has the limits behind these.

## What's proved
The proofs follow a request from the moment that it has been read, until its notices are handed to the packs' sockets.

**Floors and queues**
- A channel never has more talkers than its limit, and nobody waits while a floor is free.
- A new press goes to the back, and nobody ever overtakes a pack that's talking or waiting. A cut removes just the talkers.
- A release or a disconnect takes the pack off every floor and queue. Nothing that a pack asks for takes another off a floor, a queue or a channel, unless its notices overflow that pack's outbox (see below).
- A pack is a member from when it joins until it leaves or disconnects. Only members talk, wait or flash.
- A request that names a channel changes no other channel's members, talkers, queue or light numbers.
- Apart from `too_fast`, a request is refused just when there's no such channel, or a pack that isn't a member presses or flashes. Then nothing changes, and no other pack is told.
- The console's list has each channel's true talkers and queue.

**Notices and lights**
- Every notice is true when it's made, and is for a pack that was a member of that channel. There's at least one for each pack that presses talk, or whose floor or place changes. That there are no needless ones is only tested.
- A flash adds its light once to each member's outbox, after what's already there, with the channel's next number. It leaves every other pack's outbox as it was, and nothing else makes a light.
- An outbox gets all of its pack's notices and no others. It gives them out once and in order, except that only the latest place in each queue is kept, and goes last.
- An outbox loses notices only if it would pass 256 KB. That pack then gets no later ones, and is taken off its channels as if it had disconnected, before the next request. The others are told how that moves them.

**Connections**
- A name has one holder at a time, who starts with an empty outbox.
- A pack's connection makes requests only in its own name, and takes only from its own outbox. It puts what it took in line for the socket before it takes more, and only what the socket has accepted leaves that line.
- Whenever a pack's connection waits for the pack's next line, it has offered the socket all that's unsent, since it last waited for one or added anything.
- When a pack's connection ends, it asks to disconnect that pack, and only then frees the name.
- A connection can't list or cut until its token has been accepted.
- An order reaches the channels only if the console's latest line was that `list`, or a `cut` of that very channel, and at most once for each line. So a `ping` changes nothing.
- The task that holds the channels never uses a socket.

### Where the proofs stop
They rely on Stet's libraries to pass each request on once, in the order that they arrive, to check a token, and to write bytes to a socket. These are only tested:
- the rule for tokens, and that each token that's accepted can sign in
- reading the options, a connection's first line and a pack's commands, that a console's proper line is understood, and the wording of replies and of the console's list
- that a connection passes on each command as it arrives, and wakes to take a notice from its outbox or to try a full socket again
- noticing that a pack is gone, disconnecting it after a panic, and every time limit
- the limit on unread replies, and how many packs fit on a machine
- the limit on how fast a pack may flash, and the list of who flashed

The tests compare the station with a plain model. Simulated shows check the limit, the queue order and the order of the lights at every step, and then that each pack heard every light that it should have, in order, and no others. Other scenes hold the station up, or leave a pack far behind. Scripts run the built program with 1,000 packs on 16 channels, with packs that read late or slowly, and with little memory or few files.

That a pack is signed in whenever it's sent something is checked at run time.
