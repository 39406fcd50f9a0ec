# Party line
A base station for the beltpacks of a live show. Packs join channels over TCP, press talk and flash call lights. Each channel allows only so many talkers at once, and queues the rest. The director's console lists the channels, and can force their talkers off.

## Running it
Name each channel and its talker limit, and give the console a token.

    stet build
    export CONSOLE_TOKENS=director:$(openssl rand -hex 16)
    tmp/main --listen 127.0.0.1:7000 stage:2 cams:1

Nothing is saved. Packs have no password and nothing is encrypted, so keep the station on the show's own network.

## The protocol
Both sides send lines of words. Each command gets `ok`, `error REASON` or `bye REASON`, after any notices that it caused. This is a pack that finds the channel full, and then gets the floor:

    > pack bo
    < ok
    > join cams
    < ok
    > talk cams
    < waiting cams 1
    < ok
    < light cams 1 ann
    < talking cams
    > release
    < off cams
    < ok

### A pack
Its first line is `pack NAME`. The names of packs and channels have 1 to 32 ASCII letters, digits, `-` or `_`. **A pack has to send a whole line at least every 10 seconds,** or it's taken for dead.

| Command | What it does |
|-|-|
| `join CHANNEL` | Becomes a member |
| `leave CHANNEL` | Stops being one, and gives up that channel's floor or queue |
| `talk CHANNEL` | Takes the floor, or else the last place in the queue |
| `release` | Gives up every floor and queue |
| `flash CHANNEL` | Sends a call light to every member, including this pack |
| `ping` | Only shows that the pack is alive |

| Notice | What it means |
|-|-|
| `talking CHANNEL` | You have the floor |
| `waiting CHANNEL PLACE` | You're in the queue, where place 1 is next. It's sent again as you move up |
| `off CHANNEL` | You gave up the floor or your place |
| `cut CHANNEL` | The director forced you off |
| `light CHANNEL NUMBER PACK` | That pack flashed. Each channel numbers its lights from 1 |

### The console
Its first line is `console TOKEN`. It can send `ping`, `cut CHANNEL` to force that channel's talkers off, and `list`. A list has each channel with its limit, and then its talkers, its queue, and its lights with their numbers and Unix times:

    > list
    < channel stage 2
    < channel cams 1
    < talking cams ann
    < waiting cams 1 bo
    < flashed cams 1 ann 1803891602
    < ok

### Errors
After `error`, nothing has changed. The reason is `unknown_channel`, `not_member` or `too_fast`.

After `bye`, the station closes the connection. The reason is `bad_command`, `bad_token`, `try_later` (too many bad tokens), `name_taken`, `station_full`, `silent`, `too_slow` or `shutting_down`. NOTES.md has the limits behind these.

## What's proved
These are about the channels as the station holds them, and the notices that it makes.
- A channel never has more talkers than its limit, and nobody waits while a floor is free.
- A new press goes to the back, and nobody ever overtakes a pack that's talking or waiting. A cut removes just the talkers.
- A release or a disconnect takes the pack off every floor and queue, and a channel's release removes nobody else.
- A pack is a member from when it joins until it leaves or disconnects. Only members talk, wait or flash, and a member's press or flash is never refused by the channel.
- A flash makes one notice for each member and for nobody else, with the channel's next number.
- Every notice of a floor or a place is true when it's made, and a channel makes one for each pack whose standing changes.
- A connection can't list or cut until its token has been accepted.

The rest is only tested: reading commands and applying each to the right channel, noticing that a pack is gone, getting notices to the right sockets in order, the list of who flashed, and the limits on slow and flooding packs. The tests compare the station with a plain model, check the limit and the queue order at every step of simulated shows, and run the built program with 1,000 packs on 16 channels.

That a pack is signed in whenever it's sent something is checked at run time.
