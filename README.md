# Party line
This is a base station for the intercom of a live show. Stage managers, camera operators and riggers each wear a beltpack, or *pack*, which keeps a TCP connection to the station. A pack joins channels, presses talk on them, and flashes call lights to get attention.

A channel allows only a few talkers at once, so that it stays intelligible. The station decides who has the floor, queues the rest in the order that they pressed, and sends every member the lights in the same order. It carries no sound itself. The director has a *console*, which lists the channels, and can force their talkers off or change their limits.

## A first show
Run this in bash, from the top of the project. It starts a station whose channel `stage` allows two talkers and whose channel `cams` allows one. Then it connects two packs and the console. Run it all at once, since a pack that's silent for 10 seconds is dropped.

```bash
stet build
token=$(openssl rand -hex 16)
CONSOLE_TOKENS=director:$token tmp/main --listen 127.0.0.1:7000 stage:2 cams:1 &
sleep 1

# Sends each line on a connection, and prints what comes back, up to the reply.
say() {
  for line in "${@:2}"; do
    echo "$line" >&"${!1}"
    while read -r heard <&"${!1}"; do
      echo "$1: $heard"
      case $heard in ok | error* | bye*) break ;; esac
    done
  done
}

address=/dev/tcp/127.0.0.1/7000
exec {ann}<>$address {bo}<>$address {console}<>$address
say ann "pack ann" "join cams" "talk cams"
say bo "pack bo" "join cams" "talk cams"
say console "console $token" list
say ann release
say bo ping
kill $!
```

Ann gets the floor, Bo waits, and the console sees them both. When Ann releases, the floor goes to Bo. After the lines from the build and the station's start, it prints this:

```text
ann: ok
ann: ok
ann: talking cams
ann: ok
bo: ok
bo: ok
bo: waiting cams 1
bo: ok
console: ok
console: channel stage 2
console: channel cams 1
console: talking cams ann
console: waiting cams 1 bo
console: ok
ann: off cams
ann: ok
bo: talking cams
bo: ok
```

## Running a show
Give `--listen` an address that the packs can reach, and name each channel with its talker limit. The station runs until it gets SIGTERM. It saves nothing and encrypts nothing, so keep it on the show's own network.

It takes 1,000 packs if it has 2 GB of memory and 2,048 file descriptors. If it has room for fewer, it says how many as it starts.

### The console's tokens
A console signs in with a token. CONSOLE_TOKENS holds one or more NAME:TOKEN pairs, with commas between them. **A token has 16 to 248 bytes, and no space.** If any pair breaks that, the station exits with code 2 before it listens, and says which is the first, counting from 1. It shows no token and no name.

### The patch
A *patch* lists the show's packs, and gives each a secret key and the channels that it may use.

**Without a patch, packs have no password.** A client that keeps taking new names can then flood a channel with lights, which gets members on slow links dropped. It can fill the station so that no other pack gets in, and it can keep a console out as well.

To use a patch, add `--patch FILE`. The file is read once, at the start, and is never written. Each line is `NAME KEY CHANNEL...`, with spaces or tabs between the words:

    # Act one
    sm    key0000000000001 cams stage
    cam1  key0000000000002 cams
    spare key0000000000004

A key is 16 to 64 printable ASCII characters, with no space, and isn't exactly the name of one of the station's channels. Blank lines, and those that begin with `#`, are skipped. So is one UTF-8 byte order mark at the very start of the file.

A bad name or key, a repeated name or an unknown channel makes the station exit with code 2 before it listens. It gives the first bad line's number, and none of its words. It also exits with 2 if the file can't be read, or has no packs, or more than there's room for.

## The protocol
Both sides send lines of words. Each command gets `ok`, `error REASON` or `bye REASON`, after any notices that it caused. A pack is also sent notices of what others do, as that happens.

The order of presses and lights is the order in which the station takes them. A station that has been held up may take them in another order than they were sent.

### A pack
A pack's first line is `pack NAME`. The names of packs and channels have 1 to 32 ASCII letters, digits, `-` or `_`. **A pack has to send a whole line at least every 10 seconds,** or it's taken for dead.

With a patch, its first line is `pack NAME KEY`. It's at once a member of every channel that it's patched to. Before its `ok`, it's told `patched CHANNEL` for each, in the command line's order. It may leave those channels and join them again, but can't join others.

**With a patch, a pack's new connection takes over from its old one,** even if the station has all the packs that it can take. The old connection loses its floors and places, and is sent `bye replaced` if its socket has room.

| Command | What it does |
|-|-|
| `join CHANNEL` | Becomes a member |
| `leave CHANNEL` | Stops being one, and gives up that channel's floor or queue |
| `talk CHANNEL` | Takes the floor, or else the last place in the queue |
| `release` | Gives up every floor and queue |
| `flash CHANNEL` | Sends a call light to every member, including this pack |
| `ping` | Only shows that the pack is alive |

| Notice | What it means |
|-|-|
| `talking CHANNEL` | You have the floor |
| `waiting CHANNEL PLACE` | You're in the queue, where place 1 is next. It's sent again as you move up. If you move several places before you can be told, you get only the latest |
| `off CHANNEL` | You gave up the floor or your place |
| `cut CHANNEL` | The director forced you off |
| `light CHANNEL NUMBER PACK` | That pack flashed. Each channel numbers its lights from 1 |
| `patched CHANNEL` | You're patched to it, and are now a member |
| `unpatched CHANNEL` | You no longer are, and have lost any floor or place there |

### The console
A console's first line is `console TOKEN`. It may then send these commands, of which the last three need a patch.

| Command | What it does |
|-|-|
| `ping` | Only shows that the console is alive |
| `list` | Lists each channel with its limit, and then its talkers, its queue and its lights |
| `cut CHANNEL` | Forces that channel's talkers off |
| `limit CHANNEL N` | Sets that channel's talker limit at once |
| `patch PACK CHANNEL` | Adds the channel to the pack's patch. A connected pack becomes a member |
| `unpatch PACK CHANNEL` | Takes it away, with the pack's membership, floor and place there |
| `packs` | Lists the packs in the file's order, each with its channels, and whether it's a member now |

A list gives each light's number, its pack and its Unix time. A pack is online from when it signs in until it's disconnected. Here, `>` marks what the console sends:

    > list
    < channel stage 2
    < channel cams 1
    < talking cams cam1
    < flashed cams 1 cam1 1803891602
    < ok
    > packs
    < pack sm online
    < patched sm stage in
    < patched sm cams out
    < pack cam1 online
    < patched cam1 cams in
    < pack spare offline
    < ok

A limit is any number that the command line takes, from 1 to 9223372036854775807. If a new one frees floors, the first in the queue get them, and the rest are told their new places. **A limit never takes a floor away.** If more than N are talking, it gets `error too_many_talkers`, so wait for them to release, or cut them first.

A change to a limit or to the patch is logged with the console's name, and lasts until the station stops. The patch can be changed for a pack that's offline too. If there's nothing to change, the reply is `ok`, and no pack is told anything.

### Errors
After `error`, no channel has changed. The reason is `unknown_channel`, `not_member`, `not_patched`, `too_fast`, `bad_limit`, `too_many_talkers`, `unknown_pack` or `no_patch`.

After `bye`, the station closes the connection. The reason is `bad_command`, `bad_key`, `bad_token`, `try_later`, `name_taken`, `replaced`, `station_full`, `silent`, `too_slow` or `shutting_down`. NOTES.md has the limits behind these.

**Only a client at a public address can get `try_later`.** Once that address has used up its 30 wrong tries, a token of under 16 bytes gets it in place of `bad_token`. The address earns one more try every 2 seconds. Loopback and private addresses are never limited, and a token of 16 bytes or more is always checked, so a right token never gets it.

## What's proved, and what's only tested
`stet prove` proves the rules below for every input. They cover what a request does to the channels, and which notices it puts in each pack's *outbox*, where they wait to be sent.

- **Floors.** A channel never has more talkers than its limit, and nobody waits while a floor is free. A new press goes to the back, and nobody ever overtakes a pack that's talking or waiting.
- **Leaving.** A release or a disconnect takes the pack off every floor and queue, and a cut removes just the talkers. Nothing that a pack asks for takes another off a floor, a queue or a channel.
- **Members.** Only a channel's members talk, wait, flash or are given its lights. With a patch, only the packs that are patched to it are members.
- **Lights.** A flash adds its light once to each member's outbox, after what's already there, with the channel's next number.
- **Notices.** Every notice is true when it's made, and a pack is given one whenever its floor or place changes. No place is left untold once the station has taken the requests that were waiting. An outbox hands over its pack's notices once and in order, except that only the latest place in each queue is kept, and goes last.
- **The console.** A connection can't list, cut, patch or set a limit until its token has been accepted. Its command is carried out at most once, and only as its line gave it. A `limit` takes no floor away and changes no other channel's limit. The lists have the true limits, talkers, queues and patch.
- **Refusals.** Apart from `too_fast` and a replaced connection, a request is refused only for an unknown channel or pack, a missing patch, a pack that isn't a member or isn't patched, or a limit that's bad or too low. It then changes no channel.
- **Names.** A name has one holder at a time. With a patch, it's only given for that pack's key, and a connection that has been replaced can no longer act in it. No key that's read from a patch file is a channel's name.

There are two exceptions. A pack whose outbox overflows, by passing 256 KB, loses those notices and all later ones, and is taken off its channels as if it had disconnected. And a connection that ends or is replaced loses the notices that were still in its outbox.

The proofs rely on Stet's libraries to pass each request on once and in order, to give each reply to its caller, to check a token, and to write to a socket. That a pack is signed in whenever it's sent something is checked each time, and the station would stop if it weren't.

These are only tested:
- The station reads its options, tokens and patch file correctly, and puts them to use. It lets every right key and token in, and prints no key.
- It understands each proper line and passes it on as it arrives. It sends the true reply, so that `ok` means that it was done, and words its lists and its log correctly.
- A connection sends each notice promptly and just once, and makes up none. No needless notice is made.
- A pack that's silent, slow or gone is noticed and dropped, even after a panic. Each connection is closed as it should be, and every time limit is kept.
- The limits on flashing, on unread replies and on how many packs fit are kept, and the list of who flashed is right.
- Others aren't kept waiting for long when many packs go at once.

`stet test` compares the station with a plain model, and runs it on a simulated network. There, whole shows have their limits, queues and lights checked at every step. `stet test --scripts` also runs the built program on real sockets, with 1,000 packs, outages, floods of strangers, slow readers and small machines. No test connects from a public address, so what's said of `try_later` comes from the documentation of Stet's library.

## Under load
These figures were measured over loopback, with 2 GB, 2,048 file descriptors and a patch of 1,000 packs. With all of them signed in, there's room for 472 more connections. One that's replaced, or turned away before it has signed in, gives its room up at once.

**A flood of connections that send no whole line can get a right key or token `bye station_full`.** Once they've filled that room, a newcomer has to send its line before about 120 more arrive.

| The flood | A right key that's sent | Refused |
|-|-|-|
| Bad keys, 27,000 connections a second | as it connects | in no try |
| Silent, 7,800 a second | as it connects | in no try |
| Silent, 2,000 a second | 50 ms later | in no try |
| Silent, 3,000 a second | 50 ms later | 9 times in 10 |
| Silent, 500 a second | 200 ms later | in no try |
| Silent, 1,000 a second | 200 ms later | 8 times in 10 |

The show's own packs count too, if over 472 open a second connection and wait before they sign in on it. With 4,096 descriptors, all 1,000 can.

**When many waiting packs go at once, more channels mean a longer wait.** With 999 packs pressing on every channel and 900 of them closing together, a `talk` on a separate channel waited up to 0.1 s with 16 channels, 0.4 s with 64 and 2.3 s with 256.

A pack's `patched` lines count toward the 256 KB that may be waiting for it. So it can be patched to 6,393 channels with 32-letter names, and with more it gets `bye too_slow` as it signs in.
