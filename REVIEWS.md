# Reviews

## 2027-01-07, after the `limit` command
**No bug found.** All of this was tried on the built station, with real sockets:
- 60 random shows of 1,200 steps, with and without a patch, against a separate model of every reply, notice and list of talkers.
- Takeovers and resets racing with two consoles that cut, repatch and set limits. Eight consoles setting one limit at once, whose log ended with the true limit each time.
- Odd limits, spaces, tokens and channel names. Lines that are too long or cut short, and clients that close before their reply.
- Patch files that are linked, piped, cut short or overwritten while in use.
- 20,000 lights to 1,000 packs, one pack flooding commands, a console that doesn't read, and 2,200 strangers.
- A 12-second pause as packs drop off, a shutdown when full, and a restart.

### For the owner to decide
1. **A busy channel's limit may be impossible to lower.** This is the open question in NOTES.md, and the ticket asks for `ok`. With `stage:4` and 12 packs pressing, `limit stage 1` got `error too_many_talkers` until three cuts had forced off all 12, including the 8 who were only waiting. With `stage:2` and four packs that press again once they're cut, `cut` and then `limit stage 1` was refused 20 times out of 20. Should a lower limit send the latest talkers back to the queue, or let them finish?
2. **Without a patch, any client can get a talker dropped, or shut packs out,** as README.md warns. One that flashed 100 times under each of 119 names cost a talker on a slow link its floor in 0.1 s. After one client took 1,000 names, the next pack got `bye station_full`. Should a show have to have a patch?
3. **With a patch, a flood of bad keys can turn a right key away for a moment,** though rule 13 says that a bad key locks nobody out. On a 2 GB station, 1,400 connections each gave a bad key, kept sending bytes, and came back when closed. In 16 of 101 tries, a pack with its right key and a console with its token both got `bye station_full`. With 1,500, takeovers were refused too. Nobody who was signed in was disturbed. That's the server library's limit on connections, so it isn't counted as a bug. Should one address be able to use them all?
4. **When many waiting packs drop off together, other channels wait,** despite rule 7. When 900 of 999 packs that were pressing on every channel closed, a `talk` on a separate channel took 0.1 s with 4 channels, 0.6 s with 16, 3 s with 64 and 15 s with 256. No real show is likely to have queues like that, so it isn't counted as a bug. Nothing limits the number of channels, though.

## 2027-01-07, a second look
**One bug found.** This review looked where the first didn't, again on the built station:
- Packs that are really out of range, so that nothing sent to them is acknowledged. They came back on the same connection after 2 to 7 seconds, came back on a new one, or stayed away.
- The order of presses and lights when the station is paused, and when up to 100 stuck buttons flash at 990 packs.
- 50 odd values of CONSOLE_TOKENS, tokens and keys that look like HTTP, patch files in other encodings, and odd addresses to listen on.
- Memory after 100,000 takeovers, and after 130,000 names on a 32 MB station. Starting with as little as 16 MB, or 16 files.
- A log that's closed, full or unread, 30,000 logged changes, other signals, and a console that's quiet for its whole 10 minutes.

### Bug: when many packs come back into range together, some get `station_full`
**Input.** Start the station with what README.md asks for 1,000 packs: `STET_MEMORY=2G`, 2,048 file descriptors, the channel `a:1` or `a:2`, and a patch of 1,000 packs on it. Sign them all in. Then take them out of range, as when an antenna fails. Two seconds later, have each open one new connection and send `pack NAME KEY`, one pack every 2 ms. There are no strangers and no bad keys.

On Linux, this takes a Python client's socket out of range, by making it drop every packet:

    drop_all = ctypes.create_string_buffer(struct.pack("HBBI", 6, 0, 0, 0))
    old.setsockopt(socket.SOL_SOCKET, 26, struct.pack("HL", 1, ctypes.addressof(drop_all)))  # SO_ATTACH_FILTER

**Right answer.** Each gets `patched a`, `ok`. README.md says that if the name is already connected, the newcomer takes over. The patch's ticket (commit 64e0d71) promises that within a second, "even if the old connection is dead or reads nothing, or every seat is taken". README.md's exception is for a flood of connections, but these are just the show's own packs, connecting once each. The same connections all get in if the old ones are still in range, as they are in test/takeovers.py.

**What it did.** 238 packs got `bye station_full`, and so did a console that came just after them with its right token.

| Memory | Packs in the patch | Came back | Within | Refused | Refused if the old connections are in range |
|-|-|-|-|-|-|
| 2 GB | 1,000 | 1,000 | 2 s | 238 | 0 |
| 2 GB | 1,000 | 1,000 | 1 s | 289 | 0 |
| 2 GB | 1,000 | 500 | 0.5 s | 103 | 0 |
| 256 MB | 147 | 147 | 1 s | 92 | 0 |

Each outage was run at least twice, with the same count to within 5. A refused pack's dead connection kept its floor, and the next in the queue went on waiting. Packs that tried again every second were all in after one more try on 2 GB, and after three on 256 MB. None was refused when the 1,000 came back over 4 s, or on a station with 4 GB and 4,096 descriptors. On 256 MB, if all 147 came back with no gap at all, 14 to 19 were refused even with the old connections in range.

### For the owner to decide
The first review's four questions are still open, and there are two more.

5. **While the station is held up, a pack that pings and then presses can be overtaken,** despite rule 2. With the station stopped by SIGSTOP for a second, one pack sent `ping` and then `talk a`. Another sent `talk a` half a second later, and got the floor. Lights are reordered in the same way, though every member is sent the one order. It didn't happen without a pause, even with 100 stuck buttons, so it isn't counted as a bug. Is it enough that "the order they pressed" means the order in which the station reads the presses?
6. **A patch line with its key left out is accepted if its first channel's name has 16 or more characters.** With `sm stage-left-riggers a`, the station starts, sm isn't on that channel, and anyone can sign in with `pack sm stage-left-riggers`. That follows the file's format. Should a key that's also a channel's name be refused?
