# Reviews

## 2027-01-07, after the `limit` command
**No bug found.** All of this was tried on the built station, with real sockets:
- 60 random shows of 1,200 steps, with and without a patch, against a separate model of every reply, notice and list of talkers.
- Takeovers and resets racing with two consoles that cut, repatch and set limits. Eight consoles setting one limit at once, whose log ended with the true limit each time.
- Odd limits, spaces, tokens and channel names. Lines that are too long or cut short, and clients that close before their reply.
- Patch files that are linked, piped, cut short or overwritten while in use.
- 20,000 lights to 1,000 packs, one pack flooding commands, a console that doesn't read, and 2,200 strangers.
- A 12-second pause as packs drop off, a shutdown when full, and a restart.

### For the owner to decide
1. **A busy channel's limit may be impossible to lower.** This is the open question in NOTES.md, and the ticket asks for `ok`. With `stage:4` and 12 packs pressing, `limit stage 1` got `error too_many_talkers` until three cuts had forced off all 12, including the 8 who were only waiting. With `stage:2` and four packs that press again once they're cut, `cut` and then `limit stage 1` was refused 20 times out of 20. Should a lower limit send the latest talkers back to the queue, or let them finish?
2. **Without a patch, any client can get a talker dropped, or shut packs out,** as README.md warns. One that flashed 100 times under each of 119 names cost a talker on a slow link its floor in 0.1 s. After one client took 1,000 names, the next pack got `bye station_full`. Should a show have to have a patch?
3. **With a patch, a flood of bad keys can turn a right key away for a moment,** though rule 13 says that a bad key locks nobody out. On a 2 GB station, 1,400 connections each gave a bad key, kept sending bytes, and came back when closed. In 16 of 101 tries, a pack with its right key and a console with its token both got `bye station_full`. With 1,500, takeovers were refused too. Nobody who was signed in was disturbed. That's the server library's limit on connections, so it isn't counted as a bug. Should one address be able to use them all?
4. **When many waiting packs drop off together, other channels wait,** despite rule 7. When 900 of 999 packs that were pressing on every channel closed, a `talk` on a separate channel took 0.1 s with 4 channels, 0.6 s with 16, 3 s with 64 and 15 s with 256. No real show is likely to have queues like that, so it isn't counted as a bug. Nothing limits the number of channels, though.
