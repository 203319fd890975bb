# Reviews

## 2027-01-08, after staff could pause a processor (b83ef99)
I ran the built relay on four cores, with the sample rates. I found one bug, which needs tens of thousands of open gifts. Nothing charged a donor twice, lost data, began an attempt at a paused processor or made the books wrong.

### Bug: a large pause makes a prompt worker silent
**Input.** Start with `STET_MEMORY=8G`, and connect all three workers, each of which replies to every order at once. Birch says `ASK R 1 code?` to `CHARGE` and `CHECK`, and `REFUSED R` to `CANCEL`. Acorn approves everything. Three pages each send 10,000 of `GIVE id 1000 USD t`, so 30,000 are open at birch. Twelve seconds later, `DOUBTS` gets `OK 0`, and no worker has missed a reply. Send `PAUSE birch` and then `RESUME birch`. Then keep sending `DOUBTS` and a new gift of 1000 USD.

**Right answer.** `DOUBTS` stays at `OK 0`, and each new gift goes to birch, at 40. The ticket says that "a pause doesn't itself make it silent or its attempts stuck", and each attempt has to use the cheapest eligible route. README.md's only warning is about 70,000 gifts, and isn't about this.

**What it did.** `PAUSE` got `OK` after 3 s. From about 14 s to 20 s, `DOUBTS` got `OK 1000`, which is its most, and the new gifts were `PAID … acorn 52`. The log said that birch was silent 13,501 times in one run, and 14,901 in another. Without the `RESUME`, it said so 9,101 times, and 45,890 times with 60,000 gifts, all of them after the pause. The recalled gifts were all paid in the end. It didn't happen with 10,000 or 20,000, though a slower machine may differ.

### For the owner to decide
I saw each of these. They follow from README.md or NOTES.md, but could hurt someone.
1. **A paused worker that keeps saying `PENDING` holds its donor, and staff can't settle the gift.** After five minutes of such replies to `CANCEL`, the gift was still pending, `DOUBTS` got `OK 0`, and `SETTLE` got `ERR stale`. Staff would have to shut down the connector. The open question in NOTES.md covers only a worker that's gone or silent.
2. **A pause can have a donor charged after they've walked away.** A question was asked and never answered, and birch was paused. When birch refused, over five minutes later, acorn charged the gift. A gift whose processor hadn't been paused in that time was `ABANDONED`. There's no limit on how late that can be.
3. **A pause ends a gift that has no other route, even after `RESUME`.** With a gift in euros open, `PAUSE cedar`, `RESUME cedar` and cedar's refusal gave `UNROUTED`. So did a gift in dollars after a restart, when paused birch signed in and refused before the other workers were back.
4. **A donor who was told `UNROUTED` is still told so after a worker says that it charged them.** They may give again. Only `DOUBTS` and the log show it.
5. **The limit on open gifts is for each page, and several pages can nearly stall the relay.** It took 35 s to open 60,000, and over five minutes to open 118,000, by when prompt birch had been taken for silent and 1,912 gifts had gone to dearer acorn. Pausing those 118,000 was saved, in 11 s, and so was pausing 70,000 with the longest ids and tokens, in 8 s. I never saw the failure that README.md warns of.

### What else I tried
- A pause with each outcome, an answered question, a dispute, findings, a worker that's gone, a kill, and a processor whose plans were removed. Pages, workers and strangers couldn't pause or resume.
- A minute of 40 donors at once, with random outcomes, dropped connections, 286 pauses and 33 kills or stops. All 34,112 gifts matched the workers' own records, and the report matched what the pages were told.
- A pause with 10,000 donors waiting, each on their own connection, and one with memory full at 512 MB, which had room for 9,787 of the largest open gifts. Every gift moved, and no worker was silent.
- Odd amounts, months, names, spacing and Unicode, and odd rates files. Fees were exact at half a cent and for the largest gift.
- A second relay on the same data, and each data file cut short. It either refused to start or still had the gift and the pause.

I didn't try a full disk, a change of month, or data from an older build.

## 2027-01-08, a second look at the same code (d9e4d81)
I ran the built relay with the sample rates, and began with what the review above didn't try. I found one more bug, which needs a disk fault. Nothing charged a donor twice, lost data or made the books wrong.

### Bug: a worker that leaves during a disk fault is still given gifts
**Input.**
1. Connect birch, with no open attempts, and acorn, which approves everything.
2. Make the relay's syncs fail, by `strace -f -p PID -e inject=fdatasync,fsync:error=EIO`. `GIVE x 1000 USD t` gets `ERR down`.
3. Half a second later, close birch's connection. A second after that, stop strace, so that the disk works again.
4. Wait 2 s, or 90 s. Then send a new gift of 1000 USD every half second, each on its own connection.

**Right answer.** Each is `PAID … acorn 52` at once. README.md says that a route is eligible only if its worker is connected, and SPEC.md gives each gift to a connected worker.

**What it did.** For ten seconds from the first gift, every gift began an attempt at birch, which had no connection. That was 20 or 21 gifts in each of three runs, and a busier relay would strand more. The first one's page got `PENDING`, so its donor mustn't try again. `FIND` showed `ATTEMPT birch 2027-01 fee=40 said=none`, and `DOUBTS` came to list them all. Such gifts stay open until birch returns or staff record a finding, although no `CHARGE` was sent. When birch signed in again and refused, acorn took over.

Writes that fail as on a full disk (`inject=pwrite64,pwritev,fallocate:error=ENOSPC`) did the same in five runs of five, when birch left while acorn was repeating an `APPROVED` every 50 ms. They didn't when only new gifts were failing.

### For the owner to decide
I saw each of these. They follow from README.md, NOTES.md or the listener's way of stopping, but could hurt someone.
1. **Waiting donors can keep staff from pausing a processor.** Pages and staff share their connections. With a limit of 1,024 files, and birch saying `PENDING` to everything, one page's 634 waiting donors took them all. Staff and another page then got `ERR busy` at sign-in, on just the kind of day that `PAUSE` is for. Staff got in 20 s after those donors had hung up.
2. **An orderly stop goes on taking gifts after it has dropped the workers, and ends them as `UNROUTED`.** All three workers were approving everything, and 40 connections each sent a gift about every 50 ms. SIGTERM left 14 to 30 gifts `UNROUTED` in each of five runs, and a repeat after the restart got the same reply. With no gap between gifts, it left up to 35,359 in about 3 s, which is most of a day's quota. `ERR down` would let the page repeat them.
3. **One worker's contradictions can fill memory and shut another worker out.** With `STET_MEMORY=128M`, new gifts got `ERR down` after birch had approved 57,674 of the largest. Birch then said `REFUSED` for each. After 33,825 the rest got `ERR down`, and so did acorn's sign-in. Acorn could sign in after a restart.

### What else I tried
- Two minutes of 30 donors at once, with random outcomes, questions and pauses, through 136 spells of failing writes or syncs and 40 kills during them. All 97,648 gifts matched the workers' own records, the report matched what the pages were told, and every confirmed pause or resume lasted.
- The end of a month, with a tier reached, a quota used up and attempts open. Also a clock that was set a month or ten years ahead and then put right.
- Data from four older builds, back to the first, each killed or stopped with gifts paid, declined, open, asked and answered. It all opened, and could be paused and settled. Those builds then refused the data, and the pause was kept.
- A data folder that was replaced while in use or reached through a link, each of its files removed, and a bit flipped in the log. The relay refused to start or to save, or still had every gift.
- Kills and restarts with memory full, at up to 343,811 paid gifts.
- 10,000 donors who never answered. Each was canceled within a second of its five minutes, and no worker was silent.
- Paging through `DOUBTS` and `STATEMENT` for 4,400 gifts at four retired processors, whose names begin alike.
- A last line cut short, a worker's line split around an order, CRLF, text that isn't UTF-8, 80 s of pipelined waits, idle clients, a replaced worker, and malformed token settings.

The disk faults were injected, and the disk was never really full. I didn't try restoring a backup, or a disk that's only slow. As the issue asked, I didn't check what README.md calls proved.
