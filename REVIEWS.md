# Reviews

## 2027-01-08, after staff could pause a processor (b83ef99)
I ran the built relay on four cores, with the sample rates. I found one bug, which needs tens of thousands of open gifts. Nothing charged a donor twice, lost data, began an attempt at a paused processor or made the books wrong.

### Bug: a large pause makes a prompt worker silent
**Input.** Start with `STET_MEMORY=8G`, and connect all three workers, each of which replies to every order at once. Birch says `ASK R 1 code?` to `CHARGE` and `CHECK`, and `REFUSED R` to `CANCEL`. Acorn approves everything. Three pages each send 10,000 of `GIVE id 1000 USD t`, so 30,000 are open at birch. Twelve seconds later, `DOUBTS` gets `OK 0`, and no worker has missed a reply. Send `PAUSE birch` and then `RESUME birch`. Then keep sending `DOUBTS` and a new gift of 1000 USD.

**Right answer.** `DOUBTS` stays at `OK 0`, and each new gift goes to birch, at 40. The ticket says that "a pause doesn't itself make it silent or its attempts stuck", and each attempt has to use the cheapest eligible route. README.md's only warning is about 70,000 gifts, and isn't about this.

**What it did.** `PAUSE` got `OK` after 3 s. From about 14 s to 20 s, `DOUBTS` got `OK 1000`, which is its most, and the new gifts were `PAID … acorn 52`. The log said that birch was silent 13,501 times in one run, and 14,901 in another. Without the `RESUME`, it said so 9,101 times, and 45,890 times with 60,000 gifts, all of them after the pause. The recalled gifts were all paid in the end. It didn't happen with 10,000 or 20,000, though a slower machine may differ.

### For the owner to decide
I saw each of these. They follow from README.md or NOTES.md, but could hurt someone.
1. **A paused worker that keeps saying `PENDING` holds its donor, and staff can't settle the gift.** After five minutes of such replies to `CANCEL`, the gift was still pending, `DOUBTS` got `OK 0`, and `SETTLE` got `ERR stale`. Staff would have to shut down the connector. The open question in NOTES.md covers only a worker that's gone or silent.
2. **A pause can have a donor charged after they've walked away.** A question was asked and never answered, and birch was paused. When birch refused, over five minutes later, acorn charged the gift. A gift whose processor hadn't been paused in that time was `ABANDONED`. There's no limit on how late that can be.
3. **A pause ends a gift that has no other route, even after `RESUME`.** With a gift in euros open, `PAUSE cedar`, `RESUME cedar` and cedar's refusal gave `UNROUTED`. So did a gift in dollars after a restart, when paused birch signed in and refused before the other workers were back.
4. **A donor who was told `UNROUTED` is still told so after a worker says that it charged them.** They may give again. Only `DOUBTS` and the log show it.
5. **The limit on open gifts is for each page, and several pages can nearly stall the relay.** It took 35 s to open 60,000, and over five minutes to open 118,000, by when prompt birch had been taken for silent and 1,912 gifts had gone to dearer acorn. Pausing those 118,000 was saved, in 11 s, and so was pausing 70,000 with the longest ids and tokens, in 8 s. I never saw the failure that README.md warns of.

### What else I tried
- A pause with each outcome, an answered question, a dispute, findings, a worker that's gone, a kill, and a processor whose plans were removed. Pages, workers and strangers couldn't pause or resume.
- A minute of 40 donors at once, with random outcomes, dropped connections, 286 pauses and 33 kills or stops. All 34,112 gifts matched the workers' own records, and the report matched what the pages were told.
- A pause with 10,000 donors waiting, each on their own connection, and one with memory full at 512 MB, which had room for 9,787 of the largest open gifts. Every gift moved, and no worker was silent.
- Odd amounts, months, names, spacing and Unicode, and odd rates files. Fees were exact at half a cent and for the largest gift.
- A second relay on the same data, and each data file cut short. It either refused to start or still had the gift and the pause.

I didn't try a full disk, a change of month, or data from an older build.
