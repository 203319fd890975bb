# Notes

## Rules that must always hold
1. **A gift goes to another processor only after the last one has refused it for now,** so nobody is charged twice. Silence, a lost connection, a restart, a pause or a repeated request never sends it on. No further attempt ever begins once:
   - a processor has declined the gift for good
   - one of its attempts has a finding, whatever outcome follows
   - a worker has taken back its refusal while the gift was open, and then its donor is never told that nothing was charged
   - its latest question has gone five minutes unanswered while that attempt was open, paused or not.
2. **The charity pays the least it can.** Each attempt uses the cheapest route that's eligible at that moment. Once a worker's connection has ended, it counts as disconnected, for routes, savings and doubts, whatever the disk or memory was doing then.
3. **The books are exact to the cent, and hold only money that arrived.** An attempt is charged if its finding says so or, with no finding, if its first outcome was `APPROVED`. A gift counts toward the report and a tier once, by its last charged attempt, and only while it has one. A statement adds up to its line of the report.
4. **What a donor was told stands,** even after a crash or a power failure. An ended gift's reply never changes, even where a finding changes the books.
5. **A donor's answer goes only to the processor that asked,** and only for the question that the donor saw.
6. **Questions and answers are plain text.** No control character or direction mark in one is passed on.
7. **A gift is private.** Its payment token goes only to the workers that are told to charge it. Other pages and other workers learn nothing of it, except through the monthly totals and its worker's silence. Staff may look it up, but never see its token, a question or an answer. The log may name its reference, its processor, an outcome that contradicts another or a finding, and a page that has reached its quota, but never a gift's id, token, questions or answers.
8. **Each page has its own quota.** No page makes more new gifts in a day than its quota, however many connections it uses, and none uses up another's quota.
9. **No contradiction is lost.** Each is saved before its worker's reply, even for an ended gift, and leaves its attempt in conflict until the next finding. One that can't be saved is logged, gets `ERR down`, and has to be repeated.
10. **No attempt begins at a processor while it's paused.** Only staff can pause or resume one, and once they get `OK`, that lasts through a crash.
11. **Pages can't keep staff from signing in.** However many connections pages hold, there's room for five of staff's at once, and neither can shut workers out.
12. **Stopping the relay never ends a gift,** and is never why one takes a dearer route, within the [limit in README.md](README.md#limits) on a stall during a stop.

## Other rules
These are the rules that SPEC.md, README.md and its PROTOCOL.md don't give.

### Routes and the books
- Months are calendar months in UTC. An attempt belongs to the month in which it began, however late its outcome or finding comes.
- Currencies are never converted, so each plan has its own volume.
- A gift that crosses a tier doesn't get the discount. All of it is priced as its attempt begins, at the tier that earlier gifts have reached.
- Of routes that cost the same, the first in the rates file wins.
- A refusal sends a gift on even if it comes days late. A gift that a pause recalled never goes back to that processor, so it may end as `UNROUTED` even after `RESUME`.
- The tiers and the workers are the whole charity's. So from its own fees and routes, a page can notice that others' gifts have reached a tier, or that a worker is silent. The report's sums give away the amount of a route's only gift.

### Pages and donors
- Gift ids and quotas belong to the name of the page's token. Only the id tells a page's gifts apart, so a declined card that comes back under a new id is routed afresh.
- A new quota applies to the day's count so far, which leaves out gifts that were saved before there were quotas. The log's line comes with the gift that reaches the quota, so there's none for a page that a lower quota finds beyond it.
- A page that's beyond its quota gets `ERR busy` even when memory or the disk is full, or the relay is stopping.
- A donor's five minutes go by the date, so they also run while the relay is down. Once they're over, the gift may still turn out to be paid, declined or disputed.
- Direction marks count toward a line's 4,096 bytes, and Unicode's line and paragraph separators count as control characters.
- A dispute or a pause also withdraws a question that has been answered. The worker gets `CANCEL` in place of the answer, and repeating the answer gets `ERR stale`.
- No five minutes run for a question that was answered before a pause, that an older build withdrew, or that's asked after the pause.

### Workers
- A processor has one connection. A new one replaces the old, which gets `ERR replaced`.
- A worker that closes its sending side has left. It gets no more orders, but the lines that it sent are still acted on.
- A gift's reference is random, so it tells a worker nothing about when the gift was made or how many others there were.
- An order to charge doesn't wait behind other orders, so it may overtake those about other gifts.
- When a finding or a pause changes a connected worker's order, the new one is sent at once, in place of any that hasn't been. No new order gives a worker more time for a reply that it owes.
- A reply counts from when it arrives, so a worker isn't found silent while the relay has hundreds of its reports still to read. Pings and rejected lines don't put that off. If a worker stops reading, the orders that it holds up count as sent.
- A worker that repeats its first outcome gets `OK`, whatever it has said or staff have found since. Any other outcome gets `ERR conflict` each time, and raises a doubt the first time, even if it agrees with the finding. Contradictions from before they were saved don't appear in `said`, so repeating one raises a doubt once more.
- A refusal is taken back from the worker's `ERR conflict` on. After `ERR down`, the gift may go on until the worker has said it again. Neither a finding nor saying `REFUSED` once more ends the dispute.

### Staff
- An attempt whose worker never returns stays open until staff record a finding, which they can do even if its processor no longer has a plan or a token.
- Only an attempt's latest finding is kept, so nothing shows who made an earlier one.
- A processor stays paused if its plans leave the rates file, and can still be resumed.
- A statement for a processor or a currency that the relay doesn't know is empty. Each part of a long statement or list of doubts is read at its own moment, so parts read while gifts are ending or being found may not add up to a report.

### Settings
- The relay exits with 2, and says why, if `--daily-gifts` isn't a whole number from 1, if a plan's processor has no token, if one token has two roles, or if a token could never sign in: it has a space, it doesn't fit in a line, or it's a worker's and its name isn't ASCII with no spaces.
