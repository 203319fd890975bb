# Notes

## Open questions
None.

## Rules that must always hold
1. **Nobody is charged twice.** A gift goes to another processor only after the last one has said that it refused for now. Silence, a lost connection, a restart, a pause or a repeated request never sends it on. Nor does a finding, or any outcome of an attempt that has one.
2. **No means no.** After a final decline, a gift goes to no other processor.
3. **The charity pays the least it can.** Each attempt uses the cheapest route that's eligible at that moment.
4. **Fees are exact to the cent,** and the report adds up to the gifts that were charged. An attempt is charged if its finding says so or, with no finding, if its first outcome was `APPROVED`.
5. **Only money that arrived earns a discount.** A gift advances a tier once, by its last charged attempt, and only while it has one.
6. **What a donor was told stands,** even after a crash or a power failure. An ended gift's reply never changes, even where a finding changes the books.
7. **A donor's answer goes only to the processor that asked,** and only for the question that the donor saw.
8. **A gift is private.** Its payment token goes only to the workers that are told to charge it. Other pages and other workers learn nothing of it, except through the monthly totals and its worker's silence. Staff may look it up, but never see its token, a question or an answer. The log may name its reference, its processor, an outcome that contradicts another or a finding, and a page that has reached its quota, but never a gift's id, token, questions or answers.
9. **A refusal that's taken back stops the gift.** Once a worker has taken back its refusal of an open gift, no further attempt begins, and its donor is never told that nothing was charged.
10. **Each page has its own quota.** No page makes more new gifts in a day than its quota, however many connections it uses, and none uses up another's quota.
11. **Questions and answers are plain text.** No control character or direction mark in one is passed on.
12. **A statement adds up to its line of the report,** and no gift counts twice.
13. **No contradiction is lost.** Each is saved before its worker's reply, even for an ended gift, and leaves its attempt in conflict until the next finding. One that can't be saved is logged, gets `ERR down`, and has to be repeated.
14. **No attempt begins at a processor while it's paused.**
15. **Only staff can pause or resume a processor,** and once they get `OK`, that lasts through a crash.
16. **A donor who has walked away isn't charged elsewhere.** An attempt that's still open when its latest question has gone five minutes unanswered is its gift's last, paused or not.
17. **Pages can't keep staff from signing in.** However many connections pages hold, there's room for five of staff's at once, and neither can shut workers out.
18. **A gift's route goes by the workers that are really there.** Once a worker's connection has ended, it counts as disconnected, for routes, savings and doubts, whatever the disk or memory was doing then.
19. **Stopping the relay never ends a gift,** and is never why one takes a dearer route.

## Other rules
- Months are calendar months in UTC. A gift counts toward the month in which its last charged attempt began, however late that's settled or found.
- Currencies are never converted. Each plan has its own volume, in its own currency.
- "Saved" compares with the dearest route that was eligible when that attempt began.
- A gift that crosses a tier doesn't get the discount. The whole gift is priced at the tier that earlier successful gifts have reached, and that price stands however late the attempt is settled.
- A route whose fee is more than the gift isn't eligible, so a gift of a few cents may have no route.
- The tiers and the workers are the whole charity's, so one page's gifts may affect another's routes. From its own fees and routes, a page can notice that others' gifts have reached a tier, or that a worker is silent. The report has the sums of paid gifts, which give away the amount of a route's only gift.
- Only the page's id tells gifts apart, so a declined card that comes back under a new id is routed afresh.
- Of routes that cost the same, the first in the rates file wins.
- A gift with no eligible route ends at once as `UNROUTED`, and doesn't wait for a worker, even just after a restart. Repeating its id gets the same reply.
- An attempt whose worker never returns stays pending, and counts toward its page's 10,000 open gifts, until staff record a finding. That works even if its processor no longer has a plan or a token.
- Silence is a worker's, so one missed reply makes all of its open attempts stuck. After a restart, every open attempt is stuck until its worker has signed in and reported on them all.
- A finding that changes what a connected worker is asked sends it the new order at once, in place of any that it hasn't been sent. That gives it no more time for a reply that it owes.
- A worker that repeats its first outcome gets `OK`, whatever it has said or staff have found since. Any other outcome gets `ERR conflict` each time, and raises a doubt the first time, even if it agrees with the finding.
- Contradictions from before they were saved don't appear in `said`, so a worker that repeats one raises a doubt once more.
- A statement for a processor or a currency that the relay doesn't know is empty. Each part of a long statement or list of doubts is read at its own moment, so parts read while gifts are ending or being found may not add up to a report.
- A refusal sends the gift on even if it comes days late, unless the gift is disputed or its donor has left.
- A refusal is taken back from the worker's `ERR conflict` on. After `ERR down`, the gift may go on until the worker has said it again. Neither a finding nor saying `REFUSED` once more ends the dispute.
- A dispute also withdraws a question that has been answered. The worker gets `CANCEL` in place of the answer, and repeating the answer gets `ERR stale`.
- Whether a donor who was told `CLOSED` may try again is the page's decision.
- Only an attempt's latest finding is kept, so nothing shows who made an earlier one.
- A pause cancels each attempt that's open at its processor, and neither `RESUME` nor a restart takes that back. One that's approved or declined anyway ends its gift as usual. One that's refused goes on by the routes that are eligible then, which never include the processor that had it, so it may end as `UNROUTED`.
- A pause also withdraws a question that has been answered, which sets no time limit. Nor does one that an older build withdrew. A question that's asked after the pause is never shown, so it neither starts nor restarts the donor's five minutes.
- A pause leaves alone a gift that a finding has ended, whose worker is still asked as the finding says.
- A worker has ten seconds to reply to a pause's `CANCEL`, as to any order, and gets no more time for a reply that it already owes.
- A processor stays paused if its plans leave the rates file, and can still be resumed.
- A worker's ten seconds begin when its order is sent, and its reply counts from when it arrives, however long the relay or its disk then takes. So while the relay has hundreds of a worker's reports still to read, it doesn't find that worker silent. Pings and rejected lines don't put that off. If a worker stops reading, the orders that it holds up count as sent.
- An order to charge doesn't wait behind other orders, so it may overtake those about other gifts.
- A processor has one connection. A new one replaces the old, which gets `ERR replaced`.
- A worker that closes its sending side has left. It gets no more orders, but the lines that it sent are still acted on.
- A donor's five minutes go by the date, so they also run while the relay is down. Once they're over, the gift goes to no other processor, but may still turn out to be paid, declined or disputed.
- Gift ids belong to the name of the page's token, so pages can't see each other's gifts.
- A gift's reference is random, so it tells a worker nothing about when the gift was made or how many others there were.
- A gift is 1 to 100,000,000,000 cents, and a percentage has up to four decimal places. An id or a payment token is up to 256 ASCII characters with no spaces. A line of over 4,096 bytes closes the connection, even if it would be shorter without its direction marks. Unicode's line and paragraph separators count as control characters.
- A page may have 10,000 open gifts, and gets `ERR busy` for more.
- A quota belongs to the name of the page's token, and gifts that were saved before there were quotas don't count. A new quota applies to the day's count so far. The log's line comes with the gift that reaches the quota, so there's none for a page that a lower quota finds beyond it.
- A page that's beyond its quota gets `ERR busy` even when memory or the disk is full, or the relay is stopping.
- The relay exits with 2 if `--daily-gifts` isn't a whole number from 1.
- Gifts are kept forever, in memory and on disk, along with their payment tokens, so that a repeated id never charges again. New gifts get `ERR down` once 70% of memory is taken, counting 32 KB more for each open gift, so that those can still be settled. So 10,000 open gifts need a limit of at least 512 MB.
- The relay doesn't start if a plan's processor has no token, if one token has two roles, or if a token could never sign in: it has a space, it doesn't fit in a line, or it's a worker's and its name isn't ASCII with no spaces.
