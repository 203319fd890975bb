# Cheapest Route for Gifts

A TCP relay for a charity's donations. Each payment processor's connector dials in as a *worker*, and donation pages send gifts. The relay gives each gift to the connected worker with the lowest fee, counting this month's volume tiers. It carries verification questions to the donor, tries the next cheapest worker after a temporary refusal, and reports the fees paid and saved. If a worker goes silent, the relay keeps asking that same worker, and nobody else gets the gift. Staff can look up gifts, check a processor's statement, record what its own records show, and pause it.

## Running it
`stet build` writes tmp/main.

    export PAGE_TOKENS=web:demo-token-of-web
    export WORKER_TOKENS=acorn:demo-token-of-acorn,birch:demo-token-of-birch,cedar:demo-token-of-cedar
    export STAFF_TOKENS=tess:demo-token-of-tess
    tmp/main --listen 127.0.0.1:7000 --rates sample-rates.json --data data

In a second terminal, bash can play a worker, a page and a member of staff:

    exec 3<>/dev/tcp/127.0.0.1/7000 4<>/dev/tcp/127.0.0.1/7000 5<>/dev/tcp/127.0.0.1/7000
    echo WORKER demo-token-of-birch >&3; read ok <&3
    echo PAGE demo-token-of-web >&4; read ok <&4
    echo GIVE gift-1 1000 USD tok_visa >&4
    read order reference rest <&3; echo APPROVED $reference >&3
    head -n 1 <&4    # PAID gift-1 birch 40
    echo STAFF demo-token-of-tess >&5; echo REPORT $(date -u +%Y-%m) >&5
    head -n 4 <&5    # ends with TOTAL USD gifts=1 volume=1000 fees=40 saved=0

Use long random tokens for real. If one has a space, the relay exits with 2 and names the setting. There's no TLS, so keep the relay on a trusted network or behind a tunnel.

The rates file is read at startup, and has a plan for each processor and currency, as [sample-rates.json](sample-rates.json) shows. Each tier applies once the month's successful gifts on that plan add up to `from`. Its fee is `fixed` plus `percent` of the gift, rounded to the nearest cent, with half a cent going up. All money, here and on the wire, is a whole number of the currency's smallest unit. A worker's token is named after its processor.

Data from before staff could record findings is upgraded as it's opened, and the older build can't open it again, so back it up first. **Raise the memory limit (`STET_MEMORY`) by a third too,** since the index behind statements makes each paid gift that much larger. A relay that was nearly full can't serve anyone at its old limit.

Data from before staff could pause a processor opens as it is. Once one has been paused, any older build may refuse it.

**SIGTERM stops the relay** without ending any gift. From then on a new gift gets `ERR down`, and nothing of it is kept. So does a refusal that would send a gift on, which stays open until its worker is asked again after the restart. Each worker is sent the orders that are left, and has a second to reply. That's given three seconds in all, so if the disk or the worker stalls for longer, a `CHARGE` may go unsent, as in a crash.

**Connections are shared** out of those that fit in the relay's memory and file limits, which is 704 with 1,024 files. A tenth are kept for workers, and five more for staff. Pages may have the rest, which is then 629, and staff may also use any that pages don't. A sign-in beyond that gets `ERR busy` and is disconnected.

A route is **eligible** if its processor isn't paused, its worker is connected and isn't silent, it takes the gift's currency, it hasn't had this gift already, and its fee isn't more than the gift.

## The protocol
Each message is a line of UTF-8, with one space between words. The first is `PAGE token`, `WORKER token` or `STAFF token`. Every line gets one reply, in order, which is `OK` unless it's given below, or else `ERR word` ([src/rejection.stet](src/rejection.stet) explains each word). After `ERR down` or a lost connection, it's safe to send the same line again. A client that sends nothing for a minute is disconnected, so an idle one should send `PING`.

In the text of a question or an answer, direction marks (U+061C, U+200E, U+200F, U+202A to U+202E and U+2066 to U+2069) are removed, and each tab becomes a space. The cleaned text is what's passed on and compared with a repeat. It has to be 1 to 2,000 bytes with no other control character, or the line gets `ERR bad`.

### Pages
| Request | Meaning |
|-|-|
| `GIVE id amount currency token` | Collect this gift. The page chooses the id, and repeating the request never charges again. |
| `ANSWER id number text` | The donor's answer to that question. |
| `WAIT id` | What has become of this gift? |

Each waits up to 20 seconds for news, so use a connection for each gift that's under way. If a `GIVE` got no reply, repeat it. `ERR missing` covers the lines that the relay has acted on, but not one that's still on its way.

Each page may make 50,000 new gifts in a UTC day, whatever becomes of them, and `--daily-gifts N` sets another quota. Beyond it, a new gift gets `ERR busy`, and nothing of it is kept. Repeats and rejected lines don't count, and `WAIT`, `ANSWER` and repeats still work. The count survives a restart, and the log names a page when it reaches its quota. Gifts are kept forever, so **a flood over many days can still fill memory,** as can several pages' in one day. 50,000 of the largest unrouted gifts take about 40 MB.

| Reply | Meaning |
|-|-|
| `PAID id processor fee` | The gift succeeded. |
| `DECLINED id` | It was declined for good. |
| `UNROUTED id` | No eligible route was left. Nothing was charged, and the donor may try again under a new id. |
| `DISPUTED id` | A processor took back its refusal, and the last attempt wasn't approved or found charged. The donor **may have been charged,** and mustn't try again. It counts toward no tier or report unless staff find a charge. |
| `CLOSED id` | Its worker was gone or silent, and staff found no charge. The processor **hasn't promised that,** so a donor who tries again may pay twice. |
| `ABANDONED id` | The donor left a question unanswered for five minutes. Nothing was charged. |
| `QUESTION id number text` | Show this to the donor, and send `ANSWER`. |
| `PENDING id` | The outcome isn't known yet. Send `WAIT`, and **don't** try again under a new id. |

### Workers
Orders arrive at any time, between the replies to the worker's own lines.

| Order | Meaning |
|-|-|
| `CHARGE reference amount currency token` | Begin an attempt. This is sent once at most. |
| `CHECK reference` | How does the attempt stand? |
| `ANSWER reference number text` | The donor's answer. It's repeated in place of `CHECK`, so use it only once. |
| `CANCEL reference` | The donor has left, another worker has taken back its refusal, or staff found no charge or paused the processor, so stop the attempt if that's still possible. It's repeated too. |

The worker responds to every order with how the attempt stands, and may also say so unasked.

| Report | Meaning |
|-|-|
| `APPROVED reference` | The donor was charged. |
| `DECLINED reference` | A final decline. |
| `REFUSED reference` | A temporary refusal or a cancellation. Nothing was charged, **or ever will be.** |
| `ASK reference number text` | The attempt is waiting for this question's answer. Each new question needs a higher number. |
| `PENDING reference` | The worker doesn't know yet. |

An open attempt is asked about every ten seconds, and whenever its worker reconnects. A worker has ten seconds to reply from when an order is sent, and the relay's own delays don't count. It's **silent** from when it misses those, or reconnects with open attempts, until it has reported on each of them. A rejected line isn't a report, so a worker whose `ASK` gets `ERR bad` has to reword it or end the attempt.

Charging only once depends on workers keeping their word. A worker has to remember its attempts through its own restarts. If it's asked about a reference that it has never seen, it says `REFUSED`, and has to ignore a `CHARGE` for that reference that turns up later.

A worker that contradicts its own outcome gets `ERR conflict` once that's saved, even if the gift has ended. The log names the reference, and staff see it in `DOUBTS`. A contradiction that can't be saved is logged, gets `ERR down`, and has to be repeated. If it follows `REFUSED` with `APPROVED` or `DECLINED` while the gift is still open, the gift is also **disputed**: it goes to no further processor, its question is withdrawn, and its open attempt is canceled. It ends as `PAID` if that attempt is approved anyway, so the donor may have paid twice, and otherwise as `DISPUTED`. **A contradiction about a gift that has ended doesn't change its page's reply.** So a donor who was told `UNROUTED` or `ABANDONED` isn't told if a worker later says that it charged them.

### Staff
These requests get `OK n` and then n lines. Staff never see a payment token, a question or an answer.

| Request | Lines |
|-|-|
| `GIFT reference` | `GIFT reference status amount currency id page`, whose status is the first word of the page's reply. Each attempt follows, in order, as `ATTEMPT processor yyyy-mm fee=… said=… doubt=… found=…`. |
| `FIND id page` | The same. The page's name is the rest of the line. |
| `DOUBTS` | The `GIFT` line of each gift that has an attempt in doubt. |
| `STATEMENT yyyy-mm processor currency` | `ITEM reference amount fee` for each gift that counts there. |
| `PAUSED` | The name of each paused processor, in ascending order. |
| `REPORT yyyy-mm` | A `ROUTE processor currency …` for each plan that has a gift, and a `TOTAL currency …` for each currency that has. Each ends with `gifts=… volume=… fees=… saved=…`. |

`said` has the worker's different outcomes, in order, joined by commas. A finding is followed by ` by=name`, and an empty field is `none`. `DOUBTS` and `STATEMENT` give at most 1,000 lines, in ascending order of reference. For more, add the last reference as a further argument. An unknown gift or attempt gets `ERR missing`.

An attempt is in doubt as `stuck` while it has no outcome or finding, and its worker is disconnected or silent. It's in doubt as `conflict` from when its worker contradicts its own outcome or a finding, until the next finding. Repeating an outcome raises no new doubt.

`SETTLE reference processor CHARGED`, or `UNCHARGED`, records a **finding**, which is what the processor's own records show. It gets `ERR stale` unless the attempt is in doubt or has a finding, which it replaces. A finding on a stuck attempt ends the gift, withdraws its question and frees its place among the page's open gifts. `CHARGED` ends it as `PAID`, and `UNCHARGED` as `CLOSED`, or as `DISPUTED` if it's disputed. Its worker is still asked until it gives an outcome, by `CHECK` while the finding is `CHARGED`, and by `CANCEL` while it's `UNCHARGED`. It's silent if it doesn't reply, and its questions are ignored. Its first outcome gets `OK`, even if that contradicts the finding, and never sends the gift on.

In the books, an attempt is charged if its finding says so or, with no finding, if its first outcome was `APPROVED`. A gift counts once, by its last charged attempt, with that attempt's month and fee. Savings are measured from the dearest route that was eligible for that attempt. Reports and tiers follow each finding at once, up or down, even in past months, and prices that are already fixed stand. There are two limits:
- **An ended gift's reply to its page never changes,** even where the books do. So a donor who was told `PAID` may turn out not to have paid, and the other way round.
- **The relay refunds nothing.** A gift that was charged twice still counts once, and staff refund the second charge at the processor.

`PAUSE processor` and `RESUME processor` get `OK` once that's saved, whether or not its worker is connected, and repeating either changes nothing. A name that has no plan and isn't paused gets `ERR missing`. A paused processor gets no new attempts, in any currency, and plays no part in their savings. Its worker can still sign in and report, and its tiers and books stay as they are.

A pause also **recalls** each gift that's open there. Its question is withdrawn, so an answer to it gets `ERR stale`, and that worker's later questions are ignored. The worker is sent `CANCEL` until it gives an outcome, even after `RESUME`. **The gift goes on to the cheapest eligible route only once that worker says `REFUSED`,** since until then it may still charge the donor. If it's approved or declined instead, it ends that way. If the worker is gone or silent, the gift is stuck like any other, so leave a paused processor's connector running. A gift that's disputed, or whose donor has left, still goes no further. If the withdrawn question had no answer, its five minutes keep running from when it was asked, and a refusal after them ends the gift as `ABANDONED`.

A paused processor can keep a donor waiting by saying `PENDING`, and that gift isn't in doubt. **To end it, shut down the connector,** which makes the attempt stuck, **and record a finding.**

A pause is one change, and the relay does nothing else meanwhile. That takes about a second for every 10,000 open gifts, and moving them takes several more, none of which counts against a worker. **The largest pause that was tried had 180,000 open gifts,** which is all that fit in 8 GB, and took 14 seconds. With the longest ids and tokens it was 100,000, in 12 seconds. Two limits remain, and a pause beyond either isn't saved and gets no `OK`: a change may write 64 MiB, which is roughly 110,000 of those largest gifts, and may compute for a minute.

## What's proved
These limits apply to all of the rules below:
- The proofs say what the relay does when it acts on a line and can save the change. That it acts on every line, how it words replies and orders, and that `OK` and `ERR conflict` wait for the disk, are only tested. So is what survives a crash.
- They say which order is waiting for a worker. That a connected worker always has one until it gives an outcome, and that each is sent once, are only tested.
- They say nothing about how long the relay takes, or when its timers fire.
- The rules on who can cause a change are proved for the functions that make those changes today. New code could get round them by writing the data itself. So the relay also checks, on every change, that only a worker saves an outcome or a dispute, only a page an answer, and only staff a finding, a pause or a resume.
- They trust the libraries for the store's tables, a connection's reads, and who owns an access token.

**Charging once**
- A gift gets another attempt only if its last was refused, and no processor is tried twice. So nothing follows an unknown outcome, a decline or an approval.
- An attempt gets an outcome only when its own worker sends `APPROVED`, `DECLINED` or `REFUSED` with its reference. No timer or lost connection can give it one.
- When a worker takes back its refusal of an open gift, the gift is disputed for good. It has no question, and gets no further attempt. Its open attempt's orders are all `CANCEL` from then on, unless staff find that attempt charged.
- Orders about a gift go only to the worker that has it, and only once they're on disk. `CHARGE` is ordered only as the attempt begins, and never when a worker reconnects.

**What a donor is told**
- A page is told its gift's status as it is on disk, which goes by each attempt's first outcome:
  - `UNROUTED` and `ABANDONED` mean that every attempt, if any, was refused, and that the gift isn't disputed.
  - `PAID` gives the processor and fee of the one attempt that was approved, or that staff ended by finding it charged.
  - `DECLINED` means that an attempt was declined, and `CLOSED` that staff ended one by finding it uncharged.
  - A disputed gift ends as `PAID` or `DISPUTED`.
- An ended gift's status never changes, and nor does an attempt's price or first outcome. No gift or contradiction is ever removed, and a finding can only be replaced.
- Once a question has waited five minutes for its answer, the gift gets no further attempt, question or answer. Those minutes keep running if a pause withdraws the question, for as long as its attempt is open and the gift could go on.

**Routes and fees**
- A new gift has the id, amount, currency and token that its page sent. It's taken unless that page has 10,000 open or has used its quota for the day, memory is short, or the relay is stopping.
- A new gift goes at once by the cheapest eligible route, and is unrouted only if there's none. The same goes for a refused gift, unless it's disputed, it has a finding or its donor has left. That the routing is given the file's rates and today's date is only tested.
- Once the relay has recorded that it's stopping, it takes no new gift, and a refused gift that would go on stays open. That it records this before it drops any worker, and sends the orders that are left, is only tested.
- Routing treats a worker as available exactly when it's recorded as connected, with no reply overdue. A further order never ends its silence, or changes which order it has owed a reply since. Counting its ten seconds from that order, and noticing that it has disconnected, are only tested.
- A fee is the exact price of the tier that the month's volume has reached, rounded to the nearest cent. It's never more than the gift, and savings are never negative. That the savings in the books are measured from the dearest eligible route is only tested.

**Findings and the books**
- A finding comes only from a `SETTLE` that a member of staff sent, and has their name. It's taken exactly when its attempt is stuck, is in conflict or has a finding already, and it ends the conflict.
- A gift that has a finding gets no further attempt.
- If a worker contradicts its first outcome, that's kept, even for an ended gift. Each new contradiction puts the attempt in conflict, and so does a first outcome that differs from a finding. Which gifts `DOUBTS` lists, and the conflicts in old data, are only tested.
- A worker is reminded of an attempt that has a finding by `CHECK` if it's charged, and by `CANCEL` if not.
- In the monthly totals, which decide the tiers, each gift counts once, by its last charged attempt, or not at all if it has none. Adding them up for the report, and that a statement adds up to its line there, are only tested.

**Pauses**
- No attempt begins at a processor that's paused.
- A processor is paused or resumed only by a `PAUSE` or `RESUME` with its name, from a member of staff. Either is taken exactly when the processor has a plan or is paused. What `PAUSED` lists is only tested.
- A pause recalls every gift that's open at its processor, and changes no other gift. It ends no attempt, begins none and moves no total. Repeating it changes nothing.
- A gift stays recalled until its attempt has an outcome. Meanwhile it has no question, and its orders are all `CANCEL`, unless staff find that attempt charged.
- No worker is marked as silent or disconnected at the moment of a pause. That a prompt one doesn't go silent as a result is only tested.
- A resume changes nothing but whether that one processor is paused.

**Quotas**
- Once a page's count for the day has reached the quota, its new gifts are refused as busy, and change nothing. Each new gift adds one to its own page's count, and nothing else moves any count. That the quota is the one that was set, the date that's used, and the reply when memory is short too, are only tested.

**Questions and answers**
- A gift takes an answer only from its own page, and only while the question with that number is waiting for one. A number never comes to stand for another question, and an answer is never swapped for another.
- An answer goes only to the worker that asked, under that worker's number for the question.
- A question or an answer has no control character or direction mark, which is checked on every call. That the list of direction marks is right, and that the rest of the text is kept, are only tested, for every character (src/wire.tests).

**Privacy**
- A gift's record, with its token and answer, makes no difference to what another page is told, or to the report. This leaves out what a gift does to the monthly totals, the daily counts, the workers' silence and the memory that's left. NOTES.md says what others can notice from those.
- The `GIFT`, `ATTEMPT` and `ITEM` lines of a gift are the same whatever its token and the text of its question and answer. That staff are sent nothing else about it is only tested.
- A worker's report on a gift that it never had changes nothing, and is rejected just as if there were no such gift.

The relay also checks its rules on saved data at every change, and saves nothing that breaks one.

## What's only tested
Everything else is only tested. That includes the protocol's text, the timers, what's logged, and recovery from crashes, power failures and a full disk.
- Random histories, with questions, answers, departed donors, contradictions, findings, pauses, stops and restarts, are compared with a plain model, down to each order, rejection, doubt and statement (src/relay.tests).
- Others are played on the wire, with kills and power failures, and each statement has to add up to its line of the report. Each is also played with two sets of tokens and answers, and no reply, report or log line may differ, apart from the order that carries one (src/histories.tests).
- Another page and a worker that never had a gift look for it, and have to see what they would if it didn't exist. So does the report, until it's paid (src/privacy.tests). Nothing checks how long a reply takes.
- Random bursts of a worker's lines have to share their syncs, and do just what they would one at a time (src/workers.tests).
- Workers leave at random while the disk is full, failing or slow, and routes, savings and doubts have to go by those that are left (src/departures.tests).
- The relay stalls at random, and a worker has to be silent just when it has kept an order for ten seconds (src/silence.tests). slow/large_pause.stet, which the gate doesn't run, pauses a processor that has 100,000 open gifts.
- The relay is stopped at random under load, and each gift has to be paid in the end by the route that it would have had (src/stopping.tests).
- Two pages send random bursts from several connections, over days and restarts, and each has to get just its quota (src/pages.tests).
- Odd access tokens are tried in each role, and each has to sign in or else stop startup, without being logged (src/talk.tests).
- Random crowds of pages and staff have to leave room for five of staff, and for workers (src/seats.tests). A script does the same with waiting donors and 1,024 files.
- A data folder that the build before findings wrote has to open, with its disputes in doubt (src/staff.tests).
- A script runs the built relay with 10,000 open gifts, and has staff settle and reconcile as many. Another settles 2,000 of the largest with its memory full. A third pauses a processor that has 10,000 open gifts, which all have to move, and another while memory is full. A fourth checks that a page's flood leaves room for another page, and that pages and staff can't shut a worker out.
