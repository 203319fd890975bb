# Cheapest Route for Gifts

This is a TCP relay for a charity that takes donations through several payment processors. It sends each gift to the processor with the lowest fee, and reports the fees paid and saved. So as not to charge a donor twice, it tries another processor only once the last has refused.

It has three kinds of client. A **page** is a donation page, which sends gifts. A **worker** is a processor's connector, which dials in and is told what to charge. **Staff** look up gifts, check the books and pause processors.

[Try it](#try-it) · [Running it](#running-it) · [The protocol](#the-protocol) · [Limits](#limits) · [What's proved](#whats-proved) · [What's only tested](#whats-only-tested) · [The code](#the-code)

## How a gift is routed
A gift goes to the cheapest route that's eligible, counting this month's volume discounts. A route is **eligible** if all of these hold:
- Its processor takes the gift's currency, isn't paused, and hasn't had this gift already.
- Its worker is connected, and isn't **silent**, which means late with a reply.
- Its fee isn't more than the gift.

That begins an **attempt**. The worker may ask the donor verification questions, which the relay carries both ways, and then it gives an outcome. An approval or a decline ends the gift. A temporary refusal sends it to the next cheapest route, and if none is left, it ends as `UNROUTED`.

If a worker goes silent, the relay keeps asking that same worker, and nobody else gets the gift. Staff can then end it with a **finding**, which records what the processor's own records show.

## Try it
Build the relay, and start it with the sample rates:

    stet build
    export PAGE_TOKENS=web:demo-token-of-web
    export WORKER_TOKENS=acorn:demo-token-of-acorn,birch:demo-token-of-birch,cedar:demo-token-of-cedar
    export STAFF_TOKENS=tess:demo-token-of-tess
    tmp/main --listen 127.0.0.1:7000 --rates sample-rates.json --data data

In a second terminal, bash can play birch's worker, a page that gives $10, and a member of staff:

    exec 3<>/dev/tcp/127.0.0.1/7000 4<>/dev/tcp/127.0.0.1/7000 5<>/dev/tcp/127.0.0.1/7000
    echo WORKER demo-token-of-birch >&3; read ok <&3
    echo PAGE demo-token-of-web >&4; read ok <&4
    echo STAFF demo-token-of-tess >&5; read ok <&5

    echo GIVE gift-1 1000 USD tok_visa >&4
    read order reference rest <&3; echo APPROVED $reference >&3
    head -n 1 <&4
    echo REPORT $(date -u +%Y-%m) >&5; head -n 3 <&5

That prints the page's reply and the month's report. The fee was 40 cents, and nothing was saved, since no dearer worker was connected.

    PAID gift-1 birch 40
    OK 2
    ROUTE birch USD gifts=1 volume=1000 fees=40 saved=0
    TOTAL USD gifts=1 volume=1000 fees=40 saved=0

To give again, use a new id in place of `gift-1`, since a repeated id is never charged again.

## Running it
**Tokens.** Each of the three settings above lists `name:token` pairs, and a worker's name is that of its processor. Use long random tokens with no spaces. There's no TLS, so keep the relay on a trusted network or behind a tunnel.

**Rates.** The rates file is read at startup, and has a plan for each processor and currency, as [sample-rates.json](sample-rates.json) shows. Each tier applies once the month's successful gifts on that plan add up to `from`. Its fee is `fixed` plus `percent` of the gift, rounded to the nearest cent, with half a cent going up. All money, here and on the wire, is a whole number of the currency's smallest unit.

**Stopping.** SIGTERM stops the relay without ending any gift. From then on a new gift gets `ERR down`, and nothing of it is kept. So does a refusal that would send a gift on, and that gift stays open until its worker is asked again after the restart. Each worker is sent the orders that are left, and has a second to reply.

**Upgrading.** Data from older builds opens, but back it up first. An older build may refuse data in which a processor has been paused. Data from before staff could record findings is upgraded for good, and each paid gift then needs a third more memory. So raise `STET_MEMORY` by a third, or a relay that was nearly full can't serve anyone.

## The protocol
Each message is a line of text, and the first one signs the client in. **[PROTOCOL.md](PROTOCOL.md) describes every line and its replies.**

| Client | It sends | It's sent |
|-|-|-|
| [Page](PROTOCOL.md#pages) | `GIVE`, `ANSWER`, `WAIT` | A question for the donor, or what has become of the gift |
| [Worker](PROTOCOL.md#workers) | `APPROVED`, `DECLINED`, `REFUSED`, `ASK`, `PENDING` | The orders `CHARGE`, `CHECK`, `ANSWER` and `CANCEL` |
| [Staff](PROTOCOL.md#staff) | `GIFT`, `FIND`, `DOUBTS`, `SETTLE`, `STATEMENT`, `REPORT`, `PAUSE`, `RESUME`, `PAUSED` | Lists of gifts, attempts and totals |

[NOTES.md](NOTES.md) has the rules that must always hold, and the finer points.

## Limits
- **Charging only once depends on workers keeping their word.** If one takes back a refusal, the donor may have paid twice. The relay shows that to staff, but refunds nothing.
- **A gift doesn't wait for a worker.** One that comes just after a restart, before any worker is back, is `UNROUTED` for good. Its donor has to try again under a new id.
- **A stall during a stop can lose an order.** The last orders and replies are given three seconds in all. If the disk or the worker stalls for longer, a `CHARGE` may go unsent, as in a crash, and that gift may then take a dearer route.
- **A page may have 10,000 open gifts,** and may make 50,000 new ones in a UTC day, unless `--daily-gifts N` sets another quota. It gets `ERR busy` for more.
- **Memory fills in the end.** Gifts are kept forever, in memory and on disk, along with their payment tokens, so that a repeated id never charges again. 50,000 of the largest unrouted gifts take about 40 MB, so a flood over many days can fill memory, as can several pages' in one day. New gifts get `ERR down` once 70% of the limit (`STET_MEMORY`) is taken, counting 32 KB more for each open gift, so that those can still end. So 10,000 open gifts need a limit of at least 512 MB.
- **With memory full, a worker's contradictions can use up the rest.** A contradiction is an outcome that differs from the worker's first, and each is saved. At 128 MB, after about 29,000 of them, further ones and another worker's sign-in got `ERR down`. A restart let that worker in.
- **Connections are shared** out of those that fit in the relay's memory and file limits, which is 704 with 1,024 files. A tenth are kept for workers, and five more for staff. Pages may have the rest, which is then 629, and staff may also use any that pages don't. A sign-in beyond that gets `ERR busy` and is disconnected.
- **The relay does nothing else while it pauses a processor.** That takes about a second for every 10,000 open gifts, and moving them takes several more, none of which counts against a worker. The largest pause that was tried had 180,000 open gifts, which is all that fit in 8 GB, and took 14 seconds. With the longest ids and tokens it was 100,000, in 12 seconds. A pause isn't saved, and gets no `OK`, if it computes for over a minute or writes over 64 MiB, which is roughly 110,000 of those largest gifts.
- **Values have limits.** A gift is 1 to 100,000,000,000 cents, and a percentage has up to four decimal places. An id or a payment token is up to 256 ASCII characters with no spaces, and a question or an answer is up to 2,000 bytes. A line of over 4,096 bytes closes the connection.

## What's proved
The compiler proves the rules below for every input, with these bounds:
- The proofs say what the relay does when it acts on a line and can save the change. That it acts on every line, how it words replies and orders, and that `OK` and `ERR conflict` wait for the disk, are only tested. So is what survives a crash.
- They say which order is waiting for a worker. That a connected worker always has one until it gives an outcome, and that each is sent once, are only tested.
- They say nothing about how long the relay takes, or when its timers fire.
- The rules on who can cause a change are proved for the functions that make those changes today. New code could get round them by writing the data itself. So the relay also checks, on every change, that only a worker saves an outcome or a dispute, only a page an answer, and only staff a finding, a pause or a resume.
- They trust the libraries for the store's tables, a connection's reads, and who owns an access token.

**Charging once**
- A gift gets another attempt only if its last was refused, and no processor is tried twice. So nothing follows an unknown outcome, a decline or an approval.
- An attempt gets an outcome only when its own worker sends `APPROVED`, `DECLINED` or `REFUSED` with its reference. No timer or lost connection can give it one.
- When a worker takes back its refusal of an open gift, the gift is disputed for good. It has no question, and gets no further attempt. Its open attempt's orders are all `CANCEL` from then on, unless staff find that attempt charged.
- Orders about a gift go only to the worker that has it, and only once they're on disk. `CHARGE` is ordered only as the attempt begins, and never when a worker reconnects.

**What a donor is told**
- A page is told its gift's status as it is on disk, which goes by each attempt's first outcome:
  - `UNROUTED` and `ABANDONED` mean that every attempt, if any, was refused, and that the gift isn't disputed.
  - `PAID` gives the processor and fee of the one attempt that was approved, or that staff ended by finding it charged.
  - `DECLINED` means that an attempt was declined, and `CLOSED` that staff ended one by finding it uncharged.
  - A disputed gift ends as `PAID` or `DISPUTED`.
- An ended gift's status never changes, and nor does an attempt's price or first outcome. No gift or contradiction is ever removed, and a finding can only be replaced.
- Once a question has waited five minutes for its answer, the gift gets no further attempt, question or answer. Those minutes keep running if a pause withdraws the question, for as long as its attempt is open and the gift could go on.

**Routes and fees**
- A new gift has the id, amount, currency and token that its page sent. It's taken unless that page has 10,000 open or has used its quota for the day, memory is short, or the relay is stopping.
- A new gift goes at once by the cheapest eligible route, and is unrouted only if there's none. The same goes for a refused gift, unless it's disputed, it has a finding or its donor has left. That the routing is given the file's rates and today's date is only tested.
- Once the relay has recorded that it's stopping, it takes no new gift, and a refused gift that would go on stays open. That it records this before it drops any worker, and sends the orders that are left, is only tested.
- Routing treats a worker as available exactly when it's recorded as connected, with no reply overdue. A further order never ends its silence, or changes which order it has owed a reply since. Counting its ten seconds from that order, and noticing that it has disconnected, are only tested.
- A fee is the exact price of the tier that the month's volume has reached, rounded to the nearest cent. It's never more than the gift, and savings are never negative. That the savings in the books are measured from the dearest eligible route is only tested.

**Findings and the books**
- A finding comes only from a `SETTLE` that a member of staff sent, and has their name. It's taken exactly when its attempt is stuck, is in conflict or has a finding already, and it ends the conflict.
- A gift that has a finding gets no further attempt.
- If a worker contradicts its first outcome, that's kept, even for an ended gift. Each new contradiction puts the attempt in conflict, and so does a first outcome that differs from a finding. Which gifts `DOUBTS` lists, and the conflicts in old data, are only tested.
- A worker is reminded of an attempt that has a finding by `CHECK` if it's charged, and by `CANCEL` if not.
- In the monthly totals, which decide the tiers, each gift counts once, by its last charged attempt, or not at all if it has none. Adding them up for the report, and that a statement adds up to its line there, are only tested.

**Pauses**
- No attempt begins at a processor that's paused.
- A processor is paused or resumed only by a `PAUSE` or `RESUME` with its name, from a member of staff. Either is taken exactly when the processor has a plan or is paused. What `PAUSED` lists is only tested.
- A pause recalls every gift that's open at its processor, and changes no other gift. It ends no attempt, begins none and moves no total. Repeating it changes nothing.
- A gift stays recalled until its attempt has an outcome. Meanwhile it has no question, and its orders are all `CANCEL`, unless staff find that attempt charged.
- No worker is marked as silent or disconnected at the moment of a pause. That a prompt one doesn't go silent as a result is only tested.
- A resume changes nothing but whether that one processor is paused.

**Quotas**
- Once a page's count for the day has reached the quota, its new gifts are refused as busy, and change nothing. Each new gift adds one to its own page's count, and nothing else moves any count. That the quota is the one that was set, the date that's used, and the reply when memory is short too, are only tested.

**Questions and answers**
- A gift takes an answer only from its own page, and only while the question with that number is waiting for one. A number never comes to stand for another question, and an answer is never swapped for another.
- An answer goes only to the worker that asked, under that worker's number for the question.
- A question or an answer has no control character or direction mark, which is checked on every call. That the list of direction marks is right, and that the rest of the text is kept, are only tested, for every character (src/wire.tests).

**Privacy**
- A gift's record, with its token and answer, makes no difference to what another page is told, or to the report. This leaves out what a gift does to the monthly totals, the daily counts, the workers' silence and the memory that's left. NOTES.md says what others can notice from those.
- The `GIFT`, `ATTEMPT` and `ITEM` lines of a gift are the same whatever its token and the text of its question and answer. That staff are sent nothing else about it is only tested.
- A worker's report on a gift that it never had changes nothing, and is rejected just as if there were no such gift.

The relay also checks its rules on saved data at every change, and saves nothing that breaks one.

## What's only tested
Everything else is only tested. That includes the protocol's text, the timers, what's logged, and recovery from crashes, power failures and a full disk. Nothing checks whether the time that a reply takes gives a gift away.
- Random histories are compared with a plain model, down to each order, rejection, doubt and statement. Others are played on the wire, with kills and power failures, and with two sets of tokens and answers to show that neither leaks.
- Other tests run the whole relay on a simulated network, disk and clock. They stall it, stop it under load, break its disk, flood it from pages, and open data that earlier builds wrote.
- The scripts in test/ run the built relay with 10,000 open gifts, with its memory full and with its connections taken. slow/large_pause.stet, which is run by hand, pauses a processor that has 100,000.

`stet prove --thorough` checks the proofs, and `stet test --thorough --scripts` runs the tests.

## The code
main.stet starts the relay, and talk.stet hands each connection to pages.stet, workers.stet or staff.stet. Those turn lines into the changes in relay.stet, which state.stet saves once they pass the rules in safeguards.stet. All of these are in src/, along with the tests, whose shared helpers are in scene.tests.

The spec functions, the helpers in safeguards.stet, and the models in relay.tests and histories.tests repeat the code on purpose, so that one slip can't be in both. Keep them apart from it.
