# Cheapest Route for Gifts

A TCP relay for a charity's donations. Each payment processor's connector dials in as a *worker*, and donation pages send gifts. The relay gives each gift to the connected worker with the lowest fee, counting this month's volume tiers. It carries verification questions to the donor, tries the next cheapest worker after a temporary refusal, and reports the fees paid and saved. If a worker goes silent, the relay keeps asking that same worker, and nobody else gets the gift. Staff can look up gifts, check a processor's statement, record what its own records show, and pause it.

## Running it
`stet build` writes tmp/main.

    export PAGE_TOKENS=web:demo-token-of-web
    export WORKER_TOKENS=acorn:demo-token-of-acorn,birch:demo-token-of-birch,cedar:demo-token-of-cedar
    export STAFF_TOKENS=tess:demo-token-of-tess
    tmp/main --listen 127.0.0.1:7000 --rates sample-rates.json --data data

In a second terminal, bash can play a worker, a page and a member of staff:

    exec 3<>/dev/tcp/127.0.0.1/7000 4<>/dev/tcp/127.0.0.1/7000 5<>/dev/tcp/127.0.0.1/7000
    echo WORKER demo-token-of-birch >&3; read ok <&3
    echo PAGE demo-token-of-web >&4; read ok <&4
    echo GIVE gift-1 1000 USD tok_visa >&4
    read order reference rest <&3; echo APPROVED $reference >&3
    head -n 1 <&4    # PAID gift-1 birch 40
    echo STAFF demo-token-of-tess >&5; echo REPORT $(date -u +%Y-%m) >&5
    head -n 4 <&5    # ends with TOTAL USD gifts=1 volume=1000 fees=40 saved=0

Use long random tokens for real. If one has a space, the relay exits with 2 and names the setting. There's no TLS, so keep the relay on a trusted network or behind a tunnel.

The rates file is read at startup, and has a plan for each processor and currency, as [sample-rates.json](sample-rates.json) shows. Each tier applies once the month's successful gifts on that plan add up to `from`. Its fee is `fixed` plus `percent` of the gift, rounded to the nearest cent, with half a cent going up. All money, here and on the wire, is a whole number of the currency's smallest unit. A worker's token is named after its processor.

Data from before staff could record findings is upgraded as it's opened, and the older build can't open it again, so back it up first. **Raise the memory limit (`STET_MEMORY`) by a third too,** since the index behind statements makes each paid gift that much larger. A relay that was nearly full can't serve anyone at its old limit.

Data from before staff could pause a processor opens as it is. Once one has been paused, the older build may refuse it.

A route is **eligible** if its processor isn't paused, its worker is connected and isn't silent, it takes the gift's currency, it hasn't had this gift already, and its fee isn't more than the gift.

## The protocol
Each message is a line of UTF-8, with one space between words. The first is `PAGE token`, `WORKER token` or `STAFF token`. Every line gets one reply, in order, which is `OK` unless it's given below, or else `ERR word` ([src/rejection.stet](src/rejection.stet) explains each word). After `ERR down` or a lost connection, it's safe to send the same line again. A client that sends nothing for a minute is disconnected, so an idle one should send `PING`.

In the text of a question or an answer, direction marks (U+061C, U+200E, U+200F, U+202A to U+202E and U+2066 to U+2069) are removed, and each tab becomes a space. The cleaned text is what's passed on and compared with a repeat. It has to be 1 to 2,000 bytes with no other control character, or the line gets `ERR bad`.

### Pages
| Request | Meaning |
|-|-|
| `GIVE id amount currency token` | Collect this gift. The page chooses the id, and repeating the request never charges again. |
| `ANSWER id number text` | The donor's answer to that question. |
| `WAIT id` | What has become of this gift? |

Each waits up to 20 seconds for news, so use a connection for each gift that's under way. If a `GIVE` got no reply, repeat it. `ERR missing` covers the lines that the relay has acted on, but not one that's still on its way.

Each page may make 50,000 new gifts in a UTC day, whatever becomes of them, and `--daily-gifts N` sets another quota. Beyond it, a new gift gets `ERR busy`, and nothing of it is kept. Repeats and rejected lines don't count, and `WAIT`, `ANSWER` and repeats still work. The count survives a restart, and the log names a page when it reaches its quota. Gifts are kept forever, so **a flood over many days can still fill memory,** as can several pages' in one day. 50,000 of the largest unrouted gifts take about 40 MB.

| Reply | Meaning |
|-|-|
| `PAID id processor fee` | The gift succeeded. |
| `DECLINED id` | It was declined for good. |
| `UNROUTED id` | No eligible route was left. Nothing was charged, and the donor may try again under a new id. |
| `DISPUTED id` | A processor took back its refusal, and the last attempt wasn't approved or found charged. The donor **may have been charged,** and mustn't try again. It counts toward no tier or report unless staff find a charge. |
| `CLOSED id` | Its worker was gone or silent, and staff found no charge. The processor **hasn't promised that,** so a donor who tries again may pay twice. |
| `ABANDONED id` | The donor left a question unanswered for five minutes. Nothing was charged. |
| `QUESTION id number text` | Show this to the donor, and send `ANSWER`. |
| `PENDING id` | The outcome isn't known yet. Send `WAIT`, and **don't** try again under a new id. |

### Workers
Orders arrive at any time, between the replies to the worker's own lines.

| Order | Meaning |
|-|-|
| `CHARGE reference amount currency token` | Begin an attempt. This is sent once at most. |
| `CHECK reference` | How does the attempt stand? |
| `ANSWER reference number text` | The donor's answer. It's repeated in place of `CHECK`, so use it only once. |
| `CANCEL reference` | The donor has left, another worker has taken back its refusal, or staff found no charge or paused the processor, so stop the attempt if that's still possible. It's repeated too. |

The worker responds to every order with how the attempt stands, and may also say so unasked.

| Report | Meaning |
|-|-|
| `APPROVED reference` | The donor was charged. |
| `DECLINED reference` | A final decline. |
| `REFUSED reference` | A temporary refusal or a cancellation. Nothing was charged, **or ever will be.** |
| `ASK reference number text` | The attempt is waiting for this question's answer. Each new question needs a higher number. |
| `PENDING reference` | The worker doesn't know yet. |

An open attempt is asked about every ten seconds, and whenever its worker reconnects. A worker is **silent** from when it misses those ten seconds, or reconnects with open attempts, until it has reported on each of them. A rejected line isn't a report, so a worker whose `ASK` gets `ERR bad` has to reword it or end the attempt.

Charging only once depends on workers keeping their word. A worker has to remember its attempts through its own restarts. If it's asked about a reference that it has never seen, it says `REFUSED`, and has to ignore a `CHARGE` for that reference that turns up later.

A worker that contradicts its own outcome gets `ERR conflict` once that's saved, even if the gift has ended. The log names the reference, and staff see it in `DOUBTS`. A contradiction that can't be saved is logged, gets `ERR down`, and has to be repeated. If it follows `REFUSED` with `APPROVED` or `DECLINED` while the gift is still open, the gift is also **disputed**: it goes to no further processor, its question is withdrawn, and its open attempt is canceled. It ends as `PAID` if that attempt is approved anyway, so the donor may have paid twice, and otherwise as `DISPUTED`. **A contradiction about a gift that has ended doesn't change its page's reply.** So a donor who was told `UNROUTED` or `ABANDONED` isn't told if a worker later says that it charged them.

### Staff
These requests get `OK n` and then n lines. Staff never see a payment token, a question or an answer.

| Request | Lines |
|-|-|
| `GIFT reference` | `GIFT reference status amount currency id page`, whose status is the first word of the page's reply. Each attempt follows, in order, as `ATTEMPT processor yyyy-mm fee=… said=… doubt=… found=…`. |
| `FIND id page` | The same. The page's name is the rest of the line. |
| `DOUBTS` | The `GIFT` line of each gift that has an attempt in doubt. |
| `STATEMENT yyyy-mm processor currency` | `ITEM reference amount fee` for each gift that counts there. |
| `PAUSED` | The name of each paused processor, in ascending order. |
| `REPORT yyyy-mm` | A `ROUTE processor currency …` for each plan that has a gift, and a `TOTAL currency …` for each currency that has. Each ends with `gifts=… volume=… fees=… saved=…`. |

`said` has the worker's different outcomes, in order, joined by commas. A finding is followed by ` by=name`, and an empty field is `none`. `DOUBTS` and `STATEMENT` give at most 1,000 lines, in ascending order of reference. For more, add the last reference as a further argument. An unknown gift or attempt gets `ERR missing`.

An attempt is in doubt as `stuck` while it has no outcome or finding, and its worker is disconnected or silent. It's in doubt as `conflict` from when its worker contradicts its own outcome or a finding, until the next finding. Repeating an outcome raises no new doubt.

`SETTLE reference processor CHARGED`, or `UNCHARGED`, records a **finding**, which is what the processor's own records show. It gets `ERR stale` unless the attempt is in doubt or has a finding, which it replaces. A finding on a stuck attempt ends the gift, withdraws its question and frees its place among the page's open gifts. `CHARGED` ends it as `PAID`, and `UNCHARGED` as `CLOSED`, or as `DISPUTED` if it's disputed. Its worker is still asked until it gives an outcome, by `CHECK` while the finding is `CHARGED`, and by `CANCEL` while it's `UNCHARGED`. It's silent if it doesn't reply, and its questions are ignored. Its first outcome gets `OK`, even if that contradicts the finding, and never sends the gift on.

In the books, an attempt is charged if its finding says so or, with no finding, if its first outcome was `APPROVED`. A gift counts once, by its last charged attempt, with that attempt's month and fee. Savings are measured from the dearest route that was eligible for that attempt. Reports and tiers follow each finding at once, up or down, even in past months, and prices that are already fixed stand. There are two limits:
- **An ended gift's reply to its page never changes,** even where the books do. So a donor who was told `PAID` may turn out not to have paid, and the other way round.
- **The relay refunds nothing.** A gift that was charged twice still counts once, and staff refund the second charge at the processor.

`PAUSE processor` and `RESUME processor` get `OK` once that's saved, whether or not its worker is connected, and repeating either changes nothing. A name that has no plan and isn't paused gets `ERR missing`. A paused processor gets no new attempts, in any currency, and plays no part in their savings. Its worker can still sign in and report, and its tiers and books stay as they are.

A pause also **recalls** each gift that's open there. Its question is withdrawn, so an answer to it gets `ERR stale`, and that worker's later questions are ignored. The worker is sent `CANCEL` until it gives an outcome, even after `RESUME`. **The gift goes on to the cheapest eligible route only once that worker says `REFUSED`,** since until then it may still charge the donor. If it's approved or declined instead, it ends that way. If the worker is gone or silent, the gift is stuck like any other, so leave a paused processor's connector running. A gift that's disputed, or whose donor has left, still goes no further.

A pause is one change, and other changes wait for it. That took about a second for every 10,000 open gifts, tried up to 60,000. From about 70,000 at one processor, it may exceed the store's or the listener's limits, and then it isn't saved and gets no `OK`.

## What's proved
The proofs take the libraries' word for how the store's tables and a connection's reads behave, and for who owns an access token. The claims on where outcomes, answers and findings come from cover every method that edits a Gift, and all code outside src/gifts.stet. Another kind of function in that file could get round them by building a Gift itself, which today only `Gift.new` and the upgrade of old data do. So it's also checked on every change that only a worker's report saves an outcome or a dispute, only a page's request an answer, and only a member of staff's a finding, a pause or a resume.

**Charging once**
- In a gift's record, an attempt has another after it only if it was refused, and no processor is tried twice. So nothing follows an unknown outcome, a decline or an approval.
- An attempt gets an outcome only by a line `APPROVED`, `DECLINED` or `REFUSED` with its reference, read from a client that signed in as its worker. No timer or lost connection can do it.
- When a worker takes back its refusal of an open gift, that change marks the gift as disputed, and replaces any order about its open attempt with one to cancel. Every later reminder is to cancel too, unless staff find that attempt charged. The gift stays disputed, has no question, and gets no further attempt. That a connected worker always has such an order, and that `ERR conflict` waits for the disk, are only tested.
- Only the worker that has a gift has an order waiting about it. It's ordered to charge only in the change that begins its attempt, and never when it reconnects. A connection takes only its own worker's orders, from the state that's on disk. Wording them, and sending each once, are only tested.

**What a donor is told**
- A page is given the status of its gift as it is on disk, which goes by each attempt's first outcome. Unrouted and abandoned mean that every attempt, if any, was refused, and that the gift isn't disputed. Paid gives the processor and fee of the one attempt that was approved, or that a finding ended as charged. Declined means that one was declined, and closed that a finding ended it as uncharged. A disputed gift that has ended is reported as paid or else as disputed. Wording the status as a line is only tested.
- No saved change removes a gift or a contradiction, alters an attempt's price or first outcome, leaves an attempt that had a finding without one, or changes the status of a gift that has ended. Once a question has gone unanswered for five minutes, the gift gets no further attempt, question or answer.

**Routes and fees**
- A new gift has the id, amount, currency and token that its page sent. It's taken unless that page has 10,000 open or has used its quota for the day, memory is short, or it can't be saved. It goes at once by the cheapest route that's eligible by the totals at that moment, and so does a refused gift that isn't disputed and whose donor hasn't left. It's unrouted only if no route is eligible. That the routing is given the file's rates and today's date is only tested.
- A worker counts as able to take a gift exactly when it has a session and no overdue order. A further order never gives it more time for a reply that it owes. That sessions end with their connections, and when an order becomes overdue, are only tested.
- A fee is the exact price of the tier that the volume has reached, rounded to the nearest cent. It's never more than the gift, and savings are never negative. That a saved attempt measures them from the dearest eligible route is only tested.

**Findings and the books**
- A finding comes only from a `SETTLE` line that a member of staff sent, and has their name. Unless saving fails, it's taken exactly when its attempt is stuck, in conflict or has one already, and it ends the conflict.
- A gift that has a finding gets no further attempt, in that change or any later one.
- An outcome that contradicts its worker's first is kept, even for an ended gift, and puts its attempt in conflict unless it's a repeat. A first outcome does so exactly when it differs from a finding. The worker's reply, which gifts `DOUBTS` lists, and the conflicts in old data are only tested.
- A reminder about an attempt that has a finding is `CHECK` if it's charged, and `CANCEL` if not. That they're sent until the worker gives an outcome is only tested.
- Each saved change moves the monthly totals, which decide the tiers, so that each gift counts once, by its last charged attempt, or else not at all. Adding them up for the report, and that a statement adds up to its line there, are only tested.

**Pauses**
- No saved change begins an attempt at a processor that's paused.
- A processor is paused or resumed only by a `PAUSE` or `RESUME` line with its name, from a member of staff. Unless saving fails, that's taken exactly when the processor has a plan or is paused. That `OK` waits for the disk, and what `PAUSED` lists, are only tested.
- A pause recalls every gift that's open at its processor, and changes no other gift. It withdraws the question, and replaces any order about the attempt with one to cancel. It ends no attempt, begins none, moves no total, and makes no worker silent or disconnected. Repeating it changes nothing.
- A gift stays recalled until its attempt has an outcome. Meanwhile it has no question, and every reminder is to cancel, unless staff find that attempt charged. A resume changes nothing but whether that one processor is paused.

**Quotas**
- A new gift is refused as busy, and changes nothing, once its own page's count for the day has reached the quota. Each new gift adds one to that count in the change that saves it, and nothing else moves any count. That the quota is the one that was set, the date that's used, and the reply when memory is short too, are only tested.

**Questions and answers**
- A gift takes an answer only from a line that its own page sent, and only while the question with that number is waiting for one. A number never comes to stand for another question, and an answer is never swapped for another.
- An answer is ordered to be sent only to the worker that asked, under that worker's number for the question. That it's repeated until the attempt moves on is only tested.
- The text that's taken from a line has no control character or direction mark, which is checked on every call. That the rest of it is kept is only tested, for every character (src/wire.tests).

**Privacy**
- Adding, changing or removing a gift's record, with its token and answer, makes no difference to another page's gift or rejection, or to the report. This holds the totals, the daily counts and the workers' orders fixed, so it leaves out what NOTES.md says can be noticed. It also leaves out `ERR down` when memory is short.
- The `GIFT`, `ATTEMPT` and `ITEM` lines of a gift are the same whatever its token and the text of its question and answer. That staff are sent nothing else about it is only tested.
- A worker's report on a gift that it never had changes nothing, and is rejected just as if there were no such gift.

The rules on saved changes are also checked on every change as the relay runs.

## What's only tested
Everything else is only tested. That includes the rest of the protocol's text, the timers, what's logged, and recovery from crashes, power failures and a full disk.
- Random histories, with questions, answers, departed donors, contradictions, findings, pauses and restarts, are compared with a plain model, down to each order, rejection, doubt and statement (src/relay.tests).
- Others are played on the wire, with kills and power failures, and each statement has to add up to its line of the report. Each is also played with two sets of tokens and answers, and no reply, report or log line may differ, apart from the order that carries one (src/histories.tests).
- Another page and a worker that never had a gift look for it, and have to see what they would if it didn't exist. So does the report, until it's paid (src/privacy.tests). Nothing checks how long a reply takes.
- Random bursts of a worker's lines have to share their syncs, and do just what they would one at a time (src/workers.tests).
- Two pages send random bursts from several connections, over days and restarts, and each has to get just its quota (src/pages.tests).
- Odd access tokens are tried in each role, and each has to sign in or else stop startup, without being logged (src/talk.tests).
- A data folder that the build before findings wrote has to open, with its disputes in doubt (src/staff.tests).
- A script runs the built relay with 10,000 open gifts, and has staff settle and reconcile as many. Another settles 2,000 of the largest with its memory full. A third pauses a processor that has 10,000 open gifts, which all have to move, and another while memory is full. A fourth checks that a page's flood leaves room for another page, and that pages and staff can't shut a worker out.
