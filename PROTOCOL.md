# The protocol
This page says what pages, workers and staff send to the relay, and what they get back. [README.md](README.md) explains how a gift is routed, and has the [limits](README.md#limits).

## Every client
Each message is a line of UTF-8, with one space between words. The first is `PAGE token`, `WORKER token` or `STAFF token`. Every line gets one reply, in order, which is `OK` unless it's given below, or else `ERR word` ([src/rejection.stet](src/rejection.stet) explains each word). After `ERR down` or a lost connection, it's safe to send the same line again. A client that sends nothing for a minute is disconnected, so an idle one should send `PING`.

In the text of a question or an answer, direction marks (U+061C, U+200E, U+200F, U+202A to U+202E and U+2066 to U+2069) are removed, and each tab becomes a space. The cleaned text is what's passed on and compared with a repeat. It has to be 1 to 2,000 bytes with no other control character, or the line gets `ERR bad`.

## Pages
| Request | Meaning |
|-|-|
| `GIVE id amount currency token` | Collect this gift. The page chooses the id, and repeating the request never charges again. |
| `ANSWER id number text` | The donor's answer to that question. |
| `WAIT id` | What has become of this gift? |

Each waits up to 20 seconds for news, so use a connection for each gift that's under way. If a `GIVE` got no reply, repeat it. `ERR missing` covers the lines that the relay has acted on, but not one that's still on its way.

Each page may make 50,000 new gifts in a UTC day, whatever becomes of them, and `--daily-gifts N` sets another quota. Beyond it, a new gift gets `ERR busy`, and nothing of it is kept. Repeats and rejected lines don't count, and `WAIT`, `ANSWER` and repeats still work. The count survives a restart, and the log names a page when it reaches its quota.

| Reply | Meaning |
|-|-|
| `PAID id processor fee` | The gift succeeded. |
| `DECLINED id` | It was declined for good. |
| `UNROUTED id` | No eligible route was left. Nothing was charged, and the donor may try again under a new id. |
| `DISPUTED id` | A processor took back its refusal, and the last attempt wasn't approved or found charged. The donor **may have been charged,** and mustn't try again. It counts toward no tier or report unless staff find a charge. |
| `CLOSED id` | Its worker was gone or silent, and staff found no charge. The processor **hasn't promised that,** so a donor who tries again may pay twice. The page decides whether they may. |
| `ABANDONED id` | The donor left a question unanswered for five minutes. Nothing was charged. |
| `QUESTION id number text` | Show this to the donor, and send `ANSWER`. |
| `PENDING id` | The outcome isn't known yet. Send `WAIT`, and **don't** try again under a new id. |

## Workers
Orders arrive at any time, between the replies to the worker's own lines.

| Order | Meaning |
|-|-|
| `CHARGE reference amount currency token` | Begin an attempt. This is sent once at most. |
| `CHECK reference` | How does the attempt stand? |
| `ANSWER reference number text` | The donor's answer. It's repeated in place of `CHECK`, so use it only once. |
| `CANCEL reference` | The donor has left, another worker has taken back its refusal, or staff found no charge or paused the processor, so stop the attempt if that's still possible. It's repeated too. |

The worker responds to every order with how the attempt stands, and may also say so unasked.

| Report | Meaning |
|-|-|
| `APPROVED reference` | The donor was charged. |
| `DECLINED reference` | A final decline. |
| `REFUSED reference` | A temporary refusal or a cancellation. Nothing was charged, **or ever will be.** |
| `ASK reference number text` | The attempt is waiting for this question's answer. Each new question needs a higher number. |
| `PENDING reference` | The worker doesn't know yet. |

### Silence
An open attempt is asked about every ten seconds, and whenever its worker reconnects. A worker has ten seconds to reply from when an order is sent, and the relay's own delays don't count. It's **silent** from when it misses those, or reconnects with open attempts, until it has reported on each of them. A rejected line isn't a report, so a worker whose `ASK` gets `ERR bad` has to reword it or end the attempt.

### Keeping to an outcome
Charging only once depends on workers keeping their word. A worker has to remember its attempts through its own restarts. If it's asked about a reference that it has never seen, it says `REFUSED`, and has to ignore a `CHARGE` for that reference that turns up later.

A worker that contradicts its own outcome gets `ERR conflict` once that's saved, even if the gift has ended. The log names the reference, and staff see it in `DOUBTS`. A contradiction that can't be saved is logged, gets `ERR down`, and has to be repeated. If it follows `REFUSED` with `APPROVED` or `DECLINED` while the gift is still open, the gift is also **disputed**: it goes to no further processor, its question is withdrawn, and its open attempt is canceled. It ends as `PAID` if that attempt is approved anyway, so the donor may have paid twice, and otherwise as `DISPUTED`. **A contradiction about a gift that has ended doesn't change its page's reply.** So a donor who was told `UNROUTED` or `ABANDONED` isn't told if a worker later says that it charged them.

## Staff
These requests get `OK n` and then n lines. Staff never see a payment token, a question or an answer.

| Request | Lines |
|-|-|
| `GIFT reference` | `GIFT reference status amount currency id page`, whose status is the first word of the page's reply. Each attempt follows, in order, as `ATTEMPT processor yyyy-mm fee=… said=… doubt=… found=…`. |
| `FIND id page` | The same. The page's name is the rest of the line. |
| `DOUBTS` | The `GIFT` line of each gift that has an attempt in doubt. |
| `STATEMENT yyyy-mm processor currency` | `ITEM reference amount fee` for each gift that counts there. |
| `PAUSED` | The name of each paused processor, in ascending order. |
| `REPORT yyyy-mm` | A `ROUTE processor currency …` for each plan that has a gift, and a `TOTAL currency …` for each currency that has. Each ends with `gifts=… volume=… fees=… saved=…`. |

`said` has the worker's different outcomes, in order, joined by commas. A finding is followed by ` by=name`, and an empty field is `none`. `DOUBTS` and `STATEMENT` give at most 1,000 lines, in ascending order of reference. For more, add the last reference as a further argument. An unknown gift or attempt gets `ERR missing`.

### Doubts and findings
An attempt is in doubt as `stuck` while it has no outcome or finding, and its worker is disconnected or silent. It's in doubt as `conflict` from when its worker contradicts its own outcome or a finding, until the next finding. Repeating an outcome raises no new doubt.

`SETTLE reference processor CHARGED`, or `UNCHARGED`, records a **finding**, which is what the processor's own records show. It gets `ERR stale` unless the attempt is in doubt or has a finding, which it replaces. A finding on a stuck attempt ends the gift, withdraws its question and frees its place among the page's open gifts. `CHARGED` ends it as `PAID`, and `UNCHARGED` as `CLOSED`, or as `DISPUTED` if it's disputed. Its worker is still asked until it gives an outcome, by `CHECK` while the finding is `CHARGED`, and by `CANCEL` while it's `UNCHARGED`. It's silent if it doesn't reply, and its questions are ignored. Its first outcome gets `OK`, even if that contradicts the finding, and never sends the gift on.

### The books
In the books, an attempt is charged if its finding says so or, with no finding, if its first outcome was `APPROVED`. A gift counts once, by its last charged attempt, with that attempt's month and fee. Savings are measured from the dearest route that was eligible when that attempt began. Reports and tiers follow each finding at once, up or down, even in past months, and prices that are already fixed stand. Findings leave two things as they are:
- **An ended gift's reply to its page never changes,** even where the books do. So a donor who was told `PAID` may turn out not to have paid, and the other way round.
- **The relay refunds nothing.** A gift that was charged twice still counts once, and staff refund the second charge at the processor.

### Pauses
`PAUSE processor` and `RESUME processor` get `OK` once that's saved, whether or not its worker is connected, and repeating either changes nothing. A name that has no plan and isn't paused gets `ERR missing`. A paused processor gets no new attempts, in any currency, and plays no part in their savings. Its worker can still sign in and report, and its tiers and books stay as they are.

A pause also **recalls** each gift that's open there. Its question is withdrawn, so an answer to it gets `ERR stale`, and that worker's later questions are ignored. The worker is sent `CANCEL` until it gives an outcome, even after `RESUME` or a restart. **The gift goes on to the cheapest eligible route only once that worker says `REFUSED`,** since until then it may still charge the donor. If it's approved or declined instead, it ends that way. If the worker is gone or silent, the gift is stuck like any other, so leave a paused processor's connector running. A gift that's disputed, or whose donor has left, still goes no further. If the withdrawn question had no answer, its five minutes keep running from when it was asked, and a refusal after them ends the gift as `ABANDONED`.

A paused processor can keep a donor waiting by saying `PENDING`, and that gift isn't in doubt. **To end it, shut down the connector,** which makes the attempt stuck, **and record a finding.**
