// One gift, and the attempts to collect it. Other modules can't write its fields.
import time
import server/store
import ./fields { Amount, Currency, Message, Processor, Word }
import ./rejection { Rejection }
import ./routing { Route }

// How long a donor has to answer a question.
const time_to_answer = 5m

// Each page chooses its own ids, so a gift is known by its page's name and its id.
pub type GiftKey = (Text, Word)

// The name by which workers know a gift. The relay makes it up.
pub type Reference = Text

pub data Donation { amount: Amount, currency: Currency, token: Word }

// A decline is final. A refusal is temporary, and promises that the attempt will never charge.
pub type Outcome = approved | declined | refused

pub type Verdict = charged | uncharged

// What a member of staff saw in the processor's own records.
pub data Finding { verdict: Verdict, by: Text }

// An attempt is open until its own worker gives its outcome, or staff record a finding. Its price
// and the month that it counts toward are fixed when it begins.
pub data Attempt {
  route: Route,
  month: time.YearMonth,
  outcome: Outcome? = none,
  contradictions: List<Outcome> = [],  // The other outcomes that its worker went on to give.
  is_in_conflict: Bool = false,
  finding: Finding? = none,
}

pub fn Attempt.is_open(self) -> Bool { @outcome is none and @finding is none }

pub fn Attempt.is_charged(self) -> Bool {
  if @finding is some(found) { found.verdict is :charged } else { @outcome is some(:approved) }
}

// Each attempt's worker numbers its own questions. The page's numbers count through the whole gift,
// so that an answer meant for one processor can't be taken for another's.
pub data Question {
  page_number: Int,
  worker_number: Int,
  text: Message,
  asked_at: Moment,
  answer: Message? = none,
}

pub type Status =
  | pending
  | asking(number: Int, text: Message)
  | paid(Route)
  | declined
  | disputed
  | abandoned
  | unrouted
  | closed

// The first word of a page's reply, which is all that staff see of it.
pub fn Status.word(self) -> Str {
  match self {
    :pending => "PENDING"
    :asking(_, _) => "QUESTION"
    :paid(_) => "PAID"
    :declined => "DECLINED"
    :disputed => "DISPUTED"
    :abandoned => "ABANDONED"
    :unrouted => "UNROUTED"
    :closed => "CLOSED"
  }
}

pub type Gift {
  pub readonly donation: Donation,
  pub readonly reference: Reference,
  pub readonly attempts: List<Attempt> = [],
  pub readonly question: Question? = none,  // The open attempt's latest.
  pub readonly question_count: Int = 0,
  pub readonly has_donor_left: Bool = false,
  pub readonly is_disputed: Bool = false,  // A worker took back its refusal while this was open.
  pub readonly is_recalled: Bool = false,  // A pause has canceled the attempt that has no outcome.
  pub readonly ended_by: Verdict? = none,  // This stands even if its finding is replaced.

  // When the question was asked that a pause withdrew unanswered. Its five minutes are running.
  pub readonly withdrawn_asked_at: Moment? = none,
}
  // **One at a time.** An attempt has another after it only if it was refused.
  claim every i in 1..@attempts.size { @attempts[i - 1].outcome is some(:refused) }

  // No processor is tried twice.
  // allow(slow-guard): a gift has at most one attempt for each of the charity's processors.
  claim every i in 0..@attempts.size {
    every j in 0..i { @attempts[i].route.processor != @attempts[j].route.processor }
  }

  // A question and its answer don't outlive the attempt that asked.
  claim if @question is some(question) {
    @attempts.size > 0
      and @attempts[@attempts.size - 1].outcome is none
      and question.page_number == @question_count
      and not @has_donor_left
  }

  // A disputed gift asks its donor nothing.
  claim if @is_disputed { @attempts.size > 1 and @question is none }

  // Nor does a recalled one, until its worker has given an outcome.
  claim if @is_recalled {
    @attempts.size > 0 and @attempts[@attempts.size - 1].outcome is none and @question is none
  }

  claim if @withdrawn_asked_at is not none {
    @is_recalled and not @has_donor_left and @ended_by is none
  }

  // A finding that comes before its attempt's outcome has ended the gift.
  claim if @ended_by is not none {
    @attempts.size > 0 and @attempts[@attempts.size - 1].finding is not none and @question is none
  }

  claim every attempt in @attempts {
    if attempt.outcome is none {
      not attempt.is_in_conflict and (attempt.finding is none or @ended_by is not none)
    }
  }

  // A gift that could still go on has no conflict or finding.
  claim if not @is_disputed and @attempts.last() is some(last) and last.is_open() {
    every attempt in @attempts { attempt.finding is none and not attempt.is_in_conflict }
  }

  // Only `record_outcome` and `contradict` record an outcome, and only `record_finding` a finding.
  claim every method except [record_outcome, contradict, record_finding, begin_attempt] {
    @attempts == old @attempts
  }

  // Only `answer` gives a question an answer.
  claim every method except [answer] { @question?.answer is none or @question == old @question }

  // Only `dispute` begins a dispute, and nothing ends one.
  claim every method except [dispute] { @is_disputed == old @is_disputed }

  claim every method except [record_finding] { @ended_by == old @ended_by }

pub Gift is Equal

pub Gift is store.Row {
  version = 2

  // Nobody recorded which refusal was taken back, so each that sent a disputed gift on is in doubt.
  fn upgrade(take old: GiftV1) -> Gift {
    Gift {
      donation: old.donation,
      reference: old.reference,
      attempts: List.filled_by(old.attempts.size, i => Attempt {
        route: old.attempts[i].route,
        month: old.attempts[i].month,
        outcome: old.attempts[i].outcome,
        is_in_conflict: old.is_disputed and i < old.attempts.size - 1,
      }),
      question: old.question,
      question_count: old.question_count,
      has_donor_left: old.has_donor_left,
      is_disputed: old.is_disputed,
    }
  }
}

pub fn Gift.new(donation: Donation, reference: Reference) -> Gift { Gift { donation, reference } }

// **Nobody is charged twice.** If workers keep their word, at most one attempt has charged the
// donor or still might.
pub proof fn charges_at_most_once(gift: Gift) {
  claim gift.attempts.count(attempt => attempt.outcome is none | some(:approved)) <= 1
}

pub fn Gift.status(self) -> Status {
  // **What a donor is told.** Unless a finding ended the gift, each status says what became of all
  // the attempts. The first two mean that nothing was charged, or can be.
  claim if @ended_by is none {
    (result is :unrouted | :abandoned)
        == (not @is_disputed and every attempt in @attempts { attempt.outcome is some(:refused) })
      and (result is :paid(_)) == (any attempt in @attempts { attempt.outcome is some(:approved) })
      and (result is :declined)
        == (not @is_disputed and any attempt in @attempts { attempt.outcome is some(:declined) })
      and (result is :disputed)
        == (@is_disputed
          and every attempt in @attempts { attempt.outcome is some(:refused | :declined) })
      and result is not :closed
  }

  claim (result is :pending | :asking(_, _))
    == any attempt in @attempts { attempt.outcome is none and attempt.finding is none }
  claim if @ended_by is some(:charged) { result == :paid(@attempts[@attempts.size - 1].route) }
  claim if @ended_by is some(:uncharged) {
    if @is_disputed { result is :disputed } else { result is :closed }
  }

  // Each attempt but the one that's reported was refused.
  claim @ended_by is not none or every attempt in @attempts {
    attempt.outcome is some(:refused) or match result {
      :paid(route) => attempt.outcome is some(:approved) and attempt.route == route
      :declined | :disputed => attempt.outcome is some(:declined)
      else => attempt.outcome is none
    }
  }

  claim if result is :abandoned { @has_donor_left }
  claim if result is :unrouted and @has_donor_left { @attempts.is_empty() }
  claim (result is :asking(_, _)) == (@question is some(question) and question.answer is none)
  claim if result is :asking(number, text) {
    @question is some(question) and number == question.page_number and text == question.text
  }

  last = @attempts.last() else return :unrouted
  if @ended_by is some(verdict) {
    return match verdict {
      :charged => :paid(last.route)
      :uncharged => if @is_disputed { :disputed } else { :closed }
    }
  }

  match last.outcome {
    none => if @question is some(question) and question.answer is none {
      :asking(question.page_number, question.text)
    } else {
      :pending
    }
    some(:approved) => :paid(last.route)
    some(_) if @is_disputed => :disputed
    some(:declined) => :declined
    some(:refused) => if @has_donor_left { :abandoned } else { :unrouted }
  }
}

// Returns the processor that has yet to give its outcome, even if a finding has ended the gift.
pub fn Gift.holder(self) -> Processor? {
  claim (result is not none) == any attempt in @attempts { attempt.outcome is none }
  claim every attempt in @attempts {
    if attempt.outcome is none { result == attempt.route.processor }
  }

  last = try @attempts.last()
  if last.outcome is none { last.route.processor } else { none }
}

pub fn Gift.is_open(self) -> Bool {
  claim result == (@status() is :pending | :asking(_, _))

  @attempts.last() is some(last) and last.is_open()
}

pub fn Gift.has_tried(self, processor: Str) -> Bool {
  @attempts.any(attempt => attempt.route.processor == processor)
}

pub fn Gift.attempt_index(self, processor: Str) -> Size? {
  @attempts.find_where(attempt => attempt.route.processor == processor)
}

pub spec fn Gift.is_uncontested(self) -> Bool {
  every attempt in @attempts { attempt.finding is none and not attempt.is_in_conflict }
}

pub fn Gift.begin_attempt(edit self, route: Route, month: time.YearMonth) {
  proved require @status() is :unrouted and not @has_tried(route.processor)
  proved require @is_uncontested()
  claim @attempts == old @attempts + [Attempt { route, month }]

  @attempts.push(Attempt { route, month })
}

// Records what a worker says became of its own attempt. Returns false if that was already known.
pub fn Gift.record_outcome(edit self, processor: Processor, outcome: Outcome) -> Bool {
  proved require not @is_contradicted(processor, outcome)

  // Only the worker that has the gift can give its outcome, and it always can.
  claim (succeeds and result) == (old @holder() == processor)
  claim if succeeds and result {
    spec last = old @attempts.size - 1
    @attempts.size == last + 1
      and @attempts[last] == Attempt {
        ..(old @attempts)[last],
        outcome,
        is_in_conflict: old @is_finding_contradicted(processor, outcome),
      }
      and every i in 0..last { @attempts[i] == (old @attempts)[i] }
  } else {
    self == old self
  }

  index = @attempt_index(processor) else fail Rejection.missing
  if @attempts[index].outcome is not none { return false }

  @drop_question()
  @attempts[index].is_in_conflict = @is_finding_contradicted(processor, outcome)
  @attempts[index].outcome = outcome
  @is_recalled = false
  true
}

// Whether the worker has given its attempt an outcome, and this is another.
pub fn Gift.is_contradicted(self, processor: Processor, outcome: Outcome) -> Bool {
  claim result == any attempt in @attempts {
    attempt.route.processor == processor and attempt.outcome is some(first) and first != outcome
  }

  index = @attempt_index(processor) else return false
  @attempts[index].outcome is some(first) and first != outcome
}

// Whether this is the worker's first outcome, and differs from a finding on whether the donor paid.
pub fn Gift.is_finding_contradicted(self, processor: Processor, outcome: Outcome) -> Bool {
  claim result == any attempt in @attempts {
    attempt.route.processor == processor
      and attempt.outcome is none
      and (attempt.finding?.verdict, outcome) is (some(:charged), :declined | :refused)
        | (some(:uncharged), :approved)
  }

  @holder() == processor
    and @attempts.last()?.finding is some(found)
    and (found.verdict is :charged) != (outcome is :approved)
}

// The first outcome stands, and this one is kept for staff. Repeating it raises no new doubt.
pub fn Gift.contradict(edit self, processor: Processor, outcome: Outcome) {
  proved require @is_contradicted(processor, outcome) and (@is_disputed or not @is_open())
  claim @attempts.size == old @attempts.size
  claim every i, was in old @attempts {
    if was.route.processor == processor and not was.contradictions.has(outcome) {
      @attempts[i].contradictions == was.contradictions + [outcome]
        and @attempts[i]
          == Attempt { ..was, contradictions: @attempts[i].contradictions, is_in_conflict: true }
    } else {
      @attempts[i] == was
    }
  }

  index = @attempt_index(processor) else panic("the worker has given an outcome")
  if @attempts[index].contradictions.has(outcome) { return }
  @attempts[index].contradictions.push(outcome)
  @attempts[index].is_in_conflict = true
}

// The donor may have been charged already, so the open attempt is the last. It stays open, since
// only its worker knows whether it has charged too.
pub fn Gift.dispute(edit self) {
  proved require @attempts.size > 1
  claim @is_disputed

  @drop_question()
  @is_disputed = true
}

// Asks for the gift back from its processor. The attempt stays open, since only its worker knows
// whether it has charged, and the gift can go on once that worker has refused it.
pub fn Gift.recall(edit self) {
  proved require @is_open()
  claim self == Gift {
    ..old self,
    question: none,
    is_recalled: true,
    withdrawn_asked_at: old @unanswered_since(),
  }

  @withdrawn_asked_at = @unanswered_since()
  @question = none
  @is_recalled = true
}

// ## Findings

// A finding on the open attempt ends the gift.
pub fn Gift.record_finding(edit self, index: Size, finding: Finding) {
  proved require index < @attempts.size
  proved require @attempts[index].outcome is none or @is_disputed or not @is_open()
  claim @attempts.size == old @attempts.size
  claim every i, was in old @attempts {
    @attempts[i] == if i == index { Attempt { ..was, finding, is_in_conflict: false } } else { was }
  }

  claim if (old @attempts)[index].is_open() {
    @ended_by == finding.verdict
  } else {
    @ended_by == old @ended_by and @question == old @question
  }

  if @attempts[index].is_open() {
    @drop_question()
    @ended_by = finding.verdict
  }

  @attempts[index].finding = finding
  @attempts[index].is_in_conflict = false
}

// ## Verification

// A worker may repeat a question. One that has been overtaken, by a later question, the attempt's
// outcome, a finding, a dispute, a pause or the donor's leaving, is ignored.
pub fn Gift.ask(edit self, processor: Processor, worker_number: Int, text: Message, now: Moment) {
  claim @attempts == old @attempts

  // A new question is always taken. It has no answer yet, and a number that the page has never
  // seen.
  spec is_new = old @holder() == processor
    and old @is_open()
    and not old @has_donor_left
    and not old @is_disputed
    and not old @is_recalled
    and not old @is_time_up(now)
    and not (old @question is some(latest) and worker_number <= latest.worker_number)
  claim if is_new {
    succeeds
      and @question_count == old @question_count + 1
      and @question == Question { page_number: @question_count, worker_number, text, asked_at: now }
  } else {
    self == old self
  }

  if not @has_tried(processor) { fail Rejection.missing }
  if @holder() != processor or not @is_open() { return }
  if @has_donor_left or @is_disputed or @is_recalled or @is_time_up(now) { return }
  if @question is some(latest) {
    if worker_number == latest.worker_number and text != latest.text { fail Rejection.conflict }
    if worker_number <= latest.worker_number { return }
  }

  @question_count += 1
  @question = Question { page_number: @question_count, worker_number, text, asked_at: now }
}

// Returns false if this repeats the answer that was given.
pub fn Gift.answer(edit self, page_number: Int, text: Message) -> Bool {
  // **Answers.** An answer is taken exactly when its own question is waiting for one.
  claim (succeeds and result) == (old @status() is :asking(number, _) and number == page_number)
  claim if succeeds and result {
    old @question is some(asked) and @question == Question { ..asked, answer: text }
  } else {
    self == old self
  }

  claim @attempts == old @attempts

  question = @question else fail Rejection.stale
  if question.page_number != page_number { fail Rejection.stale }
  if question.answer is some(given) {
    if given != text { fail Rejection.conflict }
    return false
  }

  @question = Question { ..question, answer: text }
  true
}

// A question is kept as `question`, or once a pause has withdrawn it unanswered, as
// `withdrawn_asked_at`. This drops it in either form, and so stops its five minutes.
fn Gift.drop_question(edit self) {
  @question = none
  @withdrawn_asked_at = none
}

pub fn Gift.unanswered_since(self) -> Moment? {
  question = @question else return @withdrawn_asked_at
  if question.answer is none { question.asked_at } else { none }
}

// Returns none unless the donor's five minutes are running.
pub fn Gift.answer_deadline(self) -> Moment? {
  asked_at = try @unanswered_since()
  asked_at + time_to_answer
}

// Whether the donor has left a question unanswered for too long. A line may arrive before the
// reminders have noticed that, as it does after a restart.
pub fn Gift.is_time_up(self, now: Moment) -> Bool {
  claim result
    == ((@question is some(asked) and asked.answer is none and now >= asked.asked_at + 5m)
      or (@withdrawn_asked_at is some(asked_at) and now >= asked_at + 5m))

  @answer_deadline() is some(deadline) and now >= deadline
}

// Gives up on a donor whose time is up, and returns whether it did. The attempt stays open, since
// only its worker knows whether it has charged.
pub fn Gift.give_up_on_late_donor(edit self, now: Moment) -> Bool {
  claim @attempts == old @attempts
  claim result == old @is_time_up(now)
  claim if result { @holder() is not none and @has_donor_left } else { self == old self }

  if not @is_time_up(now) { return false }
  @drop_question()
  @has_donor_left = true
  true
}

// ## Old data

data AttemptV1 { route: Route, month: time.YearMonth, outcome: Outcome? = none }

// A gift as it was saved before contradictions were.
type GiftV1 {
  donation: Donation,
  reference: Reference,
  attempts: List<AttemptV1> = [],
  question: Question? = none,
  question_count: Int = 0,
  has_donor_left: Bool = false,
  is_disputed: Bool = false,
}
  claim every i in 1..@attempts.size { @attempts[i - 1].outcome is some(:refused) }

  // allow(slow-guard): a gift has at most one attempt for each of the charity's processors.
  claim every i in 0..@attempts.size {
    every j in 0..i { @attempts[i].route.processor != @attempts[j].route.processor }
  }

  claim if @question is some(question) {
    @attempts.size > 0
      and @attempts[@attempts.size - 1].outcome is none
      and question.page_number == @question_count
      and not @has_donor_left
  }

  claim if @is_disputed { @attempts.size > 1 and @question is none }

pub GiftV1 is store.Row
