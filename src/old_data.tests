// Starts the relay on data folders that earlier builds wrote.
import time
import server/scenarios { move_clock, start }
import ./scene {
  hear_charge, look, open_page_and_staff, open_workers, pause, restart_without, say, with_disk,
}

with scenarios

// This is the data folder of the last build that didn't save contradictions. Birch refused each
// gift, and took that back for all but `plain`.
const old_state_0: [u8] = embed "old_data/before_findings/state.0"
const old_state_1: [u8] = embed "old_data/before_findings/state.1"

fn with_old_data(scenario: fn()) {
  files: List<(Str, [u8])> = [("data/state.0", old_state_0), ("data/state.1", old_state_1)]
  with_disk(files, autostart: true, () => {
    open_page_and_staff()
    scenario()
  })
}

// Returns the gift's status, and then each attempt's doubt.
fn doubts_of(id: Str) -> Text {
  look("FIND {id} web")
    .map(line => match line.words().list() {
      ["GIFT", _, status, ..] => copy status
      ["ATTEMPT", _, _, _, _, doubt, ..] => copy doubt
      else => panic("tess was sent {line}")
    })
    .join(" ")
}

test "in a gift that was disputed before, each attempt but the last is in conflict" {
  with_old_data(
    () => for _ in 0..2 {
      expect doubts_of("plain") == "PAID doubt=none doubt=none"
      expect doubts_of("paid") == "PAID doubt=conflict doubt=none"
      expect doubts_of("ended") == "DISPUTED doubt=conflict doubt=conflict doubt=none"
      expect doubts_of("open") == "PENDING doubt=conflict doubt=stuck"
      expect look("DOUBTS").size == 3
      restart_without([])
    }
  )
}

test "a processor can be paused while it has a gift from old data" {
  with_old_data(() => {
    expect look("PAUSED") == []
    pause("acorn")
    restart_without([])
    expect look("PAUSED") == ["acorn"]
    expect doubts_of("open") == "PENDING doubt=conflict doubt=stuck"
  })
}

// This is the data folder of the last build before the code was tidied, without its empty padding.
// Birch approved h and asked about g, and the relay was killed just after staff had paused birch.
const paused_state_0: [u8] = embed "old_data/before_tidy/state.0"
const paused_state_1: [u8] = embed "old_data/before_tidy/state.1"

test "a pause and its withdrawn question are read from data that an earlier build wrote" {
  files: List<(Str, [u8])> = [("data/state.0", paused_state_0), ("data/state.1", paused_state_1)]
  with_disk(files, autostart: false, () => {
    reference = "ccb4a5abfe9432257b36d0ed8b246d99"
    asked_at = time.parse("2027-01-08T16:41:56Z") else panic("that's a time")
    move_clock(asked_at + 4m - Clock.now())
    start([])
    open_page_and_staff()
    open_workers(["acorn"])
    expect say("birch", "WORKER secret-token-of-birch") == "OK\nCANCEL {reference}"
    expect look("PAUSED") == ["birch"]
    expect say("page", "ANSWER g 1 1234") == "ERR stale"

    expect say("birch", "REFUSED {reference}") == "OK"
    expect say("acorn", "APPROVED {hear_charge("acorn", "1000 USD t")}") == "OK"
    expect say("page", "WAIT g") == "PAID g acorn 52"
    expect look("REPORT 2027-01").last() == "TOTAL USD gifts=2 volume=2000 fees=92 saved=30"
  })
}
