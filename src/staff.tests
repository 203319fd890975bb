// Staff look up gifts and doubts, record findings and read statements.
import time
import server/scenarios { close, day, move_clock, wait, write_bytes, write_file }
import ./scene {
  disconnect, dispute, everyone, give_ten_dollars, hear, hear_charge, look, open_page, open_workers,
  restart, restart_without, say, say_as_page, send_on_to_acorn, settle, this_month, with_everyone,
  with_workers,
}

with scenarios

// Returns what staff see of this worker's attempt, from `said` on.
fn attempt_of(worker: Str, reference: Str) -> Text {
  lines = look("GIFT {reference}").filter(line => line.starts_with("ATTEMPT {worker} "))
  expect lines.size == 1
  lines[0].split(' ').list()[4..].join(" ")
}

// ## Looking up a gift

test "staff find a donor's gift by its id or its reference" {
  with_everyone(() => {
    reference = send_on_to_acorn()
    expect say("acorn", "APPROVED {reference}") == "OK"
    expect hear("page") == "PAID g acorn 52"
    expect look("FIND g web") == [
      "GIFT {reference} PAID 1000 USD g web",
      "ATTEMPT birch {this_month()} fee=40 said=REFUSED doubt=none found=none",
      "ATTEMPT acorn {this_month()} fee=52 said=APPROVED doubt=none found=none",
    ]
    expect look("GIFT {reference}") == look("FIND g web")
    expect look("STATEMENT {this_month()} acorn USD") == ["ITEM {reference} 1000 52"]
    expect look("STATEMENT {this_month()} birch USD") == [] and look("DOUBTS") == []

    for request in [
      "FIND g app",
      "FIND g kiosk",
      "FIND h web",
      "GIFT g",
      "SETTLE g acorn CHARGED",
    ] {
      expect say("tess", request) == "ERR missing"
    }

    expect say("tess", "SETTLE {reference} acorn UNCHARGED") == "ERR stale"
    expect say("tess", "SETTLE {reference} cedar CHARGED") == "ERR missing"
    expect say("tess", "SETTLE {reference} acorn MAYBE") == "ERR bad"
    expect say("birch", "SETTLE {reference} birch CHARGED") == "ERR unknown"
    for other in ["page", "acorn"] { expect say(other, "GIFT {reference}") == "ERR unknown" }
  })
}

test "a page's name is the rest of the line" {
  with_workers([], () => {
    restart_without([], :sigterm, ["PAGE_TOKENS=zoë's  big appeal:secret-token-of-web"])
    expect say("page", "GIVE g 1000 USD t") == "UNROUTED g"
    expect look("FIND g zoë's  big appeal") is [line]
      and line.ends_with(" UNROUTED 1000 USD g zoë's  big appeal")
    expect say("tess", "FIND g zoë's big appeal") == "ERR missing"
  })
}

test "a malformed request from staff is rejected" {
  with_workers([], () => {
    for request in [
      "GIFT",
      "GIFT ",
      "GIFT a b",
      "FIND",
      "FIND g",
      "FIND g ",
      "FIND  web",
      "FIND ö web",
      "DOUBTS ",
      "DOUBTS a b",
      "PAUSE",
      "PAUSE ",
      "PAUSE birch now",
      "PAUSE björk",
      "PAUSED ",
      "PAUSED birch",
      "RESUME",
      "RESUME ",
      "RESUME birch now",
      "SETTLE r acorn",
      "SETTLE r acorn charged",
      "SETTLE r acorn CHARGED now",
      "SETTLE r  CHARGED",
      "STATEMENT 2027-01 acorn",
      "STATEMENT 2027-13 acorn USD",
      "STATEMENT 2027-01 acorn usd",
      "STATEMENT 2027-01  USD",
      "STATEMENT 2027-01 acorn USD ",
      "STATEMENT 2027-01 acorn USD a b",
    ] {
      expect say("tess", request) == "ERR bad"
    }
  })
}

test "an open attempt is stuck while its worker is silent or disconnected" {
  with_everyone(() => {
    reference = give_ten_dollars()
    expect attempt_of("birch", reference) == "said=none doubt=none found=none"
    wait(11s)
    expect hear("birch") == "CHECK {reference}"
    expect attempt_of("birch", reference) == "said=none doubt=stuck found=none"
    expect say("birch", "PENDING {reference}") == "OK"
    expect attempt_of("birch", reference) == "said=none doubt=none found=none"
    close("birch")
    wait(1s)
    expect attempt_of("birch", reference) == "said=none doubt=stuck found=none"
  })
}

test "each different outcome is saved once, even after the gift has ended" {
  with_workers(["birch"], () => {
    reference = give_ten_dollars()
    expect say("birch", "REFUSED {reference}") == "OK"
    for outcome in ["DECLINED", "APPROVED", "DECLINED"] {
      expect say("birch", "{outcome} {reference}") == "ERR conflict"
    }

    expect say("birch", "REFUSED {reference}") == "OK"
    restart_without(["birch"])
    expect attempt_of("birch", reference)
      == "said=REFUSED,DECLINED,APPROVED doubt=conflict found=none"
    expect say("page", "WAIT g") == "UNROUTED g"
    expect scene.report() == []
  })
}

// ## Doubts

test "each gift in doubt is listed once, in order, from after any word" {
  with_everyone(() => {
    both = send_on_to_acorn()
    expect say("birch", "APPROVED {both}") == "ERR conflict"
    expect hear("acorn") == "CANCEL {both}"
    var lines: List<Text> = ["GIFT {both} PENDING 1000 USD g web"]
    routes = [("acorn", "9000 USD"), ("birch", "1000 USD"), ("cedar", "1000 EUR")]
    for id in 0..9 {
      (worker, money) = routes[id % 3]
      expect say_as_page("page{id}", "GIVE {id} {money} t") == "OK"
      reference = hear_charge(worker, "{money} t")
      if worker != "birch" { lines.push("GIFT {reference} PENDING {money} {id} web") }
    }

    expect look("DOUBTS") == lines[..1]
    for worker in ["acorn", "cedar"] { close(worker) }
    wait(1s)
    lines.sort()
    expect look("DOUBTS") == lines and look("DOUBTS !") == lines
    for at, line in lines {
      expect look("DOUBTS {line.words().list()[1]}") == lines[at + 1..]
    }

    expect look("DOUBTS {"é".repeat(2_000)}") == []
  })
}

test "a gift is stuck even if its processor has left the settings" {
  with_workers(["birch"], () => {
    reference = give_ten_dollars()
    write_file("rates.json", `{"plans": []}`)
    restart(:sigterm, arguments: ["WORKER_TOKENS=acorn:secret-token-of-acorn"])
    restart_without(["birch"])
    expect look("DOUBTS") == ["GIFT {reference} PENDING 1000 USD g web"]
  })
}

// ## Findings

test "money that was taken in a dispute reaches the report, and can leave it again" {
  with_everyone(() => {
    reference = dispute()
    expect say("acorn", "REFUSED {reference}") == "OK"
    expect look("DOUBTS") == ["GIFT {reference} DISPUTED 1000 USD g web"]
    for _ in 0..2 { settle(reference, "birch CHARGED") }

    restart_without(everyone)
    open_workers(["birch"])
    expect say("birch", "APPROVED {reference}") == "ERR conflict"
    expect say("birch", "REFUSED {reference}") == "OK"
    expect look("DOUBTS") == []
    expect look("GIFT {reference}")[1]
      == "ATTEMPT birch {this_month()} fee=40 said=REFUSED,APPROVED doubt=none found=CHARGED by=tess"
    expect scene.report().last() == "TOTAL USD gifts=1 volume=1000 fees=40 saved=30"
    expect say("page", "WAIT g") == "DISPUTED g"

    settle(reference, "birch UNCHARGED")
    expect scene.report() == []
  })
}

test "a gift that was charged twice counts once, by its last charged attempt" {
  with_everyone(() => {
    reference = dispute()
    expect say("acorn", "APPROVED {reference}") == "OK"
    expect hear("page") == "PAID g acorn 52"
    expect look("DOUBTS") == ["GIFT {reference} PAID 1000 USD g web"]
    settle(reference, "birch CHARGED")
    expect scene.report() is ["ROUTE acorn USD gifts=1 volume=1000 fees=52 saved=18", _]
    expect look("STATEMENT {this_month()} birch USD") == []

    expect say("acorn", "DECLINED {reference}") == "ERR conflict"
    expect attempt_of("acorn", reference) == "said=APPROVED,DECLINED doubt=conflict found=none"
    settle(reference, "acorn UNCHARGED")
    expect scene.report() is ["ROUTE birch USD gifts=1 volume=1000 fees=40 saved=30", _]
    expect look("STATEMENT {this_month()} birch USD") == ["ITEM {reference} 1000 40"]
    expect look("STATEMENT {this_month()} acorn USD") == []
    expect say("page", "WAIT g") == "PAID g acorn 52"
  })
}

test "a finding changes the report of the month in which its attempt began" {
  with_workers(["birch"], () => {
    move_clock(time.Date { year: 2027, month: 1, day: 31 }.start_of_day() + 12h - Clock.now())
    reference = give_ten_dollars()
    expect say("birch", "REFUSED {reference}") == "OK"
    expect hear("page") == "UNROUTED g"
    move_clock(24h)
    expect say("birch", "APPROVED {reference}") == "ERR conflict"

    restart_without(["birch"])
    expect look("DOUBTS") == ["GIFT {reference} UNROUTED 1000 USD g web"]
    settle(reference, "birch CHARGED")
    expect look("REPORT 2027-01").last() == "TOTAL USD gifts=1 volume=1000 fees=40 saved=0"
    expect look("REPORT 2027-02") == []
  })
}

// ## Findings on stuck attempts

test "staff close a gift whose worker is gone, and its refusal sends the gift nowhere" {
  with_everyone(() => {
    reference = give_ten_dollars()
    expect say("birch", "ASK {reference} 1 code?") == "OK"
    expect hear("page") == "QUESTION g 1 code?"
    expect say("tess", "SETTLE {reference} birch UNCHARGED") == "ERR stale"
    disconnect("birch")
    expect look("DOUBTS") == ["GIFT {reference} QUESTION 1000 USD g web"]
    expect attempt_of("birch", reference) == "said=none doubt=stuck found=none"
    settle(reference, "birch UNCHARGED")
    expect say("page", "WAIT g") == "CLOSED g"
    expect say("page", "ANSWER g 1 1234") == "ERR stale"

    restart_without(["acorn", "cedar"])
    open_workers(["acorn", "cedar"])
    expect say("birch", "WORKER secret-token-of-birch") == "OK\nCANCEL {reference}"
    expect say("birch", "REFUSED {reference}") == "OK"
    expect hear("acorn") == "" and hear("cedar") == ""
    expect look("DOUBTS") == []
    expect say("page", "GIVE g 1000 USD t") == "CLOSED g"
  })
}

test "a disputed gift that's stuck needs a finding on each attempt" {
  with_everyone(() => {
    reference = dispute()
    disconnect("acorn")
    expect look("DOUBTS") == ["GIFT {reference} PENDING 1000 USD g web"]
    settle(reference, "birch CHARGED")
    expect look("DOUBTS") == ["GIFT {reference} PENDING 1000 USD g web"]
    reported = scene.report()
    expect reported.last() == "TOTAL USD gifts=1 volume=1000 fees=40 saved=30"

    settle(reference, "acorn UNCHARGED")
    expect hear("page") == "DISPUTED g"
    expect look("DOUBTS") == [] and scene.report() == reported
  })
}

test "findings win and lose a tier, and prices that were fixed stand" {
  with_workers(["birch"], () => {
    expect say("page", "GIVE big 100000 USD t") == ""
    reference = hear_charge("birch", "100000 USD t")
    disconnect("birch")
    settle(reference, "birch CHARGED")
    expect hear("page") == "PAID big birch 3505"

    expect say("birch", "WORKER secret-token-of-birch") == "OK\nCHECK {reference}"
    expect say("birch", "REFUSED {reference}") == "OK"
    expect attempt_of("birch", reference) == "said=REFUSED doubt=conflict found=CHARGED by=tess"
    expect say("birch", "APPROVED {give_ten_dollars("h")}") == "OK"
    expect hear("page") == "PAID h birch 20"

    settle(reference, "birch UNCHARGED")
    expect say("birch", "APPROVED {give_ten_dollars("i")}") == "OK"
    expect hear("page") == "PAID i birch 40"
    expect scene.report().last() == "TOTAL USD gifts=2 volume=2000 fees=60 saved=0"
    expect say("page", "WAIT big") == "PAID big birch 3505"
  })
}

test "a silent worker is asked as the finding says, and stays silent until it replies" {
  with_workers(["birch"], () => {
    reference = give_ten_dollars()
    wait(11s)
    expect hear("birch") == "CHECK {reference}"
    for (verdict, order) in [("UNCHARGED", "CANCEL"), ("CHARGED", "CHECK")] {
      for _ in 0..2 { settle(reference, "birch {verdict}") }
      expect hear("birch") == "{order} {reference}"
      wait(11s)
      expect hear("birch") == "{order} {reference}"
    }

    expect hear("page") == "CLOSED g"
    expect say("page", "GIVE h 1000 USD t") == "UNROUTED h"
    expect say("birch", "ASK {reference} 1 code?") == "OK"
    expect say("page", "WAIT g") == "CLOSED g"
    _ = give_ten_dollars("i")
  })
}

test "a refusal that's taken back doesn't change a gift that staff have closed" {
  with_everyone(() => {
    reference = send_on_to_acorn()
    disconnect("acorn")
    settle(reference, "acorn UNCHARGED")
    expect say("birch", "APPROVED {reference}") == "ERR conflict"
    expect look("DOUBTS") == ["GIFT {reference} CLOSED 1000 USD g web"]
  })
}

// ## Statements

test "a long statement comes in parts, which add up to its line of the report" {
  with_workers(["acorn"], () => {
    var items = List<Text>()
    for page in 0..91 { open_page("page{page}") }
    for round in 0..11 {
      for page in 0..91 {
        _ = write_bytes("page{page}", "GIVE {round}-{page} 1000 USD t\n", 1ms)
      }

      references = hear("acorn").lines().map(order => copy order.words().list()[1])
      _ = say("acorn", references.map(reference => "APPROVED {reference}").join("\n"))
      items.append(references.map(reference => "ITEM {reference} 1000 52"))
    }

    items.sort()
    request = "STATEMENT {this_month()} acorn USD"
    expect items.size == 1_001 and look(request) == items[..1_000]
    expect look("{request} {items[999].words().list()[1]}") == items[1_000..]
    expect look("{request} {items[1_000].words().list()[1]}") == []
    expect scene.report().first() == "ROUTE acorn USD gifts=1001 volume=1001000 fees=52052 saved=0"

    for other in ["0000-01 acorn USD", "{this_month()} acor USD", "{this_month()} acorn EUR"] {
      expect look("STATEMENT {other}") == []
    }
  })
}
