// Runs the real main with and without a gift, and compares all that outsiders are sent. The proofs
// cover the gift's record, and this covers the wire, the log and the gift's orders too.
import server/scenarios { checkpoint, move_clock, set_disk_fault, wait }
import ./scene { hear, hear_charge, open_page, report, say, with_everyone }

with scenarios

type Fate = open | asked | answered | deserted | declined | sent_on | paid

// The page web gives a gift that cedar never has. Returns its reference.
fn give_in_secret(fate: Fate) -> Text {
  expect say("page", "GIVE g1 1000 USD tok") == ""
  reference = hear_charge("birch", "1000 USD tok")
  line = match fate {
    :open => "PENDING {reference}"
    :asked | :answered | :deserted => "ASK {reference} 1 Code?"
    :declined => "DECLINED {reference}"
    :sent_on => "REFUSED {reference}"
    :paid => "APPROVED {reference}"
  }

  expect say("birch", line) == "OK"
  _ = hear("page")
  if fate is :answered { expect say("page", "ANSWER g1 1 1234") == "" }
  if fate is :deserted { move_clock(5m) }
  wait(1s)
  _ = hear("birch")
  reference
}

// Returns the log with all that another page and cedar are sent as they look for the gift, and then
// the report.
fn outsiders_view(fate: Fate?) -> (List<Text>, List<Text>) {
  var seen = List<Text>(), reported = List<Text>()
  with_everyone(() => {
    open_page("kiosk", "kiosk")
    since = checkpoint()
    reference = if fate is some(known) { give_in_secret(known) } else { "0".repeat(32) }
    for command in ["PENDING", "APPROVED", "DECLINED", "REFUSED"] {
      seen.push(say("cedar", "{command} {reference}"))
    }

    seen.push(say("cedar", "ASK {reference} 1 PIN?"))
    for line in ["WAIT g1", "ANSWER g1 1 1234", "ANSWER g1 2 1234", "WAIT {reference}"] {
      seen.push(say("kiosk", line))
    }

    reported = report()

    // The same id, amount and token make a gift of its own, which goes by the same route.
    seen.push(say("kiosk", "GIVE g1 1000 USD tok"))
    seen.push(say("birch", "APPROVED {hear_charge("birch", "1000 USD tok")}"))
    seen.push(hear("kiosk"))
    seen.push(hear("cedar"))
    seen.append(since.log_lines())
  })

  (seen, reported)
}

test "outsiders can't tell that a gift exists, except by the totals once it's paid" {
  fate = each(Fate.all)
  (seen, reported) = outsiders_view(fate)
  (seen_without, reported_without) = outsiders_view(none)
  expect seen == seen_without
  expect seen.has("PAID g1 birch 40")
  expect (reported == reported_without) == (fate is not :paid)
}

test "when things go wrong, the log has nothing that a page or a question said" {
  with_everyone(() => {
    open_page("kiosk", "kiosk")
    since = checkpoint()
    gift = "GIVE PRIVATE-id 1000 USD PRIVATE-token"
    expect say("page", gift) == ""
    reference = hear_charge("birch", "1000 USD PRIVATE-token")
    expect say("birch", "ASK {reference} 1 PRIVATE-question") == "OK"
    expect hear("page") == "QUESTION PRIVATE-id 1 PRIVATE-question"

    set_disk_fault(:full)
    expect say("page", "ANSWER PRIVATE-id 1 PRIVATE-answer") == "ERR down"
    expect say("page", "GIVE PRIVATE-other 1000 USD PRIVATE-token") == "ERR down"
    set_disk_fault(:ok)
    wait(5s)
    expect say("page", "ANSWER PRIVATE-id 1 PRIVATE-answer") == ""
    wait(21s)
    _ = (hear("page"), hear("birch"))

    expect say("page", "ANSWER PRIVATE-id 1 PRIVATE-change") == "ERR conflict"
    expect say("page", "{gift}2") == "ERR conflict"
    expect say("page", "{gift} PRIVATE-extra") == "ERR bad"
    expect say("birch", "DECLINED {reference}") == "OK"
    expect say("birch", "APPROVED {reference}") == "ERR conflict"
    expect say("page", "GIFT PRIVATE-token") == "ERR unknown"
    expect say("stranger", gift) == "ERR unknown"
    expect say("impostor", "PAGE PRIVATE-token") == "ERR denied"
    expect say("kiosk", "{gift}{"x".repeat(5_000)}") == ""

    for expected in ["can't save", "is silent about", "changed the outcome"] {
      expect since.was_logged(expected)
    }

    expect since.places_reached("PRIVATE") == []
    expect not since.output().contains("PRIVATE")
  })
}
