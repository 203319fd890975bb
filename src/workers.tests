// Sends a worker's lines all at once, as a busy one does.
import random
import server/scenarios { close, set_disk_fault, wait, write_bytes }
import ./scene {
  give_ten_dollars, hear, hear_charge, open_workers, report, say, say_as_page, with_relay,
  with_workers,
}

with scenarios

const gift_count = 8

fn random_line(edit rng: random.Rng, references: [Text], position: Int) -> Text {
  reference = references.get(rng.below(gift_count + 1)) else "nothing"
  match rng.below(40) {
    0..=2 => "{["APPROVED", "DECLINED", "REFUSED"][rng.below(3)]} {reference}"
    3..=29 => "ASK {reference} {position / 4} {["red", "green"][rng.below(2)]}"
    30..=35 => "PENDING {reference}"
    36..=37 => "PING"
    else => "ASK {reference}"
  }
}

// Birch has some gifts, and `send` returns its replies to random lines about them. Returns those,
// with what the pages and the staff are then told, and the gifts that went on to acorn.
fn play(seed: u64, send: fn([Text]) -> Text) -> List<Text> {
  var rng = random.new(seed), seen = List<Text>()
  with_relay(() => {
    open_workers(["acorn", "birch"])
    references = List.filled_by(gift_count, gift => {
      expect say_as_page("giver{gift}", "GIVE g{gift} 1000 USD tok") == "OK"
      hear_charge("birch", "1000 USD tok")
    })

    lines = List.filled_by(60, position => random_line(edit rng, references, position))
    seen.push(send(lines))
    orders = hear("acorn")
    for gift, reference in references {
      seen.push(say_as_page("asker{gift}", "WAIT g{gift}"))
      seen.push("{orders.count("CHARGE {reference}")} charges")
    }

    seen.append(report())
  })

  seen
}

fn send_in_turn(lines: [Text]) -> Text {
  received = lines.map(line => say("birch", line)).join("\n")
  received.lines().filter(line => not line.starts_with("CHECK")).join("\n")
}

// Lines about one gift have to go in turn, so this allows a sync for each of those.
fn send_at_once(lines: [Text]) -> Text {
  by_gift = lines.group_by(line => copy (line.split(' ').get(1) else ""))
  syncs = 2 + (by_gift.map((_, group) => group.size).max() else 0)
  set_disk_fault(:slow(200ms))
  early = write_bytes("birch", "{lines.join("\n")}\n", 1ms).bytes().utf8_lossy()
  wait(200ms * syncs)
  early + hear("birch")
}

test "lines that arrive together share their syncs, and do what they would in turn" (seed: u64) {
  expect play(seed, send_at_once) == play(seed, send_in_turn)
}

test "a worker's last lines are acted on, though it leaves before they're saved" {
  with_workers(["birch"], () => {
    reference = give_ten_dollars()
    set_disk_fault(:slow(1s))
    _ = write_bytes("birch", "ASK {reference} 1 Code?\n", 1ms)
    _ = write_bytes("birch", "APPROVED {reference}\n", 1ms)
    close("birch")
    wait(5s)
    expect hear("page") == "QUESTION g 1 Code?"
    expect say("page", "WAIT g") == "PAID g birch 40"
  })
}

test "a line that ends the connection stops those after it, and not those before" {
  with_workers(["birch"], () => {
    reference = give_ten_dollars()
    (last, replies): (Text, Text) =
      each(("HELLO", "OK\nERR unknown\n"), ("x".repeat(4_097), "OK\n"))
    received = write_bytes("birch", "ASK {reference} 1 Code?\n{last}\nAPPROVED {reference}\n", 1s)
    expect received.bytes() == replies.bytes and received.is_closed()
    expect hear("page") == "QUESTION g 1 Code?"
    expect say("page", "WAIT g") == "QUESTION g 1 Code?"
  })
}
