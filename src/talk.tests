// Starts the real main with odd access tokens, in both of the forms that a setting can have.
import json
import server/scenarios { checkpoint, send_sigterm, start, wait, write_file }
import ./scene { say, with_relay }

with scenarios

// A token that's this long just fits in a line after the role's word.
fn longest_token(role: Str) -> Text { "SECRET".pad_end(4_096 - role.size - 1, 'x') }

// Each is a name, its token, and whether the two can be used in this role.
fn accounts(role: Str) -> List<(Text, Text, Bool)> {
  [
    ("ann", "SECRET-0123456789", true),
    ("ann", "SECRET:0123456789", true),
    ("ann", "SECRET\u{A0}0123456789", true),
    ("ann", "SECRET 0123456789", false),
    ("ann", "SECRET 0123:456789", false),
    ("ann", "SECRET:0123 456789", false),
    ("ann", "SECRET\t0123456789", false),
    ("ann", longest_token(role), true),
    ("ann", "{longest_token(role)}x", false),

    // A worker's name is a word of the protocol, and the others' names aren't.
    ("ann lee", "SECRET-0123456789", role != "WORKER"),
    ("zoë", "SECRET-0123456789", role != "WORKER"),
  ]
}

type Form = pairs | object | escaped_object

fn setting_for(name: Str, token: Str, form: Form) -> Text {
  if form is :pairs { return "bo:another-good-token,{name}:{token}" }
  key = if form is :object { json.quote(token) } else { json.quote(token).replace(" ", `\u0020`) }
  " \{\"another-good-token\": \"bo\", {key}: {json.quote(name)}}"
}

test "every token that the relay starts with can sign in, and no such token is refused" {
  with_relay(() => {
    (role, form): (Text, Form) = (each("PAGE", "WORKER", "STAFF"), each(Form.all))
    (name, token, is_usable) = each(accounts(role))
    send_sigterm()
    write_file("rates.json", `{"plans": []}`)
    since = checkpoint()
    start(["{role}_TOKENS={setting_for(name, token, form)}"])
    wait(1s)
    if is_usable {
      expect say("client", "{role} {token}") == "OK"
    } else {
      expect since.exit_codes() == [2] and since.was_logged("{role}_TOKENS")
    }

    expect since.places_reached("SECRET") == [] and not since.output().contains("SECRET")
  })
}
