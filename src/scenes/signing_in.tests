// Tokens, the roles that they give, and the file that lists them.
import codec
import fake_net
import sha256
import server/listener
import server/scenarios { run_command }
import ../access
import ../main { Launch, Owner, complaint_about, tokens_file, with_server }
import ./support/clients { connect, receive, send, sign_in, sign_in_with, subscribe }
import ./support/messages {
  a_kea, is_error, is_last_error, ok, sign_in_request, signed_in, token_of,
}

test "a token gives its owner's role, and a wrong one closes the connection" with scenarios {
  with_server(() => {
    expect sign_in("a", "ann") == signed_in("ann", "volunteer")
    expect sign_in("b", "rewi") == signed_in("rewi", "ranger")
    expect is_last_error(sign_in("c", "eve"), "wrong_token")
  })
}

test "only a whole token signs in, and a wrong one ends even a ranger's connection" with scenarios {
  token = each(
    "",
    "rewi",
    "token-of-rewi-012345678",
    "token-of-rewi-01234567890",
    "TOKEN-OF-REWI-0123456789",
  )
  with_server(() => {
    if each(false, true) { _ = sign_in("a", "rewi") }
    expect subscribe("public") == ok
    expect is_last_error(send("a", "{sign_in_request(token)}\n{a_kea}"), "wrong_token")
    expect receive("public") == ""

    // This opens a new connection, which inherits nothing.
    expect is_error(send("a", a_kea), "not_signed_in")
  })
}

// Only addresses on the Internet are limited in their guesses.
fn sign_in_from_afar(token: Str) -> Text {
  fake_net.at(fake_net.nth_address(1))
  socket = connect()
  var client = listener.wrap_outgoing(socket.id(), 1s)
  {
    client.send("{sign_in_request(token)}\n")
    client.read_line(4096).utf8_lossy()
  } catch _ {
    panic("every request gets a reply")
  }
}

test "a guesser is told to try later, which doesn't shut out a ranger at that address"
    with scenarios {
  with_server(() => {
    for _ in 0..30 { expect is_error(sign_in_from_afar("guess"), "wrong_token") }
    expect is_error(sign_in_from_afar("guess"), "try_later")
    expect sign_in_from_afar(token_of("rewi")) == signed_in("rewi", "ranger")
  })
}

// ## The tokens file

test "the tokens file can have comments, tabs and several tokens for a name" with scenarios {
  text = "# our 3 tokens\r\n\r\n  # indented note\nann\t1\ttoken-of-ann-0123456789\r\n"
    + "rewi  2  token-of-rewi-0123456789\n rewi 02 token-of-phone-0123456789\n"
  with_server(Launch { tokens: text }, () => {
    expect sign_in("a", "ann") == signed_in("ann", "volunteer")
    for owner in ["rewi", "phone"] { expect sign_in("a", owner) == signed_in("rewi", "ranger") }
  })
}

test "a piped token with an unknown role doesn't sign in as its namesake" with scenarios {
  with_server(
    Launch { tokens: "{tokens_file}rewi 0 token-of-phone-0123456789\n", is_piped: true },
    () => {
      expect sign_in("a", "rewi") == signed_in("rewi", "ranger")
      expect is_last_error(sign_in("b", "phone"), "wrong_token")
    },
  )
}

// ## Short tokens

test "the server doesn't start with a 15-byte token, and names only its owner" with scenarios {
  text = each("", "\u{feff}", "ann 1 token-of-ann-0123456789\n")
    + each("rewi 2 abcdefghijklmno", " rewi\t2\tabcdefghijklmno ")
    + each("\n", "\r\n", "")
  complaint = complaint_about(Launch { tokens: text })
  expect complaint.contains("rewi") and not complaint.contains("abcdefghijklmno")
}

test "a piped token under 16 bytes doesn't sign in, even if it's padded" with scenarios {
  token = each("4821", "abcdefghijklmno")
  padding = each("", " ", `\n`, `\u0000`).repeat(12)
  with_server(Launch { tokens: "rewi 2 {token}\n", is_piped: true }, () => {
    expect is_last_error(sign_in_with("a", token + padding), "wrong_token")
    expect is_last_error(sign_in_with("a", padding + token), "wrong_token")
  })
}

test "a short token doesn't sign in when the file has only its hash" with scenarios {
  text = "rewi 2 sha256:{codec.hex(sha256.sha256("4821"))}\n"
  with_server(Launch { tokens: text }, () => {
    expect is_last_error(sign_in_with("a", "4821"), "wrong_token")
  })
}

test "a token of 16 bytes signs in, from a file or a pipe" with scenarios {
  token = each("abcdefghijklmnop", "ō".repeat(8))
  text = "\u{feff}# 1 token\nrewi 2 {token}\n"
  with_server(Launch { tokens: text, is_piped: each(false, true) }, () => {
    expect sign_in_with("a", token) == signed_in("rewi", "ranger")
  })
}

// ## Names

// Returns whether the server starts with this name. If it does, the name has to sign in, and if it
// doesn't, it has to give the name and not the token.
fn starts_with_name(name: Str, role: access.Role, is_piped: Bool) -> Bool {
  tokens = "{tokens_file}{name} {role.number} ann-example-token-0003\n"
  launch = Launch { tokens, is_piped }
  var has_started = false
  with_server(launch, autostart: false, () => {
    server = scenarios.start_command(launch.command())
    if server.wait_for_exit(1s) is some(code) {
      expect code == 2 and server.stderr().contains(name)
      expect not server.stderr().contains("ann-example-token")
      return
    }

    has_started = true
    expect sign_in_with("a", "ann-example-token-0003") == signed_in(name, role.name)
    server.signal(:term)
    expect server.wait_for_exit(1s) == 0
  })

  has_started
}

test "the server doesn't start with a reserved name, but does with those like it" with scenarios {
  (name, starts) =
    each(("key:ann", false), ("visitor:ann", false), ("doc:ann", true), ("Key:1", true))
  expect starts_with_name(name, each(access.Role.all), each(false, true)) == starts
}

test "a name can have 255 letters, and a longer one is refused by its line's number"
    with scenarios {
  expect starts_with_name("a".repeat(255), :volunteer, is_piped: false)
  tokens = "{tokens_file}{"a".repeat(256)} 1 ann-example-token-0003\n"
  complaint = complaint_about(Launch { tokens })
  expect complaint.contains("line 3") and not complaint.contains("ann-example-token")
}

// The library gives some names a meaning, so these begin with its words for kinds of caller.
type NameStart = key | visitor | member | api_key | sender | job | server | guest | sha256 | doc

type NameEnd = Text
  where it.size <= 200 and it.chars.all(c => not (c.is_unsafe_to_print() or c is ' ' | '"' | '\\'))

test "every name that the server starts with can sign in" (
  start: NameStart,
  end: NameEnd,
  role: access.Role,
  is_piped: Bool,
) with scenarios {
  _ = starts_with_name("{start.name}:{end}", role, is_piped)
  expect starts_with_name(each("{start.name}-{end}", "x{end}:{start.name}:"), role, is_piped)
}

// ## A model of the tokens file

type RoleNumber = Int where 0 <= it <= 3
data TokenLine { owner: Owner, role: RoleNumber }
type TokenLines = List<TokenLine> where it.size <= 5

fn model_accepts(lines: [TokenLine], is_piped: Bool) -> Bool {
  valid = lines.filter(line => line.role is 1 | 2)
  (is_piped or valid.size == lines.size) and lines.all(line => {
    Set.of(valid.filter(other => other.owner == line.owner).map(other => other.role)).size == 1
  })
}

test "a token gives just the name and the role on its own line" (lines: TokenLines, is_piped: Bool)
    with scenarios {
  var text = "#\n"
  for at, line in lines {
    text.add("{line.owner.name} {line.role} {token_of("{at}")}\n")
  }

  launch = Launch { tokens: text, is_piped }
  with_server(launch, autostart: false, () => {
    if not model_accepts(lines, is_piped) {
      expect run_command(launch.command()).exit_code == 2
      return
    }

    scenarios.start([])
    for at, line in lines {
      reply = sign_in("{at}", "{at}")
      match line.role {
        1 => expect reply == signed_in(line.owner.name, "volunteer")
        2 => expect reply == signed_in(line.owner.name, "ranger")
        else => expect is_last_error(reply, "wrong_token")
      }
    }
  })
}
