// Who a client is. A client that hasn't signed in is one of the public.
import io
import json { Json }
import net
import server/auth
import server/auth_throttle
import server/config { Tokens }
import server/credentials
import ./keys { Keyspace }
import ./protections { Audience }

const min_token_size = 16  // in bytes

// The library keeps these for its own callers, and won't give the role of a token that has one.
const reserved_prefixes: List<Text> = ["key:", "visitor:"]

// `number` stands for the role in the tokens file.
pub table Role | number: Int {
  volunteer    | 1
  ranger       | 2
}

pub Role is Json

fn Role.with_number(number: Int) -> Role? { Role.all.first_where(role => role.number == number) }

// Only `sign_in` makes one.
pub type Member {
  pub readonly name: Text,
  pub readonly role: Role,
  pub readonly keyspace: Keyspace,
}

pub fn audience_of(member: Member?) -> Audience {
  claim (result is :rangers) == (member is some(signed_in) and signed_in.role is :ranger)

  match member?.role {
    :ranger => :rangers
    :volunteer | none => :public
  }
}

pub type Roster { tokens: Tokens }

pub fn read_roster(file: Path) -> Roster {
  // This comes first, since the library names no owner when a file ends in a short token.
  lines = plain_file_lines(file) catch e { fail config.exit_error(2, "{e}") }
  if lines.first_where(line => line.token_size < min_token_size) is some(short) {
    fail config.exit_error(2, "a token of {short.name} is under {min_token_size} bytes")
  }

  tokens = config.tokens_from_file(file)
  var roles = Map<Text, Role>()
  for role in Role.all {
    for name in tokens.names_with(role.number) {
      // Otherwise a ranger who was made a volunteer could be left with a ranger's token.
      if (roles.get(name) else role) != role { fail config.exit_error(2, "{name} has two roles") }
      roles[name] = role
    }
  }

  with_unknown_role = Set.of(lines.filter(line => line.role is none).map(line => line.name))
  for name in tokens.names() {
    if reserved_prefixes.first_where(prefix => name.starts_with(prefix)) is some(prefix) {
      fail config.exit_error(2, "the name {name} can't be used, since it begins with {prefix}")
    }

    if not roles.has(name) or with_unknown_role.has(name) {
      fail config.exit_error(2, "the role of {name} has to be 1 or 2")
    }
  }

  Roster { tokens }
}

data Line { name: Text, role: Role?, token_size: Size }

// It's best to learn at startup that a token can't sign in. Tokens can't list its roles or its
// sizes, so this reads the file's lines. It leaves malformed ones for the library to refuse.
fn plain_file_lines(file: Path) -> List<Line> {
  var lines = List<Line>()
  if io.stat(file)?.kind is not :file { return lines }  // A pipe can't be read a second time.
  for line in io.read(file).utf8_lossy().trim_prefix("\u{feff}").lines() {
    [name, digits, token] = line.words().list() else continue
    number = digits.to_int() else continue
    if name.starts_with("#") { continue }
    lines.push(Line { name, role: Role.with_number(number), token_size: token.size })
  }

  lines
}

pub type SignInFailure = wrong_token | try_later

pub fn Roster.sign_in(self, socket: net.Conn, token: Str) -> Member fails SignInFailure {
  claim if succeeds { token.size >= 16 }  // A shorter one could have been guessed.

  // The name and the role are those that the library holds for this very token.
  claim if succeeds {
    last auth_throttle.verify_token_text(_, token, _) returned outcome
      and outcome is :valid(name)
      and result.name == name
      and last Roster.role_number(_, token) returned number
      and result.role.number == number
  }

  claim if succeeds { identical(result.keyspace, Keyspace(token)) }

  claim before Roster.role_number(_, _) {
    last auth_throttle.verify_token_text(_, token, _) returned :valid(_)
  }

  name = match auth_throttle.verify_token_text(socket, token, @tokens) {
    :valid(owner) => owner
    :invalid => fail SignInFailure.wrong_token
    :try_later => fail SignInFailure.try_later
  }

  // A pipe or a hash can list a short token. This follows the check, so that short guesses count.
  if token.size < min_token_size { fail SignInFailure.wrong_token }
  role = Role.with_number(@role_number(token)) else fail SignInFailure.wrong_token
  Member { name, role, keyspace: Keyspace(token) }
}

// This doesn't slow down guesses, so it's only for a token that has been verified.
fn Roster.role_number(self, token: Str) -> Int {
  claim before credentials.any_from_text(given) { given == token }
  claim last auth.by_token returned outcome and outcome is :known(listed) and result == listed.role

  :known(caller) =
    auth.by_token(credentials.any_from_text(token), @tokens) else panic("the token was verified")
  caller.role
}
