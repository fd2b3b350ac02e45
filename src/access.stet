// Who a client is. A client that hasn't signed in is one of the public.
import io
import json { Json }
import net
import server/auth_throttle
import server/config { Tokens }
import ./protections { Audience }

// `number` stands for the role in the tokens file.
pub table Role | number: Int {
  volunteer    | 1
  ranger       | 2
}

pub Role is Json

// Only `sign_in` makes one.
pub type Member { pub readonly name: Text, pub readonly role: Role }

pub fn audience_of(member: Member?) -> Audience {
  claim (result is :rangers) == (member is some(signed_in) and signed_in.role is :ranger)

  match member?.role {
    :ranger => :rangers
    :volunteer | none => :public
  }
}

pub type Roster { tokens: Tokens, roles: Map<Text, Role> }

pub fn read_roster(file: Path) -> Roster {
  tokens = config.tokens_from_file(file)
  var roles = Map<Text, Role>()
  for role in Role.all {
    for name in tokens.names_with(role.number) {
      // A token leads only to a name, so a volunteer mustn't share one with a ranger.
      if (roles.get(name) else role) != role { fail config.exit_error(2, "{name} has two roles") }
      roles[name] = role
    }
  }

  with_unknown_role = names_with_unknown_role(file)
  for name in tokens.names() {
    if not roles.has(name) or with_unknown_role.has(name) {
      fail config.exit_error(2, "the role of {name} has to be 1 or 2")
    }
  }

  Roster { tokens, roles }
}

// Tokens can't list its roles, so this reads the file's lines. Otherwise a token with an unknown
// role would get the role of another line with the same name.
fn names_with_unknown_role(file: Path) -> Set<Text> {
  var names = Set<Text>()
  if io.stat(file)?.kind is not :file { return names }  // A pipe can't be read a second time.
  for line in io.read(file).utf8_lossy().lines() {
    [name, number, ..] = line.words().list() else continue
    if name.starts_with("#") { continue }
    if not Role.all.any(role => number.to_int() == role.number) { names.add(name) }
  }

  names
}

pub type SignInFailure = wrong_token | try_later

pub fn Roster.sign_in(self, socket: net.Conn, token: Str) -> Member fails SignInFailure {
  claim if succeeds {
    last auth_throttle.verify_token_text(_, token, _) returned outcome
      and outcome is :valid(name)
      and result.name == name
      and @roles.get(name) == result.role
  }

  match auth_throttle.verify_token_text(socket, token, @tokens) {
    :valid(name) => Member { name, role: @roles.get(name) else panic("every name has a role") }
    :invalid => fail SignInFailure.wrong_token
    :try_later => fail SignInFailure.try_later
  }
}
