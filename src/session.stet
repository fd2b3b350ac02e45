// Answers one client's requests. Nothing here waits.
import net
import shared_state
import time
import ./access { Member, Roster }
import ./feed { Post, Shared }
import ./policy { Policy }
import ./protections { Occurrence }
import ./protocol { Message, Publish, Refusal, SignedIn, TaxonList }
import ./sightings { Notes, Sighting }
import ./taxa { Taxon }

// The Chatham Islands are 13 hours and 45 minutes ahead of UTC in summer.
const largest_utc_offset = 13h + 45m

// What the server reads at startup.
pub data Setup { policy: Policy, roster: Roster }

pub type Session { member: Member? = none }

pub fn Session.new() -> Session { Session {} }

pub fn Session.answer(edit self, line: [u8], socket: net.Conn, setup: Setup) -> Message
    fails Refusal {
  match protocol.parse_request(line) {
    :taxa => :taxa(TaxonList { taxa: setup.policy.tree.roots })
    :sign_in(request) => @sign_in(request.token, socket, setup.roster)
    :publish(request) => {
      member = @member else fail Refusal { code: :not_signed_in, reason: "sign in to publish" }
      publish(member, request, setup.policy)
    }
  }
}

fn Session.sign_in(edit self, token: Str, socket: net.Conn, roster: Roster) -> Message {
  member = roster.sign_in(socket, token) catch e {
    fail match e {
      :wrong_token => Refusal { code: :wrong_token, reason: "that token isn't known" }
      :try_later => Refusal { code: :try_later, reason: "there have been too many wrong tokens" }
    }
  }

  @member = member
  :signed_in(SignedIn { name: member.name, role: member.role })
}

// The reply doesn't say who was reached, which would show where the rangers are watching.
fn publish(observer: Member, request: Publish, policy: Policy) -> Message {
  // A mistyped month could take a sighting out of its season. This catches those that it can.
  if request.date > time.date(Clock.now() + largest_utc_offset) {
    fail Refusal { code: :future_date, reason: "{request.date} hasn't begun in New Zealand" }
  }

  sighting = Sighting {
    seen: Occurrence {
      taxon: look_up(policy, request.taxon),
      place: request.place,
      date: request.date,
    },
    notes: Notes {
      public_note: request.public_note,
      ranger_note: request.ranger_note,
      observer: observer.name,
    },
  }

  post = Post(sighting, policy.protections)
  shared_state.change(Shared, (state, tx) => state.add(edit tx, post))
  :ok
}

fn look_up(policy: Policy, name: Str) -> Taxon {
  policy.tree.find(name)
    else fail Refusal { code: :unknown_taxon, reason: "{name} isn't in the tree" }
}
