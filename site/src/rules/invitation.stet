// A contest and a balance, packed into the end of a link.
import codec
import json { Json }
import ./balance { Balance }
import ./contest { Contest }

pub data Invitation { show: Contest, at: Balance }
Invitation is Json

pub fn Invitation.packed(self) -> Text { codec.base64_url(json.encode(self)) }

// Returns none for a link that's been cut short, or that breaks any limit on a contest.
pub fn unpack(text: Str) -> Invitation? {
  json.try_decode<Invitation>(try (try codec.from_base64(text)).utf8())
}

// Sharing changes nothing in a contest, and so moves and rounds no friend's balance.
pub proof fn a_link_holds_its_contest(sent: Invitation) { claim unpack(sent.packed()) == sent }
