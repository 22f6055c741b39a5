// The sentences on the placard.
import ./balance { Balance }
import ./contest { Contest, listed }
import ./fraction { Fraction }
import ./ranking { Standing }

pub data Notice { heading: Text, body: Text }

// Scores at one balance have the same denominator.
fn lead(ahead: Standing, behind: Standing) -> Text {
  Fraction { ..ahead.score, numerator: ahead.score.numerator - behind.score.numerator }.exact()
}

fn holders(place: Int, standings: [Standing]) -> List<Size> {
  standings.filter(standing => standing.place == place).map(standing => standing.who)
}

pub fn outcome(show: Contest, at: Balance) -> Text {
  standings = ranking.standings(show.field(), at)
  (names, score) = (show.names(holders(1, standings)), standings[0].score.exact())
  if standings[0].is_tied { return "{names} are level for first, on {score}." }

  next = standings.get(1) else return "{names} comes first, unopposed."
  "{names} comes first with {score}, which is {lead(standings[0], next)} ahead of {show.names(holders(2, standings))}."
}

pub fn flattery(show: Contest, who: Size, at: Balance) -> Notice {
  name = show.contestants[who].label()
  is_tied = ranking.standing_of(who, show.field(), at).is_tied
  weights = [0, 1, 2].map(quality => "{show.quality(quality)} for {at.weight(quality).exact()}%")
  Notice {
    heading: if is_tied { "{name} is second to none" } else { "{name} is plainly the best" },
    body: "Simply count {listed(weights)}. Then {outcome(show, at)}",
  }
}
