// The sentences on the placard, and in the Friends tab.
import ./advice
import ./balance { Balance }
import ./blend { Blend }
import ./compromise
import ./contest { Contest, listed }
import ./fives
import ./fraction { Fraction }
import ./polygon
import ./ranking { Marks, Standing }
import ./territory
import ./verdict { Verdict }

pub data Notice { heading: Text, body: Text }

// Scores at one balance have the same denominator.
fn lead(ahead: Standing, behind: Standing) -> Text {
  Fraction { ..ahead.score, numerator: ahead.score.numerator - behind.score.numerator }.exact()
}

fn holders(place: Int, standings: [Standing]) -> List<Size> {
  standings.filter(standing => standing.place == place).map(standing => standing.who)
}

pub fn outcome(show: Contest, at: Balance) -> Text {
  standings = ranking.standings(show.field(), at)
  (names, score) = (show.isolated_names(holders(1, standings)), standings[0].score.exact())
  if standings[0].is_tied { return "{names} are level for first, on {score}." }

  next = standings.get(1) else return "{names} comes first, unopposed."
  "{names} comes first with {score}, which is {lead(standings[0], next)} ahead of {show.isolated_names(holders(2, standings))}."
}

fn flattery(show: Contest, who: Size, at: Balance) -> Notice {
  name = show.name(who).isolated()
  is_tied = ranking.standing_of(who, show.field(), at).is_tied
  weights =
    [0, 1, 2].map(quality => "{show.quality(quality).isolated()} for {at.weight(quality).exact()}%")
  Notice {
    heading: if is_tied { "{name} is second to none" } else { "{name} is plainly the best" },
    body: "Simply count {listed(weights)}. Then {outcome(show, at)}",
  }
}

// Explains an offer that's only a tie.
pub fn consolation(show: Contest, who: Size, at: Balance) -> Text? {
  field = show.field()
  if not ranking.standing_of(who, field, at).is_tied { return none }

  tie = "A tie is the best that {show.name(who).isolated()} can do."
  match polygon.form_with(territory.corners(field[who], field).size) {
    :point => "{tie} That's why their glass is only a bead."
    :line => "{tie} That's why their glass is only a thread."
    :nothing | :area => tie
  }
}

// Explains an offer that was wanted in fives, if it isn't.
pub fn apology(show: Contest, who: Size, at: Balance) -> Text? {
  if fives.is_round(at) { return none }

  "No balance in fives does as well for {show.name(who).isolated()}, so these weights aren't rounded."
}

pub fn notice(show: Contest, who: Size, answer: Verdict) -> Notice {
  heading = "No flattery can help {show.name(who).isolated()}"
  match answer {
    :flattered(at) => flattery(show, who, at)
    :outclassed(rivals) => {
      have = if rivals.size == 1 { "has" } else { "each have" }
      Notice {
        heading,
        body: "{show.isolated_names(rivals)} {have} higher marks for all three qualities.",
      }
    }
    :outflanked(mixture) => Notice { heading, body: outflanking(show, who, mixture) }
  }
}

fn outflanking(show: Contest, who: Size, mixture: Blend) -> Text {
  var recipe = List<Text>()
  for i, parts in mixture.recipe.parts {
    if parts > 0 {
      recipe.push("{parts.with_noun("part", "parts")} {show.name(mixture.rivals[i]).isolated()}")
    }
  }

  margins = [0, 1, 2].map(quality => {
    blended = mixture.mark(quality, show.field()).exact()
    "{show.quality(quality).isolated()} ({blended} to {show.contestants[who].marks[quality]})"
  })

  "A blend of {listed(recipe)} would win on {listed(margins)}, so one of them is always ahead."
}

// Says which of the blockers is furthest ahead at the balance that the visitor is trying.
pub fn obstacle(show: Contest, who: Size, answer: Verdict, at: Balance) -> Text {
  blockers = answer.blockers()
  standings = ranking.standings(show.field(), at).filter(standing => blockers.has(standing.who))
  best = holders(standings[0].place, standings)
  are = if best.size == 1 { "is" } else { "are" }
  margin = lead(standings[0], ranking.standing_of(who, show.field(), at))
  here = "Here, {show.isolated_names(best)} {are} {margin} ahead."
  if answer is :outflanked(_) { "The glass now shows who is in the way. {here}" } else { here }
}

pub fn remedy(show: Contest, who: Size) -> Text {
  needs = [0, 1, 2].map(quality => {
    "{advice.mark_needed(show.field()[who], quality, show.field())} for {show.quality(quality).isolated()}"
  })

  "To have a chance, {show.name(who).isolated()} would need {needs[0]}, {needs[1]} or {needs[2]}."
}

pub fn challenge(field: [Marks]) -> Text {
  hopeless = field.size - territory.contenders(field).size
  if hopeless == 0 {
    return "Everyone here is first, or level for first, somewhere."
  }

  "No flattery can help {hopeless} of these {field.size}. Can you tell which?"
}

pub fn settlement(show: Contest) -> Text? {
  best = try compromise.placings(show.field(), show.balances()).first()
  names = show.isolated_names(compromise.chosen(show.field(), show.balances()))
  who = if best.is_tied { "a tie between {names}" } else { names }
  most = if best.largest().numerator == 0 {
    "anything"
  } else {
    "more than {best.largest().exact()}"
  }

  "The compromise is {who}. Nobody gives up {most}."
}
