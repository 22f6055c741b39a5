// The wall of portraits, which swell and change places as the balance moves.
import ../portraits/portrait { Mood, Portrait }
import ../rules/contest { Contestant }
import ../rules/hanging { Spot }
import ../rules/ranking { Standing }
import ../state/library
import ../state/screen
import ../state/viewing
import ./limelight

// Every frame is laid out at this width and then scaled, which is much cheaper to animate.
const frame_width = 20.0

fn mood_of(standing: Standing) -> Mood {
  if standing.place == 1 { return :beaming }
  if viewing.finding?.who == standing.who and not viewing.blockers.is_empty() { return :glum }
  behind = hanging.points_behind(standing, viewing.standings[0])
  if behind < 0.9 { :hopeful } else if behind < 2.5 { :wary } else { :glum }
}

pub view PortraitWall() {
  live hung = hanging.hang(viewing.standings, screen.wall)

  <div class="wall" class.blaming={not viewing.blockers.is_empty()}>
    // The elements keep their order and only their styles change, so CSS can glide them about.
    <div class="rail" style.height="{@hung.height}cqw">
      for who, sitter in library.current.contestants {
        <Framed sitter={sitter} spot={@hung.spots[who]}/>
      }
    </div>
  </div>
}

view Framed(sitter: Contestant, spot: Spot) {
  standing = spot.standing
  is_compromise = library.compromises.has(standing.who)
  honor = if is_compromise { ", the compromise" } else { "" }

  <button
    id={limelight.button_id(standing.who)}
    class="plain sitter"
    class.chosen={viewing.finding?.who == standing.who}
    class.blocker={viewing.blockers.has(standing.who)}
    class.first={standing.place == 1}
    data-name={sitter.label().plain}
    style.transform="translate({spot.x}cqw, {spot.base}cqw)"
    style.width="{spot.width}cqw"
    aria-label="Flatter {sitter.label().plain}, {standing.label()} with {standing.score.exact()}{honor}"
    on.click={limelight.flatter(standing.who)}
    on.focus={limelight.follow(standing.who)}
  >
    <span
      class="frame cut-{Int(sitter.glass) % 3}"
      style.width="{frame_width}cqw"
      style.scale="{spot.frame / frame_width}"
    >
      <Portrait subject={library.current.subject} sitter={sitter} mood={mood_of(standing)}/>
      if standing.place == 1 { <Crown/> }
    </span>
    if is_compromise { <Rosette/> }
    if viewing.blockers.has(standing.who) { <span class="ribbon">"In the way"</span> }
    <span class="plate">
      <span class="name" dir="auto"><span>{sitter.label().plain}</span></span>
      <span class="standing">"{standing.label()} · {standing.score.exact()}"</span>
    </span>
  </button>
}

view Crown() {
  <svg class="crown" viewBox="0 0 40 28" aria-hidden="true">
    <path d="M6,26 3,8 13,16 20,4 27,16 37,8 34,26Z M6,22 H34"/>
    for (x, y) in [(3, 7), (20, 3), (37, 7)] key x { <circle cx={x} cy={y} r="2.4"/> }
  </svg>
}

view Rosette() {
  <span class="rosette">
    <svg viewBox="-15 -15 30 40" aria-hidden="true">
      <path d="M-8,6 -12,23 -6,20 -2,25 0,10 2,25 6,20 12,23 8,6Z"/>
      <circle class="pleats" r="11.5" pathLength="14"/>
      <circle class="boss" r="6"/>
    </svg>
    <span>"Compromise"</span>
  </span>
}
