// The card under the wall. It says who is winning, or gives the verdict on a portrait.
import icons { Icon }
import ../rules/wording
import ../state/library
import ../state/viewing { Finding }

pub view Placard() {
  <div
    id="placard"
    class="placard"
    class.verdict={viewing.finding is not none}
    role="status"
    tabindex="-1"
  >
    if viewing.finding is some(finding) {
      <Answer finding={finding}/>
      <button class="ghost icon small" aria-label="Close the verdict" on.click={viewing.dismiss()}>
        <Icon name={icons.x}/>
      </button>
    } else {
      <h3>"Drag across the glass, or click a portrait to flatter it"</h3>
      <p>{wording.outcome(library.current, viewing.weights)}</p>
      <p class="aside">{wording.challenge(library.field)}</p>
    }
  </div>
}

view Answer(finding: Finding) {
  live notice = wording.notice(finding.about, finding.who, finding.verdict)

  <h3>{@notice.heading}</h3>
  <p>{@notice.body}</p>
  if finding.verdict is :flattered(at) {
    if wording.consolation(finding.about, finding.who, at) is some(words) { <p>{words}</p> }
    if finding.is_in_fives and wording.apology(finding.about, finding.who, at) is some(words) {
      <p class="aside">{words}</p>
    }
  } else {
    <p>{wording.obstacle(finding.about, finding.who, finding.verdict, viewing.weights)}</p>
    <p class="aside">{wording.remedy(finding.about, finding.who)}</p>
  }
}
