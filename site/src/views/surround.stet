// The stone frame around the glass, with a quality's name and weight at each corner.
import ../rules/balance { Quality }
import ../state/library
import ../state/viewing

pub view Surround() {
  <path class="stone" d="M250,-36 531,451 -31,451Z"/>
  <path class="studs" d="M250,-20 517.3,443 -17.3,443Z"/>
  <Corners top="-77">
    <Corner name={library.current.quality(0).plain}/><Reading quality={0}/>
  </Corners>
  <Corners top="455">
    <Corner name={library.current.quality(1).plain}/>
    <Corner name={library.current.quality(2).plain}/>
  </Corners>
  <Corners top="485"><Reading quality={1}/><Reading quality={2}/></Corners>
}

// These are laid out as HTML, so that the browser keeps them apart however wide their letters are.
view Corners(top: Str, children: view()) {
  <foreignObject x="-32" y={top} width="564" height="38">
    <div class="corners">children()</div>
  </foreignObject>
}

// A long name is set smaller, so that it seldom has to be cut short.
view Corner(name: Str) {
  <span class="corner" dir="auto" style.font-size="{min(27, 520 / max(name.char_count(), 1))}px">
    {name}
  </span>
}

// A corner's weight, which shows only where the sliders are far from the glass.
view Reading(quality: Quality) {
  <b class="reading">"{viewing.weights.weight(quality).exact()}%"</b>
}
