// The signs that stand on the glass: a pin for each hidden pane, and a flag for each friend.
import ../rules/glazing { Pin }
import ../rules/signs { Sign }
import ../state/library

pub view Callout(pin: Pin) {
  (foot, joint) = (pin.sign.foot, pin.sign.joint)

  <g class="pin">
    <title>{library.current.isolated_names(pin.owners)}</title>
    <line x1={foot.x} y1={foot.y} x2={joint.x} y2={joint.y}/>
    <Lettered sign={pin.sign}>
      for who in pin.owners {
        <span class="tag" dir="auto" style.border-bottom-color={library.current.color(who)}>
          {library.current.name(who).plain}
        </span>
      }
    </Lettered>
  </g>
}

// The poles are all drawn first, so that none crosses a name.
pub view Flags(planted: [Sign]) {
  <g class="flags">
    for i, sign in planted key i { <path class="casing" d={pole_of(sign)}/> }
    for i, sign in planted key i { <path class="pole" d={pole_of(sign)}/> }
    for position, friend in library.current.friends key position {
      <Lettered sign={planted[position]}>
        <span class="flag">
          // The number tells apart names that are the same, or are cut short alike.
          if not friend.goes_by_number(position) { <b>"{position + 1} "</b> }
          <bdi>{friend.label(position).plain}</bdi>
        </span>
      </Lettered>
    }
  </g>
}

// A pole has a small cross at its foot, and runs the whole height of its flag.
fn pole_of(sign: Sign) -> Text {
  (top, bottom) = (sign.area.top, sign.area.bottom)
  (near, far) = if sign.joint.y < sign.foot.y { (bottom, top) } else { (top, bottom) }
  "M{sign.foot.x.to_fixed(1)},{sign.foot.y.to_fixed(1)} m-3,-3 l6,6 m0,-6 l-6,6 m3,-3 L{sign.joint.x},{near} V{far}"
}

// This is laid out as HTML, so that the browser fits a sign to its words, or cuts them short.
view Lettered(sign: Sign, children: view()) {
  area = sign.area

  <foreignObject
    x={area.left}
    y={area.top}
    width={area.right - area.left}
    height={area.bottom - area.top}
  >
    <div class="sign" class.leftward={sign.is_leftward()}>children()</div>
  </foreignObject>
}
