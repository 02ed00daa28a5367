// The things on the board. Each is drawn at the origin, facing right, and its caller places it.
import ./ant { Name }

// `gait` runs from -1 to 1 and back as the ant walks, and swings three legs against the other
// three.
pub view AntBody(name: Name, gait: F64 = 0.0) {
  live swing = (gait * 20.0).to_fixed(1)
  live counterswing = (gait * -20.0).to_fixed(1)

  <g class="ant-body">
    <path class="legs" transform="skewX({@swing})" d="M3 0l5-7 6-4M-1 0l-5-8-7-5M1 0l1 8-2 7"/>
    <path
      class="legs"
      transform="skewX({@counterswing})"
      d="M3 0l5 7 6 4M-1 0l-5 8-7 5M1 0l1-8-2-7"
    />
    <path class="feelers" d="M13-2l3-5 7 1M13 2l3 5 7-1"/>
    <ellipse class="abdomen" cx="-12" rx="9.5" ry="7" fill={name.color}/>
    <ellipse class="shine" cx="-13" cy="-2.6" rx="4.5" ry="1.6"/>
    <ellipse cx="1.5" rx="6" ry="3.6"/>
    <ellipse cx="11" rx="5.4" ry="4.8"/>
  </g>
}

pub view Crumb(name: Name) {
  <circle class="plate" r="19" stroke={name.color}/>
  <path class="bread" d="M-11-3l4-7 8-1 8 4 2 8-5 8-9 1-7-5z"/>
  <path class="holes" d="M-4-3h0M4-4h0M2 4h0M-5 4h0"/>
}

pub view Nest() {
  <circle class="soil" r="29"/>
  <circle class="grains" r="34"/>
}

pub view Clamp() {
  <rect class="jaw" x="-13" y="-14" width="26" height="28" rx="5"/>
  <path class="ridges" d="M-7-8v16M7-8v16"/>
  <circle class="bolt" r="4.5"/>
}

pub view Peg() {
  <circle class="wood" r="10"/>
  <circle class="axle" r="3"/>
}

pub view Winch(degrees: F64) {
  <rect class="winch-base" x="-36" y="-36" width="72" height="72" rx="14"/>
  <g transform="rotate({degrees.to_fixed(1)})">
    <circle class="teeth" r="26" pathLength="24"/>
    <circle class="drum" r="23"/>
    <circle class="coil" r="15"/>
    <path class="crank" d="M0 0h32"/>
    <circle class="wood" cx="32" r="7"/>
    <circle class="axle" r="5"/>
  </g>
}
