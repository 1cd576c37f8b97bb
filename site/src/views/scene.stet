// A street at night that shows the present state at a glance. scene.css lights it.
import ../rules/supply { State }

const stars = [(24, 22), (96, 14), (142, 40), (214, 16), (262, 34), (318, 12), (384, 58), (172, 20)]

pub view Scene(state: State) {
  <svg
    class="scene"
    class.has-grid={state.has_grid()}
    class.has-generator={state.has_generator()}
    class.undecided={state == :unknown}
    viewBox="0 0 400 170"
    aria-hidden="true"
  >
    for i, (x, y) in stars key i { <circle class="star" cx={x} cy={y} r="1"/> }
    <path class="star" d="M358 16a13 13 0 1 0 12 19a11 11 0 0 1-12-19z"/>
    <Neighbors/>
    <Pole/>
    <House/>
    <Generator/>
    <text class="question" x="202" y="54">"?"</text>
    <rect class="ground" y="152" width="400" height="18"/>
  </svg>
}

view Neighbors() {
  <path class="far" d="M0 152V98h36v16h30V84h48v68zM286 152V92h20V78h34v30h18V96h42v56z"/>
  <path
    class="far-windows"
    d="M8 106h6v7H8zM22 122h6v7h-6zM82 92h6v7h-6zM98 92h6v7h-6zM98 108h6v7h-6zM312 86h6v7h-6z"
  />
  <path class="far-windows" d="M326 100h6v7h-6zM368 104h6v7h-6zM384 120h6v7h-6z"/>
}

view Pole() {
  <path class="beam" d="M74 68h10l24 84H52z"/>
  <path class="wire" d="M0 52q26 2 48-12q44 46 92 56"/>
  <path class="post" d="M48 152V32M36 42h24M48 76q4-12 30-11"/>
  <rect class="lamp" x="72" y="64" width="14" height="5" rx="2.5"/>
}

view House() {
  <path class="post" d="M262 152V74M284 152V74M258 74h30M262 80l22 30M284 110l-22 30"/>
  <path class="ground" d="M260 73V50q0-6 9-7v-3h8v3q9 1 9 7v23z"/>
  <rect class="wall" x="132" y="98" width="140" height="54"/>
  <path class="roof" d="M120 101l36-35h92l36 35z"/>
  <rect class="ground" x="191" y="114" width="22" height="38" rx="1"/>
  <circle class="window" cx="202" cy="107" r="2.5"/>
  for x in [144, 226] {
    <rect class="window" x={x} y="112" width="34" height="24" rx="1"/>
    <path class="bars" d="M{x} 124h34M{x + 11} 112v24M{x + 23} 112v24"/>
  }
}

view Generator() {
  <path class="cable" d="M312 144q-22 12-40-8"/>
  for puff in 0..3 {
    <circle class="smoke" style.animation-delay="{puff * -800}ms" cx="358" cy="126" r="6"/>
  }
  <g class="generator">
    <rect class="engine" x="314" y="132" width="36" height="17" rx="2"/>
    <rect class="tank" x="314" y="123" width="36" height="10" rx="4"/>
    <circle class="ground" cx="325" cy="141" r="5"/>
    <path class="frame" d="M311 152v-25h42v25M353 136h5v-5M336 138h9M336 143h9"/>
  </g>
}
