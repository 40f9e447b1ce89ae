// The landmarks' pictures. Each is about 30 wide, and stands on the origin.
import ../rules/town { LandmarkKind }

pub view Picture(kind: LandmarkKind) {
  <g stroke="#33231a" stroke-width="1.2" stroke-linejoin="round" stroke-linecap="round">
    match kind {
      :well => <Well/>
      :oak => <Oak/>
      :tower => <Tower/>
      :windmill => <Windmill/>
    }
  </g>
}

view Well() {
  <path d="M-8-10v-11M8-10v-11M0-21v5" fill="none" stroke-width="1.6"/>
  <path d="M-2.5-16h5l-1 4h-3z" fill="#c98f4a"/>
  <path d="M-13-20L0-29l13 9z" fill="#3f86c6"/>
  <rect x="-10" y="-10" width="20" height="10" rx="1.5" fill="#b9b6ad"/>
  <path d="M-10-5h20M-4-10v5M4-10v5M0-5v5" fill="none" stroke-width="0.7"/>
}

view Oak() {
  <path d="M-5 0q3-4 2.5-13h5Q2-4 5 0z" fill="#8a5a34"/>
  <path
    d="M-8-11a6 6 0 0 1-3-11a6.5 6.5 0 0 1 7-6.5a6 6 0 0 1 10 1a6 6 0 0 1 5.5 6a5.8 5.8 0 0 1-3.5 10.5z"
    fill="#5da043"
  />
  <path d="M-7-19q2 2 4 0M2-23q2 2 4 0M2-16q2 2 4 0" fill="none" stroke-width="0.8"/>
}

view Tower() {
  <rect x="-6.5" y="-22" width="13" height="22" fill="#e3b778"/>
  <path d="M-9-22L0-33l9 11z" fill="#cf4431"/>
  <circle cy="-15" r="4.2" fill="#fffaf0"/>
  <path d="M0-17.5v2.5h2" fill="none" stroke-width="0.9"/>
  <path d="M-2.5 0v-4.5a2.5 2.5 0 0 1 5 0V0z" fill="#5b3d28"/>
}

view Windmill() {
  <path d="M-8 0l3.5-19a4.5 4.5 0 0 1 9 0L8 0z" fill="#9a7bc4"/>
  <path d="M-2 0v-4a2 2 0 0 1 4 0v4z" fill="#5b3d28"/>
  <g transform="translate(0 -19) rotate(40)">
    <path
      class="sails"
      d="M0 0v-14h4.5v10H0M0 0h14v4.5H4V0M0 0v14h-4.5V4H0M0 0h-14v-4.5h10V0"
      fill="#fffaf0"
      stroke-width="1"
    />
  </g>
}
