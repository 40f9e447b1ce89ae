// An expedition from the side: a shaft for each town, as deep as the town was.
import icons { Icon }
import ../rules/expedition { Ending, Expedition, Leg, town_count }
import ./hen { Hen }

pub view Shafts(shown: Expedition) {
  <figure class="shafts">
    <ol aria-label="The expedition's towns">
      for i in 0..town_count {
        if shown.legs.get(i) is some(leg) {
          <Shaft number={i + 1} leg={leg}/>
        } else {
          <li aria-hidden="true"><span class="sky">{i + 1}</span></li>
        }
      }
    </ol>
    <figcaption aria-hidden="true">
      for ending in Ending.all {
        <span class="ended-{ending.name}"><Seal ending={ending}/>{ending_name(ending)}</span>
      }
    </figcaption>
  </figure>
}

view Shaft(number: Int, leg: Leg) {
  <li class="ended-{leg.ending.name}">
    <span class="sr-only">
      "Town {number}, {leg.address.depth} floors: {ending_name(leg.ending)}, {leg.points()} points"
    </span>
    <span class="sky" aria-hidden="true">
      {number}
      <svg viewBox="-24 -48 48 48"><Headframe ending={leg.ending}/></svg>
    </span>
    <span class="floors">
      for level in 0..leg.address.depth { <span class="level-{level}"></span> }
    </span>
    <Seal ending={leg.ending}/>
    <b aria-hidden="true">{leg.points()}</b>
  </li>
}

// What stands over the shaft: the hen if she got out, the drill if she didn't, or a white flag.
view Headframe(ending: Ending) {
  match ending {
    :clear => <g transform="translate(0 -19) scale(1.1)"><Hen pose={:standing}/></g>
    :close | :missed => <g class="rig">
      <path d="M-13 0L0-38L13 0M-9-12h18M-5-24h10"/>
      <circle cy="-38" r="4"/>
    </g>
    :forfeited => <path class="white-flag" d="M-6 0v-38q6-4 11 0t12 0v16q-7 4-12 0t-11 0"/>
  }
}

view Seal(ending: Ending) {
  <span class="seal"><Icon name={icon_for(ending)}/></span>
}

table ending_name(ending: Ending) -> Str {
  :clear     => "Clear"
  :close     => "Close"
  :missed    => "Missed"
  :forfeited => "Forfeited"
}

table icon_for(ending: Ending) -> icons.Drawing {
  :clear     => icons.check
  :close     => icons.equal_approximately
  :missed    => icons.x
  :forfeited => icons.flag
}
