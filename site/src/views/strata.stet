// The layers of the cutaway: the sky, each floor, and the bedrock.
import icons { Icon }
import ../rules/floor { Floor }
import ../rules/grid { Line }
import ../rules/town { Depth, Landmark }
import ./landmarks { Picture }
import ./plan
import ./section { column_width, column_x, ground, room_height, width }

pub view Countryside(landmarks: [Landmark]) {
  <linearGradient id="sky" x2="0" y2="1">
    <stop offset="0" stop-color="#7fbbdc"/>
    <stop offset="1" stop-color="#fbecc4"/>
  </linearGradient>
  <rect width={width} height={ground} fill="url(#sky)"/>
  <circle cx="205" cy="36" r="17" fill="#fff3b8"/>
  <path class="cloud" d="M28 48a9 9 0 0 1 6-16a13 13 0 0 1 25-2a9 9 0 0 1 8 18z"/>
  <path d="M0 112q45-30 105-4t145-16V{ground}H0z" fill="#b9d08f"/>
  <path d="M0 128q80-22 150-4t100-4V{ground}H0z" fill="#97bb68"/>
  for landmark in landmarks key landmark.kind {
    <g transform="translate({section.column_middle(landmark.cell.column)} {ground - 2}) scale(1.6)">
      <Picture kind={landmark.kind}/>
    </g>
  }
  <rect y={ground - 3} width={width} height="9" fill="#5f9440"/>
}

pub view Bedrock(depth: Depth) {
  <rect width={width} height={section.height} fill="#1d130d"/>
  <g class="fossils" transform="translate(0 {section.pavement(depth - 1, depth)})">
    <Icon name={icons.bone} x="40" y="52" width="22" height="22"/>
    <Icon name={icons.shell} x="180" y="40" width="26" height="26"/>
    <Icon name={icons.key_round} x="112" y="70" width="18" height="18"/>
  </g>
}

// The earth above one level's pavement. Its children are drawn with that pavement at y = 0.
pub view Stratum(level: Int, depth: Depth, children: view()) {
  live thickness = section.level_height(depth)

  <g class="stratum level-{level}" transform="translate(0 {section.pavement(level, depth)})">
    <path class="rock" d="M0 {-@thickness}h{width}V9q-30 5-62 0t-63 0t-62 0T0 9z"/>
    <rect y={-@thickness} width={width} height={@thickness + 9} fill="url(#hatch)"/>
    <text x="13" y={-room_height / 2}>{level + 1}</text>
    children()
  </g>
}

// These fronts stand in for a floor until the drill cuts it, and say nothing about its plan.
pub view HouseFronts(level: Int, is_lit: Bool) {
  <g class="fronts" class.lamplit={is_lit}>
    <rect
      class="cavern"
      x={section.left}
      y="-48"
      width={grid.size * column_width}
      height="48"
      rx="9"
    />
    for house in 0..6 {
      eaves = 22 + (house * 5 + level * 7) % 11
      <g transform="translate({column_x(2 * house) + 4} 0)">
        <path class="house" d="M0 0v-{eaves}l14-12l14 12V0z"/>
        <path
          class="window"
          d="M5 {4 - eaves}h6v7h-6zM17 {4 - eaves}h6v7h-6zM11 0v-6a3 3 0 0 1 6 0v6z"
        />
      </g>
    }
  </g>
}

// What's really on a floor, along one row of its plan.
pub view Cut(floor: Floor, row: Line) {
  <g class="cut">
    for street in floor.streets.filter(cell => cell.row == row) key street.column {
      <rect class="street" x={column_x(street.column)} y="-24" width={column_width} height="24"/>
    }
    for room in floor.rooms.filter(room => room.block.top <= row <= room.block.bottom)
        key room.purpose {
      (x, span) = (column_x(room.block.left), room.block.width() * column_width)
      <path class="room" d="M{x} 0v{8 - room_height}q0-8 8-8h{span - 16}q8 0 8 8V0z"/>
      <g class="sign" transform="translate({x + span / 2 - 10} -30)">
        <Icon name={plan.icon_for(room.purpose)} width="20" height="20"/>
      </g>
    }
  </g>
}
