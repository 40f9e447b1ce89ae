// One floor's plan, as the player sees it on the way down.
import icons { Icon }
import ../rules/floor { Floor, Purpose, Room }
import ./shapes { board_size, cell_size }

const icon_size = 34

pub view Plan(floor: Floor) {
  live open_cells = floor.open_cells()

  <g class="plan">
    <Rock/>
    <path class="open" d={shapes.area(@open_cells)}/>
    <path class="streets" d={shapes.area(floor.streets)}/>
    for room in floor.rooms key room.purpose { <Sign room={room}/> }
    <path class="walls" d={shapes.outline(@open_cells)}/>
  </g>
}

pub view Rock() {
  <rect class="rock" width={board_size} height={board_size}/>
  <rect fill="url(#hatch)" width={board_size} height={board_size}/>
}

view Sign(room: Room) {
  live x = (room.block.left + room.block.right + 1) * cell_size / 2 - icon_size / 2
  live y = (room.block.top + room.block.bottom + 1) * cell_size / 2 - icon_size / 2

  <g class="sign" transform="translate({@x} {@y})">
    <Icon name={icon_for(room.purpose)} width={icon_size} height={icon_size}/>
  </g>
}

pub table icon_for(purpose: Purpose) -> icons.Drawing {
  :bakery     => icons.croissant
  :bathhouse  => icons.bath
  :chapel     => icons.bell
  :fishmonger => icons.fish
  :forge      => icons.anvil
  :granary    => icons.wheat
  :library    => icons.book_open
  :market     => icons.carrot
  :music_hall => icons.music
  :tailor     => icons.scissors
  :tavern     => icons.beer
  :theater    => icons.drama
}
