// The plans as sheets of tracing paper on a light table. Each sheet shades its own rock, so the
// light only gets through where all of them are open.
import ../game
import ../rules/floor { Floor, overlay }
import ../rules/grid { Cell }
import ./board { Board }
import ./shapes { board_size }
import ./surface { Mark }

pub view Stack(levels: [Int], mark: Cell?) {
  live lit = if levels.is_empty() {
    []
  } else {
    overlay(levels.map(level => game.town.floors[level]))
  }

  live label = "The stack of tracings, with {levels.size.with_noun("sheet", "sheets")} on it."

  <Board
    class="stack-of-{game.town.depth()}"
    landmarks={game.town.landmarks}
    role="img"
    aria-label={@label}
  >
    <rect class="light-table" width={board_size} height={board_size}/>
    for level in levels { <Sheet floor={game.town.floors[level]} level={level}/> }
    <path class="lit" key={levels.size} d={shapes.area(@lit)}/>
    view above() {
      if levels.size == game.town.depth() {
        <path class="true-patch" d={shapes.outline(game.town.true_patch)}/>
      }
      if mark is some(cell) { <Mark cell={cell}/> }
    }
  </Board>
}

view Sheet(floor: Floor, level: Int) {
  live solid_cells = grid.all_cells().filter(cell => not floor.is_open(cell))

  <g class="tracing level-{level}">
    <rect class="vellum" width={board_size} height={board_size}/>
    <path class="shading" d={shapes.area(@solid_cells)}/>
    <path class="pencil" d={shapes.outline(floor.open_cells())}/>
  </g>
}
