// The meadow above the town, on which the player marks a place for the shaft.
import ../game
import ../rules/grid { Cell }
import ./board { Board }
import ./shapes { board_size, cell_size }

const cells = grid.all_cells()

pub view Surface(mark: Cell?) {
  fn move_mark(right: Int, down: Int) {
    start = Cell { column: grid.size / 2, row: grid.size / 2 }
    game.mark(if mark is some(cell) { cell.step(right, down) else cell } else { start })
  }

  <div
    class="surface"
    role="application"
    aria-label="The surface. The arrow keys move your mark, and Enter starts the drill."
    tabindex="0"
    autofocus
    on.keydown.left.prevent={move_mark(-1, 0)}
    on.keydown.right.prevent={move_mark(1, 0)}
    on.keydown.up.prevent={move_mark(0, -1)}
    on.keydown.down.prevent={move_mark(0, 1)}
    on.keydown.enter.prevent={game.drill()}
  >
    <Board>
      <Meadow/>
      if mark is some(cell) { <Sightlines cell={cell}/> }
      view above() {
        for cell in cells key cell.index() {
          <path
            class="spot"
            role="presentation"
            data-cell={cell.name()}
            d={shapes.area([cell])}
            on.click={game.mark(cell)}
          />
        }
        if mark is some(cell) { <Mark cell={cell}/> }
      }
    </Board>
  </div>
}

pub view Mark(cell: Cell) {
  <g class="mark" transform={shapes.centered_on(cell)}>
    <path class="halo" d="M-9-9L9 9M9-9L-9 9"/>
    <path class="cross" d="M-9-9L9 9M9-9L-9 9"/>
  </g>
}

// The grass is the same over every town, so it can't be a hint.
view Meadow() {
  <pattern id="tufts" width="130" height="110" patternUnits="userSpaceOnUse">
    <path
      class="tufts"
      d="M18 28l-3-6m3 6v-8m0 8l4-6M92 64l-3-6m3 6v-8m0 8l4-6M50 100l-3-5m3 5l3-6"
    />
    <circle cx="64" cy="16" r="2" fill="#fffaf0"/>
    <circle cx="112" cy="96" r="2" fill="#ffe27a"/>
  </pattern>
  <rect class="grass" width={board_size} height={board_size}/>
  <rect fill="url(#tufts)" width={board_size} height={board_size}/>
}

// These help to line a mark up with the landmarks.
view Sightlines(cell: Cell) {
  <g class="sightlines">
    <rect x={cell.column * cell_size} width={cell_size} height={board_size}/>
    <rect y={cell.row * cell_size} width={board_size} height={cell_size}/>
  </g>
}
