// The plans as sheets of tracing paper on a light table. Each sheet shades its own rock, so the
// light only gets through where all of them are open.
import ../game
import ../rules/floor { Floor }
import ../rules/grid { Cell }
import ../sheets
import ./board { Board }
import ./plan { Plan }
import ./shapes { board_size }
import ./surface { Mark }

pub view Stack(levels: [Int], mark: Cell?, shows_answer: Bool) {
  live lit = game.town.open_on(levels)
  live label = "The stack of tracings, with {levels.size.with_noun("sheet", "sheets")} on it."

  <Board class="stack-of-{game.town.depth()}" role="img" aria-label={@label}>
    <rect class="light-table" width={board_size} height={board_size}/>
    if sheets.lone_level is some(level) {
      <g class="alone level-{level}"><Plan floor={game.town.floors[level]}/></g>
    } else {
      for level in levels { <Sheet floor={game.town.floors[level]} level={level}/> }
    }
    if shows_answer {
      <Answer levels={levels}/>
      if mark is some(cell) { <Mistake mark={cell}/> }
    } else {
      <path class="lit" key={levels.size} d={shapes.area(@lit)}/>
    }
    view above() {
      if mark is some(cell) { <Mark cell={cell}/> }
    }
  </Board>
}

view Answer(levels: [Int]) {
  live false_cells = game.town.false_patches_on(levels).flat_map(patch => patch)

  <g class="false-patches">
    <path class="fill" d={shapes.area(@false_cells)}/>
    <path class="edge" d={shapes.outline(@false_cells)}/>
  </g>
  <g class="true-patch">
    <path class="fill" d={shapes.area(game.town.true_patch)}/>
    <path class="edge" d={shapes.outline(game.town.true_patch)}/>
  </g>
}

// If the shaft went down a false patch, that one is outlined even with every sheet on the stack.
view Mistake(mark: Cell) {
  live patch =
    game.town.false_patches.flat_map(found => found).first_where(cells => cells.has(mark))

  if @patch is some(cells) { <path class="mistake" d={shapes.outline(cells)}/> }
}

view Sheet(floor: Floor, level: Int) {
  live solid_cells = grid.all_cells().filter(cell => not floor.is_open(cell))

  <g class="tracing level-{level}" style.--level={level}>
    <rect class="vellum" x="-24" y="-24" width={board_size + 48} height={board_size + 48}/>
    <path class="shading" d={shapes.area(@solid_cells)}/>
    <path class="pencil" d={shapes.outline(floor.open_cells())}/>
  </g>
}
