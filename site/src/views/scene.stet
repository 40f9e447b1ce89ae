// What's on the board at each stage of a round.
import ../clock
import ../game
import ../rules/round { Stage }
import ../runaway
import ../sheets
import ../words
import ./board { Board, Fuse }
import ./hen { Hen }
import ./plan { Plan, Rock }
import ./shapes { board_size, cell_size }
import ./stack { Stack }
import ./surface { Surface }

pub view Scene(stage: Stage) {
  match stage {
    :falling(level) => <Glance level={level} is_lit={false}/>
    :looking(level) => <Glance level={level} is_lit={true}/>
    :marking(mark) => <Surface mark={mark}/>
    // One arm draws both stages, so that the sheets aren't dealt again when the drill stops.
    :drilling(mark, _) | :finished(mark) => <Stack
      mark={mark}
      levels={sheets.stacked}
      shows_answer={game.is_finished}
    />
  }
}

view Glance(level: Int, is_lit: Bool) {
  live floor = game.town.floors[level]
  live label = if is_lit { words.describe_plan(@floor) } else { "It's too dark to see." }

  <Board class="level-{level}" role="img" aria-label={@label}>
    if is_lit {
      <Plan floor={@floor}/>
      if level + 1 < game.town.depth() and runaway.runs[level].last() is some(hole) {
        <ellipse class="hole" rx="13" ry="10" transform={shapes.centered_on(hole)}/>
      }
    } else {
      <g class="dark-floor">
        <Rock/>
        <text x={board_size / 2} y={board_size / 2}>{level + 1}</text>
      </g>
    }
    view above() {
      <Runaway is_lit={is_lit}/>
      <Fuse burnt={if is_lit { clock.progress } else { 0.0 }}/>
    }
  </Board>
}

view Runaway(is_lit: Bool) {
  if runaway.position is some(position) {
    (x, y) = ((position.x + 0.5) * F64(cell_size), (position.y + 0.5) * F64(cell_size))
    <g class="runaway" transform="translate({x.to_fixed(0)} {y.to_fixed(0)})">
      <Hen pose={if is_lit { :running } else { :flying }} faces_left={position.faces_left}/>
    </g>
  }
}
