// The frame in which the surface, each plan and the stack are all drawn. It draws the grid and the
// town's landmarks itself, so no caller can give one plan different ones.
import ../game
import ../rules/grid
import ./landmarks { Picture }
import ./shapes { board_size }

const margin = 28
const frame_size = board_size + 2 * margin

// `children` are drawn under the landmarks, and `above` is drawn over them.
pub view Board(children: view(), above: view(), ...svg) {
  <svg class="board" viewBox="-{margin} -{margin} {frame_size} {frame_size}" ...>
    <rect class="paper" x={-margin} y={-margin} width={frame_size} height={frame_size} rx="12"/>
    children()
    <path class="grid-lines" d={shapes.grid_lines()}/>
    <rect class="neatline" width={board_size} height={board_size}/>
    for line in 0..grid.size {
      <text class="ruler" x={shapes.middle(line)} y="-13">{grid.column_name(line)}</text>
      <text class="ruler" x="-14" y={shapes.middle(line)}>{line + 1}</text>
    }
    for landmark in game.town.landmarks key landmark.kind {
      <g
        class="landmark landmark-{landmark.kind.name}"
        transform={shapes.centered_on(landmark.cell)}
      >
        <circle r="19"/>
        <g transform="translate(0 14) scale(0.95)"><Picture kind={landmark.kind}/></g>
      </g>
    }
    above()
  </svg>
}

// A line along the bottom of the board that burns down as a glance runs out.
pub view Fuse(burnt: F64) {
  <g class="fuse" transform="translate(0 {board_size + 10})">
    <rect class="ash" width={board_size} height="8" rx="4"/>
    <rect class="left" width={(F64(board_size) * (1.0 - burnt)).to_fixed(1)} height="8" rx="4"/>
  </g>
}

// The page draws this once, for all the rock on it to use.
pub view Hatching() {
  <svg class="sr-only" aria-hidden="true">
    <pattern id="hatch" width="10" height="10" patternUnits="userSpaceOnUse">
      <path class="hatch" d="M-1 1l2-2M0 10L10 0M9 11l2-2"/>
    </pattern>
  </svg>
}
