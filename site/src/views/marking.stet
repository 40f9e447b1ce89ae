// The words and buttons beside the board while the player chooses where to dig.
import icons { Icon }
import ../game
import ../rules/grid { Cell }
import ../words
import ./ways_out { WaysOut }

pub view Marking(mark: Cell?) {
  live obstacle = if mark is some(cell) { game.town.landmark_at(cell) } else { none }

  <div class="story">
    <h2>"Where will you dig?"</h2>
    <p>
      "Lay the {game.town.depth()} plans over each other in your head. Just one patch was open on all of them."
    </p>
  </div>
  <div class="controls">
    <button
      class="primary"
      disabled={mark is none or @obstacle is not none}
      on.click={game.drill()}
    >
      <Icon name={icons.drill}/>
      "Start the drill"
    </button>
    <p class="hint" role="status">
      match (mark, @obstacle) {
        (none, _) => "Pick a square, or use the arrow keys."
        (some(cell), some(kind)) => "At {cell.name()}, {words.landmark_name(kind)} is in the way."
        (some(cell), none) => "Your mark is at {cell.name()}."
      }
    </p>
    <WaysOut/>
  </div>
}
