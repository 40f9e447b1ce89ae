// The words and buttons beside the board while the player follows the hen down.
import icons { Icon }
import ../game
import ./ways_out { WaysOut, next_floor_id }

pub view Chase(level: Int, is_lit: Bool) {
  live depth = game.town.depth()

  <div class="story" role="status">
    <h2>"Floor {level + 1} of {@depth}"</h2>
    <p>
      "Remember where the pale rooms lie among the landmarks. "
      if game.may_start_over {
        "Only starting over shows this plan again."
      } else {
        "You won't see this plan again before you dig."
      }
    </p>
  </div>
  <div class="controls">
    // The button isn't disabled in the dark, since it would lose the focus.
    <button
      id={next_floor_id}
      class="primary"
      autofocus
      aria-disabled={not is_lit}
      on.click={game.hurry()}
    >
      if level + 1 < @depth {
        <Icon name={icons.arrow_down}/>
        "Next floor"
      } else {
        <Icon name={icons.arrow_up}/>
        "Climb back up"
      }
    </button>
    <WaysOut/>
  </div>
}
