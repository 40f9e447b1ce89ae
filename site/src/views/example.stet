// The first screen's worked example: three plans, and the stack that they make.
import ../game
import ../words
import ./board { Board }
import ./plan { Plan }
import ./stack { Stack }
import ./surface { Mark }

// Where the example's shaft is dug.
pub live mark = game.town.true_patch[0]

pub view Example() {
  <div class="example">
    for level, floor in game.town.floors key level {
      <figure>
        <Board class="level-{level}" role="img" aria-label={words.describe_plan(floor)}>
          <Plan floor={floor}/>
          view above() {
            <Mark cell={@mark}/>
          }
        </Board>
        <figcaption>"Floor {level + 1}"</figcaption>
      </figure>
    }
    <figure>
      <Stack levels={[0, 1, 2]} mark={@mark} shows_answer={true}/>
      <figcaption>"Open on all three"</figcaption>
    </figure>
  </div>
}
