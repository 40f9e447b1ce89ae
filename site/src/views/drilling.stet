// The words and buttons beside the board while the drill goes down, and once it has stopped.
import icons { Icon }
import ../game
import ../rules/grid { Cell }
import ../rules/shaft
import ../rules/town { Depth }
import ../words

pub view Drilling(mark: Cell) {
  live is_finished = game.stage is some(:finished(_))

  <div class="story" role="status">
    if @is_finished {
      <Verdict mark={mark}/>
    } else {
      <h2>"Drilling at {mark.name()}…"</h2>
      <p>
        "Each plan drops onto the stack as the drill comes to its floor. The light shows what's still open."
      </p>
    }
  </div>
  <div class="controls">
    <ol class="log" aria-label="What the drill met">
      for level in 0..game.town.depth() { <LogRow level={level} mark={mark}/> }
    </ol>
    if @is_finished {
      <WhatNext is_clear={shaft.outcome(game.town, mark) == :clear}/>
    }
  </div>
}

view Verdict(mark: Cell) {
  match shaft.outcome(game.town, mark) {
    :clear => {
      <h2 class="good">"Fresh air!"</h2>
      <p>"Your shaft met a room on all {game.town.depth()} floors, and up flew the hen."</p>
    }
    :fooled(level) => {
      <h2 class="bad">"Floor {level + 1} slipped"</h2>
      <p>
        "You dug into a false patch, which is open on every floor but that one. The true patch is lit in gold."
      </p>
    }
    :close(level) => {
      <h2 class="bad">"So close"</h2>
      <p>
        "You clipped a wall on floor {level + 1}, and the rest were open. The true patch is lit in gold."
      </p>
    }
    :lost => {
      <h2 class="bad">"Solid rock"</h2>
      <p>
        "The shaft missed the rooms on floors {words.floor_numbers(shaft.rock_levels(game.town, mark))}. The true patch is lit in gold."
      </p>
    }
  }
}

view LogRow(level: Int, mark: Cell) {
  live floor = game.town.floors[level]

  <li class="level-{level}">
    <span class="floor-name">"Floor {level + 1}"</span>
    if level < game.floors_reached {
      <span class="finding" class.good={@floor.is_open(mark)} class.bad={not @floor.is_open(mark)}>
        {words.finding(@floor, mark)}
        <Icon name={if @floor.is_open(mark) { icons.check } else { icons.x }}/>
      </span>
    }
  </li>
}

view WhatNext(is_clear: Bool) {
  live depth = game.town.depth()
  live deeper = if is_clear { Depth.of(@depth + 1) } else { none }

  <button class="primary" autofocus on.click={game.play_again(@deeper else @depth)}>
    if @deeper is some(floors) { "Go deeper: {floors} floors" } else { "Try another town" }
  </button>
  <button class="ghost" on.click={game.leave()}>"Change depth or pace"</button>
}
