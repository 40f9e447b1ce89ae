// The words and buttons beside the board while the drill goes down, and once it has stopped.
import icons { Icon }
import widgets/floating
import widgets/tooltips
import ../game
import ../rules/grid { Cell }
import ../rules/shaft
import ../rules/town { Depth }
import ../sheets
import ../words
import ./outing { Award, Onward, OnwardWarning, TakeBreak }
import ./saving { SaveWarning }
import ./sharing { ShareButton }

pub view Drilling(mark: Cell) {
  <div class="story" role="status">
    if game.is_finished {
      <Verdict mark={mark}/>
      if game.has_started_over {
        <p class="unnoted">"You started over, so this dig isn't in your notes."</p>
      }
      if game.outing is some(outing) {
        <Award outing={outing}/>
        if outing.ended is none {
          <p class="caution" role="alert">
            "This dig didn't score, since the town was forfeited or abandoned in another tab."
          </p>
        }
        <OnwardWarning/>
      }
    } else {
      <h2>"Drilling at {mark.name()}…"</h2>
      <p>
        "Each plan drops onto the stack as the drill comes to its floor. The light shows what's still open."
      </p>
    }
  </div>
  <div class="controls">
    if game.is_finished {
      if game.outing is not none {
        <Onward/>
      } else {
        <NextTown is_clear={shaft.outcome(game.town, mark) == :clear}/>
      }
      <SaveWarning/>
    } else {
      <button class="primary" disabled>"Drilling…"</button>
    }
    <ol class="log" aria-label="What the drill met">
      for level in 0..game.town.depth() { <LogRow level={level} mark={mark}/> }
    </ol>
    if game.is_finished {
      // A tip goes with the log, so it can't cover the next town's plans.
      <tooltips.Tooltips placement={floating.Placement { side: :left, align: :center }}/>
      <StackHint/>
      if game.outing is none {
        <button class="ghost" on.click={game.leave()}>"Change the floors or the glance"</button>
      } else {
        <TakeBreak/>
      }
      <ShareButton/>
    }
  </div>
}

view Verdict(mark: Cell) {
  live outcome = shaft.outcome(game.town, mark)

  match @outcome {
    :clear => {
      <h2 class="good">"Fresh air!"</h2>
      <p>"Your shaft met a room on all {game.town.depth()} floors, and up flew the hen."</p>
    }
    :fooled(level) => {
      <h2 class="bad">"Floor {level + 1} slipped"</h2>
      <p>
        "You dug into a false patch, which is open on every floor but that one. The true patch is lit in gold."
      </p>
    }
    :close(level) | :wide(level) => {
      <h2 class="bad">
        if @outcome is :close(_) { "So close" } else { "Floor {level + 1} slipped" }
      </h2>
      <p>
        "Only floor {level + 1} was solid there, and the rest were open. The true patch is lit in gold."
      </p>
    }
    :lost => {
      levels = shaft.rock_levels(game.town, mark)
      <h2 class="bad">"Solid rock"</h2>
      <p>
        "The shaft met rock on floors {words.floor_numbers(levels)}. The true patch is lit in gold."
      </p>
    }
  }
}

view LogRow(level: Int, mark: Cell) {
  live floor = game.town.floors[level]
  live is_open = @floor.is_open(mark)
  live is_alone = sheets.lone_level == level

  <li class="level-{level}">
    <label>
      <input
        type="checkbox"
        aria-label="Stack floor {level + 1}"
        checked={sheets.stacked.has(level)}
        disabled={not game.is_finished}
        on.change={sheets.set_stacked(level, checked)}
      />
      "Floor {level + 1}"
      if level < game.floors_reached {
        <span class="finding" class.good={@is_open} class.bad={not @is_open}>
          {words.finding(@floor, mark)}
          <Icon name={if @is_open { icons.check } else { icons.x }}/>
        </span>
      }
    </label>
    <button
      class="ghost icon"
      data-tip={if @is_alone { "Show all" } else { "Show alone" }}
      aria-pressed={@is_alone}
      disabled={not game.is_finished}
      on.click={sheets.toggle_alone(level)}
    >
      <Icon name={if @is_alone { icons.layers } else { icons.eye }}/>
      <span class="sr-only">"Show floor {level + 1} alone"</span>
    </button>
  </li>
}

view StackHint() {
  live false_count = game.town.false_patches_on(sheets.stacked).size

  <p class="hint" role="status">
    if sheets.stacked.size == game.town.depth() {
      "Untick a floor to lift its sheet."
    } else if sheets.stacked.is_empty() {
      "Tick a floor to see its plan."
    } else if sheets.stacked is [level] {
      "That's floor {level + 1} alone."
    } else if @false_count == 0 {
      "What's still open all joins the true patch."
    } else {
      "That leaves {@false_count.with_noun("false patch", "false patches")}, in red."
    }
  </p>
}

view NextTown(is_clear: Bool) {
  live depth = game.town.depth()
  live deeper = if is_clear { Depth.of(@depth + 1) } else { none }

  <button class="primary" autofocus on.click={game.start_new(@deeper else @depth)}>
    if @deeper is some(floors) { "Go deeper: {floors} floors" } else { "Try another town" }
  </button>
}
