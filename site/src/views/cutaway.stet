// The town from the side. It shows how deep the chase has gone, and then what the drill meets.
import ../clock
import ../game
import ../rules/grid { Cell }
import ../rules/shaft
import ../runaway
import ./example
import ./hen { Hen }
import ./section { ground }
import ./strata { Bedrock, Countryside, Cut, HouseFronts, Stratum }

pub view Cutaway() {
  live depth = game.town.depth()

  // The first screen has its example already drilled to the bottom. A round has no shaft until the
  // drill starts.
  live is_example = game.screen is :first
  live shaft_cell: Cell? = if @is_example { example.mark } else { game.stage?.drilled() }
  live floors_cut = if @is_example { @depth } else { game.floors_reached }

  // The board and the words beside it say all of this too.
  <svg class="cutaway" viewBox="0 0 {section.width} {section.height}" aria-hidden="true">
    <Bedrock depth={@depth}/>
    for level in reverse 0..@depth {
      <Stratum level={level} depth={@depth}>
        if @shaft_cell is some(cell) and level < @floors_cut {
          <Cut floor={game.town.floors[level]} row={cell.row}/>
        } else {
          <HouseFronts level={level} is_lit={runaway.level == level}/>
        }
      </Stratum>
    }
    <Countryside landmarks={game.town.landmarks}/>
    match game.stage {
      some(:falling(level) | :looking(level)) => <ChasedHen level={level}/>
      some(:marking(mark)) => {
        <WaitingHen/>
        if mark is some(cell) { <Rig cell={cell}/> }
      }
      else => if @shaft_cell is some(cell) { <Shaft cell={cell} floors_cut={@floors_cut}/> }
    }
  </svg>
}

view ChasedHen(level: Int) {
  if runaway.position is some(position) {
    x = F64(section.column_middle(0)) + position.x * F64(section.column_width)
    <g class="descending" style.translate="0 {section.pavement(level, game.town.depth()) - 15}px">
      <g transform="translate({x.to_fixed(1)} 0) scale(0.85)">
        <Hen
          pose={if game.stage is some(:looking(_)) { :running } else { :flying }}
          faces_left={position.faces_left}
        />
      </g>
    </g>
  }
}

view WaitingHen() {
  live bottom = game.town.depth() - 1
  live column = runaway.runs[@bottom].last()?.column else panic("a run is never empty")
  live y = section.pavement(@bottom, game.town.depth()) - 15

  <g transform="translate({section.column_middle(@column)} {@y}) scale(0.85)">
    <Hen pose={:standing}/>
  </g>
}

view Rig(cell: Cell) {
  <g class="rig" transform="translate({section.column_middle(cell.column)} {ground})">
    <path class="halo" d="M-15 0L0-46L15 0M-10-15h20M-5-30h10"/>
    <path d="M-15 0L0-46L15 0M-10-15h20M-5-30h10"/>
    <circle cy="-46" r="5"/>
  </g>
}

view Shaft(cell: Cell, floors_cut: Int) {
  live x = section.column_middle(cell.column)
  live length = drilled_length()
  live is_drilling = game.stage is some(:drilling(_, _))
  live is_clear = shaft.outcome(game.town, cell) == :clear

  if floors_cut < game.town.depth() { <WaitingHen/> }
  <g class="shaft" class.airy={@is_clear and not @is_drilling} transform="translate({@x} {ground})">
    <rect class="bore" x="-5" y="-3" width="10" height={@length + 3}/>
    <path class="cable" d="M0-46V{@length}"/>
    if @is_drilling {
      <g transform="translate(0 {@length})">
        <path class="bit" d="M-7-12h14v6L0 10L-7-6zM-7-6h14M-5-1l8-2M-3 4l5-2"/>
      </g>
    }
  </g>
  <Rig cell={cell}/>
  if not @is_drilling {
    <HensReply cell={cell} is_clear={@is_clear} length={@length}/>
  }
}

// The drill goes down one level in each stage, and stops in the middle of the last.
fn drilled_length() -> Int {
  thickness = section.level_height(game.town.depth())
  full = game.town.depth() * thickness - section.room_height / 2
  some(:drilling(_, level)) = game.stage else return full
  ((F64(level) + clock.progress) * F64(thickness)).to_int_clamped(0, full)
}

// The hen flies up a clear shaft, and grumbles at the foot of any other.
view HensReply(cell: Cell, is_clear: Bool, length: Int) {
  if is_clear {
    <g transform="translate({section.column_middle(cell.column)} {ground - 68})">
      <g class="escaping" style.--from="{length + 68}px">
        <Hen pose={:standing} faces_left={cell.column >= grid.size / 2}/>
      </g>
    </g>
  } else {
    <g class="grumble" transform="translate({section.width / 2} {ground + length + 34})">
      <path d="M-30-10h22l8-8l4 8h26a10 10 0 0 1 0 20h-60a10 10 0 0 1 0-20z"/>
      <text>"Bok bok?"</text>
    </g>
  }
}
