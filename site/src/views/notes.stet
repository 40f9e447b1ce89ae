// The field notes, which show the floors that slip from the player's memory.
import widgets/dialog
import ../notebook
import ../rules/statistics { Part, Pattern }
import ../rules/town { Depth }

pub view Notes() {
  live pattern = statistics.pattern(notebook.journal.digs)

  <section id="notes" class="notes" aria-labelledby="notes-title">
    <div class="summary">
      <h2 id="notes-title">"Field notes"</h2>
      <p class="pattern">{describe(@pattern)}</p>
      if @pattern != :no_digs {
        for part in Part.all {
          <PartBar part={part} is_weakest={@pattern == :weakest(part)}/>
        }
        <p class="small-print">
          "A floor has slipped if your shaft met rock on it. Only your first dig in a town counts. "
          <button class="link" on.click={erase()}>"Erase these notes"</button>
        </p>
      }
    </div>
    if @pattern != :no_digs {
      <div class="cores">
        <p class="small-print">"How often each floor slipped, from the top one down"</p>
        for depth in town.fewest_floors..=town.most_floors { <Core depth={depth}/> }
      </div>
    }
  </section>
}

table describe(pattern: Pattern) -> Str {
  :no_digs          => "Dig a few shafts, and these notes will show whether early, middle or late floors slip from your memory."
  :no_slips         => "No floor has slipped yet. Try a deeper town, or a shorter glance."
  :unclear          => "There's no clear pattern yet. One can take twenty digs or more to show."
  :weakest(:early)  => "Early floors slip most often. The newer plans may be wiping them away."
  :weakest(:middle) => "Middle floors slip most often. The first and last plans may be crowding them out."
  :weakest(:late)   => "Late floors slip most often. Your head may be full by the time you reach them."
}

table part_label(part: Part) -> Str {
  :early  => "Early"
  :middle => "Middle"
  :late   => "Late"
}

action erase() {
  skip if running

  if await dialog.confirm(
    "Erase your field notes?",
    detail: "All your digs will be forgotten.",
    accept: "Erase",
    is_destructive: true,
  ) {
    notebook.erase()
  }
}

view PartBar(part: Part, is_weakest: Bool) {
  live tally = statistics.part_tally(notebook.journal.digs, part)

  <div class="part part-{part.name}" class.weakest={is_weakest}>
    <b>{part_label(part)}</b>
    <span class="bar"><span style.width="{@tally.percent()}%"></span></span>
    <span class="figure">"{@tally.slipped} of {@tally.seen} slipped"</span>
  </div>
}

// This is like a core sample through all the towns of one depth, redder where more floors slipped.
view Core(depth: Depth) {
  live dug = statistics.level_tally(notebook.journal.digs, 0, depth).seen
  live cleared = statistics.clear_count(notebook.journal.digs, depth)

  <figure class="core core-{depth}" class.undug={@dug == 0}>
    <figcaption>
      <b>"{depth} floors"</b>
      <span>
        if @dug == 0 { "not dug" } else { "{@cleared} of {@dug} clear" }
      </span>
    </figcaption>
    <ol aria-label="How often each floor slipped">
      for level in 0..depth {
        tally = statistics.level_tally(notebook.journal.digs, level, depth)
        <li style.--slipped="{tally.percent()}%">
          if @dug > 0 { "{tally.percent()}%" }
        </li>
      }
    </ol>
  </figure>
}
