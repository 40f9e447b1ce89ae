// The page: a board, and beside it the words and buttons for the stage that the round is in.
import icons { Icon }
import site
import widgets/dialog
import widgets/toasts
import ./expeditions
import ./game
import ./notebook
import ./rules/journal { Journal }
import ./rules/round { Round, Stage }
import ./settings
import ./views/board { Hatching }
import ./views/chase { Chase }
import ./views/cutaway { Cutaway }
import ./views/drilling { Drilling }
import ./views/example { Example }
import ./views/marking { Marking }
import ./views/notes { Notes }
import ./views/outing { Forfeited, Standing }
import ./views/scene { Scene }
import ./views/sharing { BrowserCopier, Copier }
import ./views/sound
import ./views/summary { Summary }
import ./views/welcome { Welcome }

// With this, the built site works in any folder.
const config = site.Config { base: "./" }

with Copier = BrowserCopier {}

// The notes are only erased once the player agrees, and a dig is only noted as its drill starts.
claim before notebook.erase() { dialog.confirm returned true }
claim before notebook.record(_, _) { Round.drill returned some(_) }

// Likewise an expedition is only abandoned once she agrees, and only scored as a drill starts.
claim before expeditions.abandon(_) { dialog.confirm returned true }
claim before expeditions.record(_, _) { Round.drill returned some(_) }

// A dig after starting over isn't scored, and the journal is told not to note it.
spec fn is_first_time_down() -> Bool {
  any Round.drill(drilled) returned some(_) { not drilled.has_started_over }
}

claim before Journal.record(_, _, has_started_over) { has_started_over or is_first_time_down() }
claim before expeditions.record(_, _) { is_first_time_down() }

// Nothing else writes to the browser's storage, so there's no way around those.
claim never uses Storage.set except [
  expeditions.abandon,
  expeditions.forfeit,
  expeditions.go_on,
  expeditions.record,
  expeditions.start,
  notebook.erase,
  notebook.record,
  settings.set_depth,
  settings.set_pace,
  settings.set_sound,
]

view Page() {
  // The notes would distract from a round, and would give its ending away.
  live shows_notes = game.screen is not :town(_) or game.is_finished

  <div class="page dark">
    <header>
      <h1>"Dig Straight Down"</h1>
      if game.outing is some(outing) { <Standing outing={outing}/> }
      if @shows_notes {
        <a class="button ghost wide-only" href="#notes">
          <Icon name={icons.notebook_pen}/>"Field notes"
        </a>
      }
      <sound.Switch/>
    </header>
    <Hatching/>
    <main class.round={game.screen is :town(_)}>
      match game.screen {
        // One arm draws both, so that the cutaway's clouds and sails don't jump as a round starts.
        :first | :town(_) => {
          <Cutaway/>
          if game.screen is :first {
            <div class="scene"><Example/></div>
            <Welcome/>
          }
          if game.stage is some(stage) {
            <Scene stage={stage}/>
            <Panel stage={stage}/>
          }
        }
        :forfeit(outing) => <Forfeited outing={outing}/>
        :summary(finished) => <Summary finished={finished}/>
      }
    </main>
    if @shows_notes { <Notes/> }
    <dialog.ConfirmDialog/>
    <toasts.ToastList/>
  </div>
}

// The words and buttons beside a round's board.
view Panel(stage: Stage) {
  match stage {
    :falling(level) | :looking(level) => <Chase level={level} is_lit={stage is :looking(_)}/>
    :marking(mark) => <Marking mark={mark}/>
    :drilling(mark, _) | :finished(mark) => <Drilling mark={mark}/>
  }
}
