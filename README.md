# Dig Straight Down

A memory game. A hen has bolted down through a buried town, and you get one glance at the plan of
each floor as you follow her. Back on the surface, overlay the plans in your head and mark the one
place where an air shaft would meet a room on every floor. The plans then stack like tracing paper
as the drill goes down.

- Choose 3 to 7 floors, and a glance of 10, 6 or 3 seconds.
- Mark a square by clicking it, or with the arrow keys. Enter starts the drill.
- If a plan has gone by unseen, "Start over" takes you back to the top of a single town.
- Afterward, untick a floor to lift its sheet and see the false patch that it ruled out. The button
  on its row shows that floor alone, with its streets and signs, and a second press ticks them all.
- An expedition is a whole game: eight towns that follow your level, a score, and a best to beat.
- The field notes show whether early, middle or late floors slip from your memory. They're kept in
  your browser.
- "Send this town to a friend" copies a link to the same town at the same pace.

It's written in Stet, whose pages are experimental. It has only been tried in Chromium.

    stet run --watch    # serves it at http://127.0.0.1:8080
    stet test           # runs the tests, some of them in Chromium
    stet prove          # proves the claims
    stet release        # writes the site to site/dist

## The rules that it keeps

1. Exactly one connected patch of cells is open on every level, and all of it is in a room on
   every level. Cells that only meet at a corner aren't connected.
2. Leaving out any one floor creates at least one false patch. That's a separate patch, and not
   just a wider edge on the true one. It may pass through a street, and no town is refused for that.
3. Every plan of a town is shown at the same scale and with the same landmarks.
4. The hen doesn't give the true patch away. Each hole that she drops through shows one cell that's
   open on two floors, as their plans do, and it may happen to be in the true patch. She stays on
   the plans, though her runs add up to a hint: in towns of three floors, the last plan's room whose
   cells she crossed on the most floors holds the answer 51% of the time, where chance is 25%.
   Recalling where she ran on every floor is remembering the floors, so that much is fair.
5. A link leads to the same town tomorrow.
6. A plan is seen whole, and no message lies over it. In any window from 320 by 256 up, the board is
   at least 140 pixels wide, and in sight with the main button from the first plan to the verdict.
   In a smaller one it's still that large and every button works, but the page may scroll.
7. The notes never name a part whose slips are within twice the square root of its fair share.
8. "So close" is only said of a square that touches the true patch, at a side or a corner.
9. An expedition's town scores only on your one look at it, and at most once. Nothing on the page
   wins you a second look or takes back a result.
10. An expedition's score is always the sum of its towns' points, and a best never falls.
11. Starting over gives the very same plans and landmarks, and never changes your saved choices.
12. A dig after starting over never changes what the notes show.
13. Until the notes are erased, a second dig in a town is never noted.
14. Nothing that follows from a link changes your saved choices. Its run of towns keeps its glance
    until you're back at the first screen. In a run that you began, "Go deeper" saves the floors.
15. If an address has any of `town`, `floors` and `pace`, but isn't a good link, the first screen
    says that it's damaged, until you start any town. Its other parts are ignored.

Where the brief was silent:

- A street is open space, but a shaft that wins never goes through one.
- The drill goes on to the bottom after it meets rock, so that every floor gets a verdict. A floor
  has *slipped* if the shaft met rock on it.
- If just one floor was solid, the verdict is "So close" for a square that touches the true patch
  and isn't in a false one. Anywhere else it's "Floor N slipped", and the sentence under that only
  speaks of a false patch if the shaft was in one.
- The hint under the log only counts false patches if some are red. With one floor ticked it says
  that's the floor alone, and with several that leave none, that what's open joins the true patch.
- A floor that's ticked alone is drawn as its plan, however it came to be alone. The first sheet of
  a drill is still a tracing.
- A dig is noted when the drill starts. A town that you give up, start over or dig again isn't
  noted. Your first dig in a town counts, even if you gave up and had a second look before it.
- The first screen shows the answer to town 706 with 3 floors, so a dig there is never noted. Its
  link says so, in place of whether you've dug there. A dig there that's in old notes stays in them.
- If the browser won't save, the game goes on, and the page says so between rounds.
- The clock stops while the tab is hidden.
- In the smallest windows a round has no cutaway, and its words and main button are beside the
  board. In a small or upright window, a verdict's warnings take the place of its sentence.
- It's a game for the eye, and needn't be playable by ear. A screen reader is given each plan's
  rooms, but not its landmarks or streets, nor where the true patch was.
- A town is built from its number and depth, so a change to the builder could move old links. The
  fingerprints in builder.tests then fail, and shouldn't be updated just to pass.

### Starting over

During a single town's chase, and while you're marking, "Start over" is beside "Give up". It doesn't
ask first, and you can press it as often as you like until the drill starts.

- It takes you to the dark second before floor 1 of the same town, at the same glance, and every
  floor has its full time again. Your mark is gone, and the main button has the focus.
- A dig after any press of it isn't noted, and its verdict says so. Your next town is noted as
  usual, and so is a later visit to this one if you left without drilling.
- Once you've drilled it, the town counts as dug, in every tab and after a reload. No later dig
  there is noted, its link says that you've dug there, and it isn't dealt while another of its depth
  is left. Erasing the notes forgets it.
- An expedition has no "Start over", even for a forfeit, and that's settled.

Where the ticket was silent:

- To keep rule 9, it isn't offered in a single town while another tab's expedition happens to have
  begun that very town.
- Where it's offered, the chase says that only starting over shows a plan again.
- Notes that show no digs have no button to erase them, even if such a town counts as dug.

### Expeditions

An expedition is eight towns, all at the glance chosen at its start. The first has 3 floors, and
each result sets the points and the next town's floors, which stay within 3 to 7.

| Result | Points | Next town |
|-|-|-|
| "Fresh air!" | 10 per floor | one floor more |
| "So close" | 5 per floor | the same |
| Any other miss, or a forfeit | 0 | one floor fewer |

- It never deals a town twice, nor one that you've dug while another of that depth is left.
  Its digs are noted like any others, and its forfeits aren't.
- A result is saved as the drill starts, and shown when it stops.
- "Give up" forfeits the town. So does continuing while a town is begun but undrilled, after a
  reload or from another tab. The page warns of both, and merely opening it changes nothing.
- "Give up" is disabled until the town's floor 1 is lit, so a slow second tap can't forfeit it.
- One expedition is saved at a time, and all your tabs share it. Between towns you can take a break,
  and then continue or abandon it. Abandoning asks first.
- While it waits between towns, "Continue the expedition" is the first screen's main button, with
  the focus. At all other times, including while a town is begun, that's "Follow the hen".
- A dig in a town that was forfeited or abandoned elsewhere is noted, but scores nothing.
- It's finished once its eighth town is drilled or forfeited. Each glance has its own best, which
  starts at 0, and only a finished expedition with a higher total replaces it.
- Single towns, links and erasing the notes leave the expedition and the bests alone, and an
  expedition leaves your choices alone. A single town is never the one that's begun, unless a link
  asks for it or all the others are dug.
- A link is never refused, and that's settled. One to the very town that's begun would be a second
  look, so the page warns of it, and following that one link forfeits the town.

Where the ticket was silent:

- "Give up" warns with a line above it and doesn't ask, since a question would cover the plan.
- Between towns, the main button follows other tabs. If one has begun a town, it gives the same
  warning as the first screen, and names the floors that follow that forfeit.
- Other tabs show a result as soon as it's saved, as their notes do, even while the drill goes down.
- "Start another expedition" keeps the glance of the last one. If another tab already has one under
  way, it leads to the first screen.
- The first screen's main button and its focus follow other tabs too, so that Enter doesn't forfeit
  a town that one of them has just begun.
- The first screen links to the last summary until the next expedition starts. While one is under
  way it leaves out the three steps, to make room. A link's first screen has no expedition on it.
- A town that was only given up, alone or in an earlier expedition, isn't in the notes, and may by
  chance be dealt again.
- Rules 9 and 10 rest on the browser's storage. What it wouldn't save is lost at a reload, or when
  another tab saves. It has no lock, so of two moves that tabs make within milliseconds, one may be
  lost.

### When the notes name a weakest part

The first and last floors are early and late, or the first and last two in a town of five or more.
A part is named, and its bar marked, when all of these hold:

- It has at least three slips.
- Its rate is higher than the others', both floor for floor, as the bars show it, and with each dig
  counted equally. So a verdict that comes only from the mix of depths is held back.
- Its slips pass its *fair share* by more than twice the square root of that share. Its fair share
  of a dig is the number of floors that slipped, times the part's floors, divided by the town's
  floors, and that's added up over all noted digs. Exactly twice isn't enough, and nothing is
  rounded.

Otherwise, once any floor has slipped, the notes say that there's no clear pattern yet. Only the
digs are saved, so old notes are judged by the same rule.

The rule can be wrong both ways. Take a player with no weak part, who forgets one floor at random in
each of ten towns. After the tenth she's still told of a weakest part 6 times in 100 if the towns
have three or six floors, 4 times if they have four or five, and twice if they have seven. She's
likelier than that to see one come and go on the way. And a real weakness can take twenty digs or
more to show.

## What's proved

The proofs are about the game's rules and moves. **The page around them is only tested:** that each
button makes the right move in the right town, that the move is saved and read back, and all that's
drawn or said. The few proofs below about what "the page" does rest on Stet's experimental model of
a page. No proof rules out a panic or a hang.

- **Every town keeps rules 1 and 2,** and has no landmark in open space. These are checked each time
  a town is made, and it's proved that nothing that breaks them gets past that check. That the
  builder always finds a town that passes is tested, for all 49,995 of them.
- **A shaft wins exactly when it's open on every floor,** and no landmark stands on a winning cell.
  The floors that are listed as rock are just those that are solid there, in order. One floor is
  singled out exactly when it alone was solid. That miss is called a false patch if it was in one,
  and otherwise it's close exactly when it touches the true patch (rule 8).
- **The hen's run on a floor depends only on that floor, the one below and where she landed,** and
  any two floors leave a wrong cell open on both. The top floor alone says where she starts. She
  keeps to open space, moves a cell at a time, and lands under her last hole. Where she lands does
  depend on the floors above, so that she doesn't give the patch away (rule 4) is only tested.
- **A round takes its stages in order,** never skips a floor, only goes back if you start over, and
  keeps its depth and glance. A plan starts with all of its time, and goes when that's up or you
  move on. The mark can't change once the drill has started. Measuring the time is only tested.
- **Starting over goes back to the dark before floor 1, with no mark,** from any stage before the
  drill, and does nothing after that. It saves nothing, so it can't change your choices. That the
  plans and landmarks are the same (rule 11), and where the button is offered, are only tested.
- **The page never notes or scores a round that's flagged as started over (rule 12).** Only starting
  over sets that flag, and no move clears it. That the button leaves you in the flagged round, and
  not in a fresh one, is only tested.
- **A second dig in a town isn't noted, even if the first came after starting over (rule 13).** Nor
  is one in the example. Any other first dig is added to the notes' end, and no dig makes them
  forget a town. The page only records a dig as a drill starts, and only erases the notes after a
  yes. The game saves nothing else but your three choices and an expedition's moves. That the page
  records every drill, with the right town and floors, is only tested.
- **An expedition's points and floors follow the table,** from 3 floors and for at most eight towns,
  and its score is the sum of its points. That a verdict is counted as the right row is only tested.
- **An expedition never has a town twice,** and only deals one that counts as dug if no other of
  that depth is left.
- **A town scores at most once, and not after it's been forfeited or abandoned,** in whatever order
  tabs move, as long as the browser keeps each move. No move changes an earlier result or the
  glance, and continuing forfeits a town that's begun. The page only scores a town as a drill
  starts, and only abandons after a yes. That you get just one look (rule 9), whether by a link, a
  reload or another tab, is only tested.
- **No move lowers a best.** It only changes when an expedition at its glance finishes with a higher
  total, and just those expeditions count as a new best.
- **The notes' figures are true counts of the noted digs,** by part, by floor and of clear digs, and
  a percentage is within half a point. Early, middle and late are as described above.
- **A weakest part is named exactly when the rule above says so,** which keeps rule 7. Its bar is
  never shorter than another's, and no part is named if each dig slipped on every floor or on none.
- **A link's town, floors and glance read back as they were written,** and an address with any of
  them is read as a good link or a damaged one, never as none. Joining them into a link, taking that
  apart, which bad values count as damage and what the page then says are only tested.
- **The page only counts a link as copied if the browser said so.**

## What's only tested

- Rule 3. The view that frames every plan reads the town's landmarks itself. Tests look for them at
  each stage of a round at every depth, and measure all seven plans of a town on the screen.
- Rule 4, beyond the proof. In 1,000 towns of each depth, tests compare how often the hen crosses
  the true patch, or stops in it or in its row or column, with the same for the false patches. They
  fail if she favors it by a third, or goes there a quarter as often, and would miss a slighter or
  a different hint, such as the one that rule 4 allows. Page tests follow her on the plans and in
  the cutaway, where she also waits.
- Rule 5. A fingerprint for each depth pins the landmarks, rooms and streets of all 49,995 towns.
  Page tests open a few old links, and check that the browser builds the same towns.
- Rule 6. A test measures the board at each stage in 104 windows, the smallest being 320 by 256, and
  others do so for an expedition's chase and verdict, and for a verdict with warnings or after
  starting over. Another reaches for the buttons in six windows that are smaller still. Another
  presses each button after a single town, and looks for anything on top of the next plan.
- All that's drawn and said. The page tests play by reading the plans out of the SVG, and check the
  stack, the false patches, the cutaway, the drill's log and the notes against them, mostly in towns
  of three floors and of seven. The hint is read for every pile of sheets in a town of each depth.
- Expeditions on the page: whole games, reloads in the chase, the marking and the drill, two tabs, a
  browser that won't save, that no result shows early, that no button ends a town before floor 1 is
  lit, and that single towns leave them alone. Three tabs' random moves are compared with a plain
  model, and the summary is measured in five windows.
- Rule 13 on the page. Two tabs' random links, fresh starts, drills, reloads and erasures are
  compared with a plain model.
- Rule 14. Runs of six towns from a link, with random clear digs, misses and fresh starts, have to
  keep its glance and save no choice.
- The false patches of any pile of sheets. These and the verdicts are compared with a plain model,
  in a sample of towns.
- How often a player with no weak part is told of one. A test counts every way that her ten digs can
  go, at each depth. The fair share is also compared with a plain model that takes the square root.
- That streets join all of a floor's rooms, in a sample of towns, and that the hen finds a way down
  in every town.
- That the link is shown to copy by hand if the clipboard refuses. The refusal is a fake one.
- Saved choices, storage that's full, the keyboard, the focus, and two tabs at once.

Nobody has listened to the sounds or tried a screen reader. A test only checks that the browser
accepts the sounds of a round.

## The code

| In site/ | What it has |
|-|-|
| src/rules/ | The rules and their claims, with no vars or views. Start with town.stet |
| src/game.stet, settings.stet, notebook.stet, expeditions.stet | The state of a round, and what's saved |
| src/views/ | The drawings and the panels, with their page tests |
| styles/ | The style sheets, on top of Stet's look |

The page uses Stet's look, icons, dialog, toasts and tooltips. It leaves out extra/data_table, since
the notes and an expedition's summary are charts, and the drill's log is a list in the order of the
floors, with nothing to sort or filter. It leaves out widgets/shortcuts, since the only keys belong
to the board while it has the focus.
