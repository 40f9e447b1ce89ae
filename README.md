# Dig Straight Down

This is a memory game, played in a web page. A hen has bolted down through a buried town, and you
get one glance at the plan of each floor as you follow her. Back on the surface, you overlay the
plans in your head, and mark the place where an air shaft would meet a room on every floor. Over
many digs, your field notes show whether early, middle or late floors slip from your memory.

## Run it and play a round

The game is written in Stet, whose pages are experimental, and has only been tried in Chromium.

    stet run --watch    # serves it at http://127.0.0.1:8080
    stet test           # runs the tests, some of them in Chromium
    stet prove          # proves the claims
    stet release        # writes the site to site/dist

1. Start the server, and open <http://127.0.0.1:8080/?town=4540&floors=3&pace=trot>. That's town
   4540, with 3 floors and a glance of 6 seconds.
2. Press "Follow the hen", and remember where each plan's pale rooms lie among the landmarks.
3. On the surface, click square K8, which is in column K and row 8, and press "Start the drill". The
   arrow keys and Enter work too.
4. The plans stack up like tracing paper, and the verdict is "Fresh air!" Untick a floor to lift its
   sheet, and see the wrong place that only that floor ruled out.

Without a link, the first screen lets you choose 3 to 7 floors and a glance of 10, 6 or 3 seconds.
You can then play single towns, or an expedition of eight towns for a score.

## Rules that must always hold

1. Exactly one connected patch of cells, the *true patch*, is open on every floor, and all of it is
   in a room on every floor. Streets are open too, and cells that only meet at a corner aren't
   connected.
2. Leaving out any one floor creates at least one *false patch*. That's a separate patch, and not a
   wider edge on the true one. It may pass through a street.
3. Every plan of a town is shown at the same scale and with the same landmarks.
4. The hen doesn't give the true patch away. Each hole that she drops through is open on two floors,
   and may happen to be in the true patch. She stays on the plans, though her runs add up to a hint,
   since recalling them is remembering the floors. With three floors, the last plan's room whose
   cells she crossed on the most floors holds the answer 51% of the time, where chance is 25%.
5. A link leads to the same town tomorrow. A town is built from its number and floors, so never
   update the fingerprints in builder.tests just to let a change to the builder pass.
6. A plan is seen whole, and no message lies over it. A round's board is at least 140 pixels wide.
   In any window from 320 by 256 up, it's in sight with the main button from the first plan to the
   verdict. In a smaller one every button works, but the page may scroll.
7. The notes never name a part as your weakest if its slips are within twice the square root of its
   fair share. "The field notes" below defines those words.
8. "So close" is said just when one floor alone was solid, and the square isn't in a false patch but
   touches the true one, at a side or a corner.
9. An expedition's town scores only on your one look at it, and at most once. Nothing on the page
   wins you a second look or takes back a result.
10. An expedition's score is always the sum of its towns' points, and a best never falls.
11. Starting over gives the very same plans and landmarks.
12. Your saved choices are never changed by starting over, by an expedition, or by anything that
    follows from a link.
13. A dig after starting over is never noted. Nor, until the notes are erased, is a second dig in a
    town.
14. A link's run of towns keeps its glance until you're back at the first screen.
15. If an address has any of `town`, `floors` and `pace`, but isn't a good link, the first screen
    says that it's damaged, until you start any town. Its other parts are ignored.

## The other rules

### A round

- The clock stops while the tab is hidden.
- The drill goes on to the bottom after it meets rock. A floor has *slipped* if it was solid there.
- If just one floor slipped and it wasn't close, the verdict is "Floor N slipped". That only speaks
  of a false patch if the shaft was in one.
- After the verdict, the button on a floor's row ticks that floor alone, and a second press ticks
  them all. A floor that's alone is drawn as its plan, but a drill's first sheet is a tracing.
- The hint under the floors counts the false patches that are red. With one floor ticked it says
  that's the floor alone, and with several that leave none, that what's open joins the true patch.
- In a run of towns that you began, "Go deeper" saves the floors as your choice.
- "Send this town to a friend" copies a link to the same town at the same glance.
- In the smallest windows there's no cutaway, and the words and main button are beside the board. In
  a small or upright window, a verdict's warnings take the place of its sentence.

### Starting over

- In a single town you can press "Start over" as often as you like until the drill starts, and the
  chase says that only this shows a plan again.
- It doesn't ask first. It takes you to the dark second before floor 1, at the same glance, and each
  floor has its full time again. Your mark is gone, and the main button has the focus.
- An expedition never offers it, and nor does a single town while another tab's expedition has begun
  that very town.

### The field notes

- A dig is noted as its drill starts, in an expedition too. A town that you give up isn't noted, and
  may be dealt again. Your first dig there still counts, whatever you did on an earlier visit.
- If you started over on this visit, the verdict says that the dig isn't noted.
- Once you've drilled a town it counts as dug, even if you started over. Its link says so, and it
  isn't dealt while another of its depth is left.
- The first screen shows the answer to town 706 with 3 floors, so a dig there is never noted, though
  one in old notes stays. Its link says so, in place of whether you've dug there.
- Erasing the notes asks first, and forgets every town. Notes that show no digs have no such button.

A town's first and last floors are its early and late *parts*, or the first and last two in a town
of five or more. The notes name a part as your weakest, and mark its bar, when all of these hold:

- It has at least three slips.
- Its rate is higher than the others', both floor for floor, as the bars show it, and with each dig
  counted equally.
- Its slips pass its *fair share* by more than rule 7's margin, with nothing rounded. Its fair share
  of a dig is the number of floors that slipped, times the part's floors, divided by the town's
  floors, and that's added up over all noted digs.

Otherwise, once any floor has slipped, they say that there's no clear pattern yet.

### Expeditions

An expedition is eight different towns, all at the glance chosen at its start. The first has 3
floors, and each result sets the points and the next town's floors, which stay within 3 to 7.

| Result | Points | Next town |
|-|-|-|
| "Fresh air!" | 10 per floor | one floor more |
| "So close" | 5 per floor | the same |
| Any other miss, or a forfeit | 0 | one floor fewer |

- A result is saved as the drill starts, and shown when it stops. Other tabs show it at once.
- "Give up" forfeits the town. It has a warning above it, and doesn't ask. It's disabled until floor
  1 is lit, so that a slow second tap can't forfeit a town.
- A town that's begun but undrilled is also forfeited if you continue after a reload or from another
  tab, or if you follow a link to it. The page warns of both, and never refuses a link. Merely
  opening the page changes nothing.
- A dig in a town that was forfeited or abandoned in another tab is noted, but scores nothing.
- Between towns you can take a break, and then continue or abandon. Abandoning asks first.
- Between towns, the main button follows other tabs. If one has begun a town, it comes with the
  warning, and names the floors that follow that forfeit.
- An expedition is finished once its eighth town is drilled or forfeited. Each glance has its own
  best, which starts at 0, and only a finished expedition with a higher total replaces it.
- "Start another expedition" keeps the last one's glance. If another tab already has one under way,
  it leads to the first screen.
- Single towns, other links and erasing the notes leave the expedition and the bests alone. The town
  that's begun is only dealt as a single town if all the others are dug.

### The first screen, and what's saved

- While an expedition waits between towns, "Continue the expedition" is the main button, with the
  focus. At all other times that's "Follow the hen". This follows other tabs, so that Enter doesn't
  forfeit a town that one of them has just begun.
- The screen leaves out its three steps while an expedition is under way, and links to the last
  summary until the next one starts. A good link's first screen has no expedition on it.
- Your choices, notes, bests and one expedition are saved in the browser, and all your tabs share
  them. If the browser won't save, the game goes on, and the page says so between rounds.

## Known limits

- Rules 9 and 10 rest on the browser's storage. What it wouldn't save is lost at a reload, or when
  another tab saves. It has no lock, so of two moves that tabs make within milliseconds, one may be
  lost.
- About once in 9,000, an expedition may deal the town that another tab is marking. Drilling there
  shows the answer, and the expedition's town can still score.
- Saved notes or bests that can't be read show as empty, with no warning. Another page at the same
  origin can clash with the saved names, which are `settings`, `journal` and `expeditions`.
- The notes can be wrong both ways. A real weakness can take twenty digs or more to show. A player
  who forgets one floor at random in each of ten towns is then told of a weakest part 6 times in 100
  with three or six floors, 4 times with four or five, and twice with seven. She's likelier than
  that to see one come and go on the way.
- The hen's holes alone carry most of the hint that rule 4 allows.
- Abandoning an expedition while a town is begun leaves nothing focused.
- With forced colors, the notes' bars vanish, though their figures stay.
- It's a game for the eye. A screen reader is given each plan's rooms, but not its landmarks or
  streets, nor where the true patch was. Nobody has tried one, or listened to the sounds.

## What's proved

The proofs are about the rules and the moves. Those about what "the page" does rest on Stet's
experimental model of a page, and no proof rules out a panic or a hang.

- **Towns.** Rules 1 and 2 are checked each time a town is made, as is that no landmark stands in
  open space. It's proved that nothing that breaks them gets past that check.
- **Verdicts.** A shaft wins exactly when it's open on every floor, and the floors that are listed
  as rock are just the solid ones. One is singled out exactly when it alone was solid. That miss is
  called a false patch if it was in one, and is otherwise close just as rule 8 says.
- **The hen.** She keeps to open space, moves a cell at a time, and lands under her last hole. Her
  run depends only on that floor, the one below and where she landed, and any two floors leave a
  wrong cell open on both.
- **A round.** It takes its stages in order, and keeps its floors and glance. A plan starts with all
  of its time, and goes when that's up or you move on. Only starting over goes back, to the dark
  before floor 1, and it saves nothing. Once the drill starts, the mark can't be changed.
- **Which digs count.** A first dig is added to the notes unless it's in the example or the round
  was started over. No other dig is, and none makes them forget a town. The page only notes or
  scores a dig as a drill starts, and never in a round that's flagged as started over.
- **The notes.** Their figures are true counts, and a percentage is within half a point. A weakest
  part is named exactly when the rule above says so, and its bar is never shorter than another's.
- **Expeditions.** Points and floors follow the table, and the score is their sum. No town comes up
  twice, and one that's dug is only dealt if no other is left. As long as the browser keeps each
  move, a town scores at most once, and not after it's forfeited or abandoned, in whatever order
  tabs move. No move changes an earlier result, and a best only changes when a finished expedition
  beats it.
- **Saving.** The page only erases the notes or abandons an expedition after a yes. It saves nothing
  but the notes, your choices and an expedition's moves.
- **Links.** A link's three parts read back as they were written, and an address with any of them is
  never taken for no link. The page only counts a link as copied if the browser said so.

## What's only tested

- **The page around the proofs.** That covers all that's drawn or said, the clock, the keyboard and
  the focus. It also covers that each button makes the right move in the right town, that each drill
  is recorded with the right floors and result, and that what's saved is read back. The page tests
  play by reading the plans out of the SVG, mostly in towns of three floors and of seven.
- **The builder, and rule 5.** It finds a town for all 49,995 numbers and depths, and fingerprints
  pin every one. The hen finds a way down in each. That streets join a floor's rooms is tested in a
  sample, as are the false patches of any pile of sheets.
- **Rules 3 and 6.** Tests look for the landmarks at each stage and depth, and measure the board in
  104 windows from 320 by 256 up, and in six smaller ones.
- **Rule 4.** Where the hen lands depends on the floors above, so the proof doesn't rule out a hint.
  In 1,000 towns of each depth, tests fail if she favors the true patch over the false ones by a
  third, or goes there a quarter as often. They would miss a slighter or a different hint.
- **Rules 9 and 11 to 15 on the page.** Tests cover reloads, links, two tabs at once, full storage,
  the same plans after starting over, and building and taking apart a link. Random moves in several
  tabs are compared with plain models of an expedition and of the notes.
- **How often the notes are wrong.** A test counts every way that the ten digs above can go.

## The code

| In site/ | What it has |
|-|-|
| src/rules/ | The rules and their claims, with no vars or views. Start with town.stet |
| src/app.stet | The page, and the claims about what it may save |
| src/game.stet | Which screen is up, and the player's moves |
| src/clock.stet, runaway.stet, sheets.stet | A round's time, where the hen is, and the stack's sheets |
| src/settings.stet, notebook.stet, expeditions.stet | What's saved |
| src/views/ | The drawings and the panels, with their page tests |
| src/playing.tests, rules/sketch.tests | The helpers that tests share |
| styles/ | The style sheets. layout.css has the three layouts, which src/layout.tests measures |

Spec functions and the tests' plain models look like the code that they check. Keep them apart from
it, or one slip would change both.

The page uses Stet's look, icons, dialog, toasts and tooltips. It leaves out extra/data_table, since
the notes and the summary are charts, and the drill's log has nothing to sort or filter. It leaves
out widgets/shortcuts, since the only keys belong to the board while it has the focus.
