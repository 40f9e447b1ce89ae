# Dig Straight Down

A memory game. A hen has bolted down through a buried town, and you get one glance at the plan of
each floor as you follow her. Back on the surface, overlay the plans in your head and mark the one
place where an air shaft would meet a room on every floor. The plans then stack like tracing paper
as the drill goes down.

- Choose 3 to 7 floors, and a glance of 10, 6 or 3 seconds.
- Mark a square by clicking it, or with the arrow keys. Enter starts the drill.
- Afterward, untick a floor to lift its sheet and see the false patch that it ruled out.
- The field notes show whether early, middle or late floors slip from your memory. They're kept in
  your browser.
- "Send this town to a friend" copies a link to the same town at the same pace.

It's written in Stet, whose pages are experimental. It has only been tried in Chromium.

    stet run --watch    # serves it at http://127.0.0.1:8080
    stet test           # runs the tests, some of them in Chromium
    stet prove          # proves the claims
    stet release        # writes the site to site/dist

## The rules that it keeps

1. Exactly one connected patch of cells is open on every level, and all of it is in a room on
   every level. Cells that only meet at a corner aren't connected.
2. Leaving out any one floor creates at least one false patch. That's a separate patch, and not
   just a wider edge on the true one.
3. Every plan of a town is shown at the same scale and with the same landmarks.

Where the brief was silent:

- A street is open space, but a shaft that wins never goes through one.
- The drill goes on to the bottom after it meets rock, so that every floor gets a verdict. A floor
  has *slipped* if the shaft met rock on it.
- The first and last floors are early and late, or the first and last two in a town of five or
  more. The notes name a weakest part once it has three slips, and a higher rate than the others.
  The rate has to be higher both floor for floor, as the bars show it, and with each dig counted
  equally. That describes your digs so far, and isn't a statistical test.
- A dig is noted when the drill starts. A town that you give up, or dig again, isn't noted.
- The clock stops while the tab is hidden.
- A town is built from its number and depth, so a change to the builder changes where old links go.

## What's proved

- **Every town keeps rules 1 and 2,** and has no landmark in open space. These are checked each time
  a town is made, and it's proved that nothing that breaks them gets past that check. That the
  builder always finds a town that passes is tested, for all 49,995 of them.
- **A shaft wins exactly when it's open on every floor.** The floors that are listed as rock are
  just those that are solid there, and one floor is singled out only if it alone was solid.
- **A round takes its stages in order,** and never goes back to a floor or skips one. A glance ends
  when its time is up or you move on, and the mark can't change once the drill has started.
  Measuring the time is only tested.
- **A second dig in a town doesn't change the journal,** and a first one is added to its end.
- **Every depth has early, middle and late floors,** with as many early ones as late.

## What's only tested

- Rule 3. A town has one list of landmarks, and one view draws the frame round every plan. Tests
  compare the landmarks and the board's box on the screen from one stage to the next.
- All that's drawn and said. The page tests play by reading the plans out of the SVG, and check the
  stack, the false patches, the cutaway, the drill's log and the notes against them.
- Telling a false patch from a near miss, and the notes' sums and their choice of a weakest part.
- That streets join all of a floor's rooms, and that the hen keeps to open space.
- Links, saved choices, the keyboard, two tabs at once, and the layout at four sizes of window.

Nobody has listened to the sounds or tried a screen reader. A test only checks that the browser
accepts the sounds of a round.

## The code

| In site/ | What it has |
|-|-|
| src/rules/ | The rules and their claims, with no vars or views. Start with town.stet |
| src/game.stet, settings.stet, notebook.stet | The state of a round, and what's saved |
| src/views/ | The drawings and the panels, with their page tests |
| styles/ | The style sheets, on top of Stet's look |

The page uses Stet's look, icons, dialog and toasts. It leaves out extra/data_table, since the notes
are charts and the drill's log is a list in the order of the floors, with nothing to sort or filter.
It leaves out widgets/shortcuts, since the only keys belong to the board while it has the focus.
