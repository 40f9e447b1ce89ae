# Reviews

## 2027-01-09, at 6790884

**One bug was found.** This review looked where the one below didn't, on the built site in Chromium.
Phones, zoom and display settings were emulated.

- Windows smaller than the tests', 300% and 400% zoom, large fonts, turning a phone in the chase,
  forced colors and reduced motion.
- All 45,000 towns that can be dealt, against a separate model. Each keeps rules 1 and 2, and no two
  are alike. The last plan's largest, smallest, most central or outermost room does about as well
  as chance.
- A clipboard that really refuses, a site on plain HTTP, a script that loads late, and Back in the
  chase after "Field notes".
- A round by keyboard alone, what a screen reader is given in the chase, and when the sounds start.
  With the processor slowed ten times, each 3 s glance was within 0.1 s.
- A question left open while another tab plays on, and 1,320 random moves in three tabs. The page
  raised no error, no result changed, and no best fell.

### The bug

**In a narrow window that's wider than it's tall, the plan shrinks to a speck or isn't drawn.** A
phone in split screen has such a window, and so does a laptop at 400% zoom.

- **Input:** open `?town=4540&floors=3&pace=trot` in a window of 360 by 320, press "Follow the hen",
  and wait for floor 1.
- **The right answer:** a plan that she can read and mark. Rule 6 says "A plan is seen whole", and
  names no smallest window. There's room, since 360 by 361 gives a plan 118 pixels wide.
- **What it did:** the plan is 15 pixels wide, and a square to mark is just over 1 pixel. The glance
  runs out as usual, with no warning.

| Window | Such as | The plan's width, in CSS pixels |
|-|-|-|
| 412 by 360 | half of a large phone | 48, where 412 by 413 gives 164 |
| 390 by 340 | half of a middling phone | 34 |
| 360 by 320 | half of a small phone | 15 |
| 341 by 162 | 1366 by 650 at 400% | none is drawn |
| 320 by 256 | 1280 by 1024 at 400% | none is drawn |

In the last two there's no board to mark either, and a click on the middle of the link's "Follow the
hen" does nothing, though Enter works. All five are outside the windows that README.md says are
tested.

### For the owner to decide

The six in the review below are still open. These were seen too, the likeliest to matter first.

1. **The holes alone are most of the hen's hint (rule 4).** The last plan's room that lies under the
   most holes holds the answer 45% of the time with three floors, and 40% with four, where chance is
   25%. Rule 4 allows her runs' 51% because recalling them is remembering the floors, but this takes
   only two or three squares and the last plan.
2. **Another page at the same origin can share the saved names.** They're plain `settings`,
   `journal` and `expeditions`, whatever folder the site is in. With another page's `settings` and
   `journal` there, one dig and "Go deeper" replaced both without a word. A copy of each was kept.
3. **A slow second tap can forfeit a town.** At 667 by 320, "Give up" appears where "Start an
   expedition" was. A second tap after 0.35 s is dropped, but one after 0.6 s forfeits town 1.
4. **Abandoning while a town is begun leaves nothing focused.** Start an expedition, reload, and
   abandon it. Enter then does nothing. After abandoning between towns, it follows the hen.
5. **With forced colors, the notes' three bars vanish.** Their figures stay.

## 2027-01-09, at ccede29

**No bug was found.** All of this was tried on the built site in Chromium, mostly with its clock
sped up.

- 70 towns of 3 to 7 floors, a quarter of them started over, and 400 random sets of notes. Rules 1
  and 2, the verdicts, the noted digs, the bars and the weakest part all matched a separate model.
- A perfect expedition, forfeits, breaks and reloads. A second tab that continues while the first is
  away and comes Back, and a link to the town that's begun.
- Double clicks, double taps and a held Enter, where another button takes the first one's place.
- Whether the plan is whole after each way into a town, in 16 windows from 320 by 450 up.
- A glance in real time and in a hidden tab. Odd links, and the site in a subfolder.
- Storage that's full, blocked or cut short. With 49,994 digs noted, a load took about 0.3 s.

### For the owner to decide

Each of these was seen, and looks deliberate or is a gap that README.md names. The likeliest to
matter come first.

1. **A dig can be noted after she has seen the answer.** Follow the link to town 4540 with 3 floors,
   start over, and miss at J7. The true patch is shown. Follow the link again and dig at K8: the
   notes hold one clear dig, though they say "Only your first dig in a town counts". The ticket asks
   that a later visit be noted. Should that go for a town whose answer she has seen?
2. **A link can change her saved floors.** With 3 floors and 10 s chosen, follow a link to town 4321
   with 7 floors and 3 s, miss, and press "Try another town". Her choices are now 7 floors and 10 s,
   which is neither what she chose nor what she was sent. README.md doesn't mention it.
3. **A damaged link says nothing.** `?town=4540&floors=3&pace=trot.`, with a sentence's full stop,
   opens the usual first screen. Its "Follow the hen" deals a random town, which she may take for
   her friend's.
4. **With storage full, a reload takes back a miss (rule 9).** Clear town 1, fill the storage, miss
   town 2, and reload. The first screen offers town 2 again, with 4 floors and no forfeit. The
   verdict did warn that the expedition couldn't be saved.
5. **An expedition can score a town whose answer she has seen (rule 9).** Start town 4540 over and
   dig it, and an expedition may still deal it, for 30 points. Likewise, if it deals the town that
   another tab is marking, drilling there shows the answer and forfeits nothing. Each is about 1
   chance in 9,000, so I forced them by filling the notes.
6. **Notes or bests that can't be read vanish without a word.** With both saved texts cut short by
   hand, the page showed empty notes and bests of 0, and no warning. It kept a copy of each text in
   storage, but offers no way back to it.
