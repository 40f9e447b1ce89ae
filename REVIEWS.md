# Reviews

## 2027-01-09, at ccede29

**No bug was found.** All of this was tried on the built site in Chromium, mostly with its clock
sped up.

- 70 towns of 3 to 7 floors, a quarter of them started over, and 400 random sets of notes. Rules 1
  and 2, the verdicts, the noted digs, the bars and the weakest part all matched a separate model.
- A perfect expedition, forfeits, breaks and reloads. A second tab that continues while the first is
  away and comes Back, and a link to the town that's begun.
- Double clicks, double taps and a held Enter, where another button takes the first one's place.
- Whether the plan is whole after each way into a town, in 16 windows from 320 by 450 up.
- A glance in real time and in a hidden tab. Odd links, and the site in a subfolder.
- Storage that's full, blocked or cut short. With 49,994 digs noted, a load took about 0.3 s.

### For the owner to decide

Each of these was seen, and looks deliberate or is a gap that README.md names. The likeliest to
matter come first.

1. **A dig can be noted after she has seen the answer.** Follow the link to town 4540 with 3 floors,
   start over, and miss at J7. The true patch is shown. Follow the link again and dig at K8: the
   notes hold one clear dig, though they say "Only your first dig in a town counts". The ticket asks
   that a later visit be noted. Should that go for a town whose answer she has seen?
2. **A link can change her saved floors.** With 3 floors and 10 s chosen, follow a link to town 4321
   with 7 floors and 3 s, miss, and press "Try another town". Her choices are now 7 floors and 10 s,
   which is neither what she chose nor what she was sent. README.md doesn't mention it.
3. **A damaged link says nothing.** `?town=4540&floors=3&pace=trot.`, with a sentence's full stop,
   opens the usual first screen. Its "Follow the hen" deals a random town, which she may take for
   her friend's.
4. **With storage full, a reload takes back a miss (rule 9).** Clear town 1, fill the storage, miss
   town 2, and reload. The first screen offers town 2 again, with 4 floors and no forfeit. The
   verdict did warn that the expedition couldn't be saved.
5. **An expedition can score a town whose answer she has seen (rule 9).** Start town 4540 over and
   dig it, and an expedition may still deal it, for 30 points. Likewise, if it deals the town that
   another tab is marking, drilling there shows the answer and forfeits nothing. Each is about 1
   chance in 9,000, so I forced them by filling the notes.
6. **Notes or bests that can't be read vanish without a word.** With both saved texts cut short by
   hand, the page showed empty notes and bests of 0, and no warning. It kept a copy of each text in
   storage, but offers no way back to it.
