# Reviews

## 2027-01-09, of commit 0faae1f

Two small bugs, both while a cloth drips. No dye was made or lost, and nothing panicked.

**Tried on the built page,** in Chromium in real time, by mouse, keys and touch, at 1168 × 760 and three phone
sizes: "Skip the wait" while dripping, opening and hanging, and where the focus goes; the dragged share, with
Escape, a refusal and a drag off the canvas; double presses and a held Enter; Ctrl+Z under a dialog; two tabs on
one cloth; reloads; saved pictures; and a shelf of 62 cloths, which opens in 0.4 s.

**Tried on the rules:** 600 random sessions of 70 steps, and 400 bundles of up to 20 random shapings. No patch
lost dye, the gauge stayed within 0 to 100, and every skip gave the same dye as waiting it out.

### Bugs

1. **A cloth that finishes turning while it drips stays green on the shelf.**
   - Input: dip a flat cloth for 5 seconds, lift it, and leave it until the gauge reads "Turned blue 100%",
     which takes about 28 seconds. Open the shelf.
   - Right: the shelf shows it blue. README.md says that a cloth goes on the shelf "when it has all turned",
     and it does if you press "Skip the wait", or wait on the line.
   - Seen: the cloth is blue on the canvas, but all 16,384 patches are green on the shelf. The shelf's "Save a
     picture" gives a green cloth, and it's still green after a reload. "Dye it again" lets it turn a second time.

2. **The panel says that a cloth with no green in it is still green.**
   - Input: at 1168 × 760, dip a flat cloth, lift it, and press "Skip the wait" or wait it out.
   - Right: nothing says that it's green or turning. It has no inside, and all of it is blue.
   - Seen: "The inside is still green." is just above "Turned blue 100%", and the hint is "The outside is turning
     already." The ticket's second case, five dips to Kachi, passes through this five times.

### For the owner to decide

Each of these follows a rule that README.md gives.

- **Should a dip that's under way be lost when its cloth's shelf copy is thrown away?** With a cloth in the vat
  for dip 3, throw away its "2 dips" copy, which looks like an older cloth. Then lift it, open it and let it turn.
  The panel says "After 3 dips", but it's never shelved, and a reload loses it without asking.
- **Should a second Enter on "Skip the wait" take the next step?** The focus moves at once. Two presses 0.15 s
  apart start dip 2 of a flat cloth on the line, or shake open a dripping bundle, and Undo takes back neither.
  A held Enter and a double click are safe, though the double click leaves nothing focused.
- **Should five dips of a wad count as one?** Tie Clouds, and go five times into the vat with "Skip the wait"
  and "Put it back" between. The gauge never reaches 90%, so it ends as Kachi "After 1 dip", and the shelf says
  "1 dip". The same steps on a flat cloth count five.
