# Reviews

## 2027-01-09, of commit 0faae1f

Two small bugs, both while a cloth drips. No dye was made or lost, and nothing panicked.

**Tried on the built page,** in Chromium in real time, by mouse, keys and touch, at 1168 × 760 and three phone
sizes: "Skip the wait" while dripping, opening and hanging, and where the focus goes; the dragged share, with
Escape, a refusal and a drag off the canvas; double presses and a held Enter; Ctrl+Z under a dialog; two tabs on
one cloth; reloads; saved pictures; and a shelf of 62 cloths, which opens in 0.4 s.

**Tried on the rules:** 600 random sessions of 70 steps, and 400 bundles of up to 20 random shapings. No patch
lost dye, the gauge stayed within 0 to 100, and every skip gave the same dye as waiting it out.

### Bugs

1. **A cloth that finishes turning while it drips stays green on the shelf.**
   - Input: dip a flat cloth for 5 seconds, lift it, and leave it until the gauge reads "Turned blue 100%",
     which takes about 28 seconds. Open the shelf.
   - Right: the shelf shows it blue. README.md says that a cloth goes on the shelf "when it has all turned",
     and it does if you press "Skip the wait", or wait on the line.
   - Seen: the cloth is blue on the canvas, but all 16,384 patches are green on the shelf. The shelf's "Save a
     picture" gives a green cloth, and it's still green after a reload. "Dye it again" lets it turn a second time.

2. **The panel says that a cloth with no green in it is still green.**
   - Input: at 1168 × 760, dip a flat cloth, lift it, and press "Skip the wait" or wait it out.
   - Right: nothing says that it's green or turning. It has no inside, and all of it is blue.
   - Seen: "The inside is still green." is just above "Turned blue 100%", and the hint is "The outside is turning
     already." The ticket's second case, five dips to Kachi, passes through this five times.

### For the owner to decide

Each of these follows a rule that README.md gives.

- **Should a dip that's under way be lost when its cloth's shelf copy is thrown away?** With a cloth in the vat
  for dip 3, throw away its "2 dips" copy, which looks like an older cloth. Then lift it, open it and let it turn.
  The panel says "After 3 dips", but it's never shelved, and a reload loses it without asking.
- **Should a second Enter on "Skip the wait" take the next step?** The focus moves at once. Two presses 0.15 s
  apart start dip 2 of a flat cloth on the line, or shake open a dripping bundle, and Undo takes back neither.
  A held Enter and a double click are safe, though the double click leaves nothing focused.
- **Should five dips of a wad count as one?** Tie Clouds, and go five times into the vat with "Skip the wait"
  and "Put it back" between. The gauge never reaches 90%, so it ends as Kachi "After 1 dip", and the shelf says
  "1 dip". The same steps on a flat cloth count five.

## 2027-01-09, a second look, of commit 27a3eb2

Three more small bugs. No dye was made or lost, and nothing panicked. The code hasn't changed since the review
above, so its two bugs are still open.

**Tried on the built page,** in Chromium in real time, where that review didn't look:

- Storage that's blocked or full. The page says so, and a reload asks first. Once enough old cloths are thrown
  away, the new one is saved. A shelf of 501 cloths opens in 1.3 s.
- Windows from 320 × 256 to 2560 × 1080, phones on their sides, dark mode and forced colors.
- A frozen tab, leaving and coming Back, a reset of the graphics, and a second tab that only lets a cloth turn.
- Double clicks and taps on "Dip it in the vat", "Lift it out" and "Tie it a new way", and opening the shelf
  in the middle of a touch drag. None did any harm.
- A 102-layer wad with all 20 moves, dipped four times, once with 300 squeezes. No frame took over 0.2 s, and
  memory stayed near 100 MB. With the processor slowed six times, Whirlpool takes 51 s to open and turn.

### Bugs

1. **In a small window that's wider than it's tall, there's no cloth to see.**
   - Input: open the page at 360 × 340, about half of a phone's split screen, or at 320 × 256, which is
     1280 × 1024 zoomed to 400%.
   - Right: the cloth shows and can be tied, as it does at 390 × 400. It's what the page is for.
   - Seen: the canvas is 0 pixels wide. The hint covers the first column of tools, and "New cloth" and "Shelf"
     cover the title. At 390 × 380 the canvas is 22 pixels wide.

2. **A finished blue cloth goes back to green on the shelf, if an older tab still has it.**
   - Input: in one tab, dip Clouds for 5 seconds, lift it, and leave it dripping. In a second tab, take it off the
     shelf with "Dye it again", and wait 25 seconds, until the shelf shows no green. In the first, press "New cloth".
   - Right: the shelf still has the blue cloth. README.md says that "nothing that's done to a cloth takes blue
     out of it", and that the shelf keeps both tabs' results.
   - Seen: the shelf's only copy is green again, in about 11,500 of its 16,384 patches, and nothing says why.

3. **After the browser's graphics are reset, the table and the samples stay blank.**
   - Input: with accelerated canvases, pick Moons and let it settle. Then restart the browser's graphics process,
     as a driver's reset would. I used DevTools' `Browser.crashGpuProcess`.
   - Right: the pictures come back, since the browser restores each canvas and tells the page.
   - Seen: 8 seconds later the stage is plain brown, with no cloth, and all eight samples are empty squares. Undo
     brings back the stage, with the tying intact, but not the samples.

### For the owner to decide

- **Should the middle of a stroke decide whether a band goes around a tuft?** At 1168 × 760, pinch from pixel
  (400, 380) to (540, 380). A band from (480, 340) to (480, 600) crosses the tuft, yet goes right across the
  cloth. One from (480, 420) to (480, 450) never touches the tuft, yet is tied around it, and not where it was
  drawn. README.md would have you expect the opposite of each. The drag does show what you'll get.
- **Should a dip that lets no dye in say so, if the cloth was still green?** Dip a flat cloth, open it, and take
  it down at once. Clamp a disc over all of it, dip it and lift it. The vat says "Dye has reached 100%". Then the
  gauge stays at "Turned blue 0%" with "Skip the wait" disabled, and the hint is "The outside is turning already."
  README.md promises "No dye got in" only for a cloth with no wet dye in it.
