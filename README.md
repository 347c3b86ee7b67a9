# Out of the Indigo Vat

A web page for dyeing a square of cloth with indigo. You tie it, squeeze it in the vat, and shake it
open to watch the yellow-green turn blue in the air. No pattern is drawn for you. Each one comes from
how the cloth's 128 × 128 patches lie against each other.

It's written in Stet, whose pages are experimental. It has only been tried in Chromium.

    stet run --watch    # serves it at http://127.0.0.1:8080
    stet prove          # proves the claims
    stet test           # runs the tests, some of them in Chromium

## How to use it

1. **Tie.** Pick a tool, and drag on the cloth. Scrunch, pinch, twist, fold or pleat it, and then bind
   it with tight bands, loose strings or wooden blocks. Or pick one of the six samples.
2. **Dip.** Tap the bundle to squeeze it. "Peek inside" shows where the dye has got to.
3. **Lift it out and shake it open.** On the line, drag the cloth to flap it.
4. **Dip it again,** tied the same way or a new way. You can save a picture of it too.

With the canvas focused, the arrow keys move a hand and Space takes hold or lets go. Escape drops a
stroke, and Ctrl+Z or ⌘Z undoes a move.

A few things that you may run into:

- A bound cloth can't be shaped any more until its bindings are undone, and a bundle takes 20 moves.
- A bundle can be up to 300 layers thick, as the panel counts them. A scrunch, pinch, twist, fold or pleat
  that would make it thicker is refused. While a drag would be too thick, the cloth lies as it did
  before the drag. A binding is never refused for thickness.
- The creases of a lifted wad may stay green until it's opened, even where you can see them.
- A band goes right across the cloth, however short the stroke. On a pinched tuft, it holds only that.
- A patch holds one dip's worth of green at most, so a dip darkens it only as far as the last has turned.
- A cloth goes on the shelf, in this browser, when it has all turned or you change to another. A reload
  loses the folds, and any dye that isn't on the shelf yet.

## The rules that it keeps

**Dye enters a patch only from the vat or a patch touching it, and never through a fully clamped
spot.** It's proved that a patch gains dye only in the vat, only if it isn't fully clamped, and only if
it's on the outside or touches an unclamped patch that has more wet dye. So a dry inner part that's walled
in by clamps stays dry, which is proved too, as is that bare cloth on the outside does take dye.
Patches that touch are proved to be neighbors in the weave, or else to have passed the check
`overlap`, which asks for different layers at the same place.

**Only patches exposed to air turn blue.** It's proved that a patch turns exactly when it has green
dye, is out of the vat, is on the outside and isn't fully clamped. Turning neither makes nor loses
dye, and nothing that's done to a cloth takes blue out of it.

**Unfolding returns every patch to its original row and column, with its color.** It's proved that
tying and untying change no patch's dye, that each untying takes off one move, that a cloth with no
moves left has every patch in its own row and column, and that only such a cloth is hung up.

**However you shape it, the bundle is never more than 300 layers thick.** It's proved that no bundle is
thicker, and nor is any shape that's worked out for a drag, since each one's layers are counted as it's
made. It's proved too that a binding is never refused as too thick.

**A refused move changes nothing.** It's proved that it leaves the bundle, its dye and its moves as they were.

Those proofs go by each patch's contacts, and by the count of layers under it. **Working those out is
only tested:** where a move sends each patch, finding all the layers that touch and counting them, which
patches are outside, and which ones a band or a block clamps. So are these:

- Squeezing pumps the dye deeper, and more blue looks darker.
- A move that leaves exactly 300 layers is taken, and which refusal is shown when several apply.
- A cloth comes off the shelf as it went on.
- The controls, the figures and the picture. Page tests read back the canvas's pixels.

The bubbles, the ripples and the scenery were only looked at.

## The code

It's all in site/src.

| Where | What |
|-|-|
| rules/ | Plain values and functions. Start with cloth.stet, which has the first three rules, and dye.stet. The limit on layers is in moves.stet |
| picture/ | How the cloth looks and moves, with no browser in it. painter.stet runs as Wasm |
| canvas/ | The calls that draw on the 2D canvas |
| workshop.stet, shelf.stet | The page's state |
| app.stet and the rest | The views |

It uses Stet's look, icons, dialog, toasts and shortcuts. It leaves extra/undo, because a bundle
already keeps its earlier shapes in order to be opened, and an undo mustn't bring back earlier dye.
It leaves tabs, because the steps come in order and can't be chosen.
