# Out of the Indigo Vat

This is a web page for anyone who's curious about dyeing with indigo. You tie a square of cloth, squeeze it in the
vat, and shake it open to watch the yellow-green turn blue in the air. No pattern is drawn for you. Each one comes
from how the cloth's 128 × 128 patches lie against each other.

It's written in Stet, whose pages are experimental, and it has only been tried in Chromium. To start it, run this,
and open http://127.0.0.1:8080.

    stet run --watch

## Dye a first cloth

1. Press **Moons**, one of the eight samples. The page pleats the cloth twice and clamps a disc on it, and the
   panel says "3 moves, 9 layers thick".
2. Press **Dip it in the vat**. The panel says "In the vat" and "Dip 1, 0 squeezes". Leave it for five seconds.
3. Press **Lift it out**. The panel says "Dripping", and the outside starts to turn blue.
4. Press **Skip the wait**. The gauge stops at "Turned blue 53%", because the air can't reach the inside.
5. Press **Shake it open**, and then **Skip the wait** again. The cloth hangs on the line, with blue creases and
   white moons. The panel says "Indigo", "Turned blue 100%" and "After 1 dip", and marks the shade Hanada.

The cloth is now on your shelf, and you can save a picture of it. "Dip it again" makes it darker, and "Tie it a new
way" lays a second pattern over the first. To tie one yourself, pick a tool and drag on the cloth.

## The rules

### Tying

A *move* is one drag with one tool. It's either a *shaping*, which is a scrunch, pinch, twist, fold or pleat, or a
*binding*, which is a tight band, a loose string or a wooden block.

- A bundle takes 20 moves, and a bound one can't be shaped until its bindings are undone.
- A shaping is refused if it would leave the bundle more than 300 layers thick, as the panel counts them. If no other
  refusal applies, it's also refused if it would leave the bundle less than 4 patches wide. The width is the least
  gap between two parallel lines, at any angle, that hold the middle of every patch. A binding is never refused for
  thickness or width.
- A shaping that would move nothing is refused. A refused move leaves your tying just as it was, and while a drag
  would be refused, the cloth lies as it did before.
- Layers keep their order. A shaping divides the cloth into sheets, such as the two sides of a fold, and stacks them.
  Each sheet keeps its own layers in order, or in reverse where it's flipped.
- A block fully clamps what's inside its outline, a band fully clamps what it holds within its width, and a string
  never clamps fully. A patch is gripped as hard as the hardest binding grips it, and no later move loosens it.
- A band goes right across the cloth, however short the stroke, unless it goes around a pinched tuft. It goes around
  a tuft that shows on the stroke's line within 8 patches of the stroke's middle, whether or not the stroke touches
  it. Then it holds only the tuft, and any cloth that lies over it there.
- Undo takes back one move. Undoing or opening a bundle returns every patch to its original row and column, with its
  color.
- If the bundle on the table has three or more moves made by hand, the page asks "Undo your tying?" before a sample,
  "New cloth" or another cloth from the shelf replaces it, and canceling changes nothing. Moves that were undone
  don't count, nor do those that a sample or "Dip it again" made. Nothing is asked once it has gone into the vat.

### Soaking

The table is divided into cells the size of a patch. A patch *touches* its neighbors in the weave, and a patch in
another layer that covers its cell, if there's no cloth between them there. It draws dye from one patch over it and
one under it, and in bunched cloth many lie on the same one, so about half of a wad's contacts go only one way. A
patch is *outside* if its cell has no cloth over it or none under it, or if there's bare table a patch and a half
to one side.

- Dye enters a patch only from the vat or a patch touching it, and never through a fully clamped spot. It comes from
  the vat if the patch is outside and under the water, and from another patch if that has more wet dye.
- Dye fades as it seeps inward. Tapping the bundle squeezes it, which pumps the dye deeper.
- A bundle stays tied as it is from when it's dipped until it's shaken open, or changed for another cloth.
- If a cloth is lifted with no wet dye in it, the panel says "No dye got in. Leave some cloth unclamped." in place of
  the gauge.

### The waterline

A waterline dips only a part of the bundle. Pick "Waterline", and drag from where the dye is to be full to where
it's to end. The line runs through the drag's end, square to it. Either point may be off the cloth, and the drag
snaps as a fold's does. A drag under a patch and a half is a tap, so that one of 2 is taken though a pointer can't
measure it exactly.

In the vat, a patch is in one of three places, by where its middle is, whichever layer it's in.

| Where the patch is | What happens to it |
|-|-|
| Short of the line | It's under the water, where it soaks and doesn't turn. The vat's strength rises evenly from nothing at the line to full at the drag's start, and is full beyond. A binding holds back the same share of that strength as of a full vat's. |
| On the line, or up to 6 patches past it | It takes dye only from patches that it touches, and doesn't turn. |
| Further out | It takes no dye, and turns as if it were dripping. "Dye has reached" counts wet dye, so it can fall. |

- A new line replaces the old, but one that leaves no patch under is refused, and the old one stays.
- The panel's "50% goes under" counts patches, and rounds up. It follows a drag, even down to 0%. It goes back to
  what it said if the drag is refused or given up, or while the drag is still short enough to be a tap.
- A waterline isn't a move. It counts toward neither the 20 nor "Undo your tying?", and Undo doesn't take it back.
- "Dip all of it" removes the line. So do making or undoing a shaping, picking a sample, shaking the bundle open and
  changing cloths. Making or undoing a binding keeps it, and so does a refused move.
- With a waterline, no binding and a shaping tool picked, the hint is "It's ready for the vat. Shaping it would remove
  the waterline."
- The line can't be changed in the vat. While the bundle drips, "Move the waterline" holds it still and takes one
  drag, or waits for another if that's refused or is only a tap. Escape or a second press gives up. "Put it back"
  uses the new line.
- "Dip it again" uses the line that the cloth last went in with, and not one that was moved afterward. Like Dawn and
  Flowers, it sets its line once the tying is done, so an Undo that stops the tying leaves none.

### Turning blue

- Only patches exposed to air turn blue. Those are the ones that are outside and aren't fully clamped, unless they're
  under the water or within 6 patches of it. So a wad's creases may stay green until it's opened, and all of an
  open cloth turns. On the line, you can drag the cloth to flap it, which turns it sooner.
- Turning neither makes nor loses dye in any patch, and nothing that's done to a cloth takes blue out of it.
- While a cloth drips, the panel says that the inside is still green only if there's green that the air can't reach,
  which may be under a clamp. Otherwise it says "The air can get at all of the dye." The hint says that the outside
  is turning only while the air can reach some green.
- "Skip the wait" does at once the turning that waiting would have done. While the bundle drips, it turns the green
  that the air can reach. After "Shake it open", it opens the cloth the rest of the way, hangs it up and turns all of
  it. It's disabled when it would turn nothing, and isn't offered on the table or in the vat.
- A skip isn't a dip. It leaves the squeezes, the waterline and "Move the waterline" as they are.

### Dipping again

A patch holds one dip's worth of green at most, so a dip darkens it only as far as the last has turned. The "Turned
blue" gauge shows how far that is, and starts from 0 at each lifting. A cloth that took no dye counts as fully turned.

- "Dip it again" ties the cloth as it was and starts a new dip, but it waits until the gauge reads 90%.
- "Put it back" never waits. From 90% it starts a new dip, and below that it carries on the same one, with its number
  and its squeezes. So a wad can gather several dips' blue in one.
- "Tie it a new way" and "Dip it in the vat" never wait. So a cloth that's taken down and dipped while it's still
  green counts a new dip, which may add very little blue.

### The shelf

- A cloth goes on the shelf, in this browser, when it's lifted, when the air has turned all that it can while it
  drips, when it has all turned, and when you change to another. Turning that was skipped counts too. A save that
  fails leaves the older copy.
- The shelf keeps no folds and no waterline. The browser asks before you leave a cloth that's tied on the table or is
  in the vat.
- A cloth comes off the shelf as it went on. It doesn't turn there, and "Dye it again" lets it finish.
- A copy whose dye is damaged says "This one can't be read.", and can only be thrown away.
- If you throw away the cloth that's out, it stays out, and any dip that it's in is thrown away too. It stays off the
  shelf until it next goes into the vat, which includes "Put it back". A cloth that another tab has in the vat just
  then is still shelved by that tab.
- If two tabs dye the same cloth, the shelf keeps both results. If several only let it turn, the shelf keeps one copy,
  with each patch as blue as it is in the bluest of them. So turning never takes blue out of a copy, and neither
  makes nor loses dye there.
- If two tabs save within a moment of each other, the later writes over the earlier. The earlier tab then puts its
  blue back, or throws the copy away again, so it has to stay open for that moment.

### The picture

- "Peek inside" starts off. It shows the cloth as if it were laid flat, with each patch's own dye.
- At the vat, creases that show between the outer layers are painted with the dye of the cloth above them. They keep
  that until the cloth itself starts to come undone, and then fade to their own as they're uncovered. On the line,
  every patch shows its own.
- Where blue meets green, the picture rounds off the edge over a few patches. The dye itself doesn't move, and the
  peek doesn't round it.
- If the browser's graphics restart, each picture is drawn again as soon as the browser gives its canvas back.

### Keys, focus and windows

- With the canvas focused, the arrow keys move a hand, in fine steps with Shift. Space or Enter takes hold or lets
  go. Escape drops a stroke, and Ctrl+Z or ⌘Z is Undo.
- "Dip it again" takes the focus when it's ready, if no other control has it.
- "Skip the wait" never takes the focus by itself. If it has the focus when a press or time disables it, the focus
  goes to "Shake it open" at the vat, and otherwise to "Dip it again", once the cloth hangs.
- The page works in any window from 320 × 256 up. The canvas is at least 150 pixels each way, with the cloth's middle
  uncovered. The title and the controls may take scrolling, but never sideways.

## What's proved, and what's only tested

    stet prove          # proves the claims
    stet test           # runs the tests, some of them in Chromium
    stet test --scripts # also runs those in test/, which take the page's canvases away

The proofs are about `Studio` and what it calls, the shelf's merge and the choice of words. They don't cover the
buttons or the drawing, and they say nothing of a step that crashes. They follow one cloth until it's changed for
another. The compiler checks that only "New cloth" and the shelf change cloths, and that only the part of the page
that has the button can skip the wait.

**Tying.** It's proved that:

- No bundle is counted as too thick or measured as too narrow, even during a drag, and no binding is refused for either.
- A refused move leaves the bundle and its dye alone, and taking back a move gives the very bundle before it.
- Sheets land in the order that the move gives, and keep their own layers in order.
- Blocks and bands clamp fully where the rules say, the hardest grip holds, and no move loosens it.
- A cloth with no moves left has every patch in its own row and column, and only such a cloth is hung up.

The counting and the measuring are only tested, at the exact limits too. The count leaves out a layer that's
stretched too thin to have a patch there, so a wad that's counted as 262 has 325 with those. Where a move sends each
patch, in which sheet and which way up, is only tested. A scrunch, a twist and a pinch are held up to the way that
their threads run, and up to 3% of patches and 8% of contacts may disagree, since tucks waver and have edges.

Tests alone cover where a binding lands, which cloth it holds, how far a patch is from it, how its grip eases off,
that a string never clamps fully, and that no band passes through cloth or has a contact across it. They also cover
which moves are taken, which refusal comes first, that Undo takes back just one, that a shaken bundle opens by itself,
and "Undo your tying?".

**Soaking and the waterline.** It's proved that:

- A patch gains dye only as the rules allow, so a dry inner part that's walled in by clamps stays dry. Patches in
  different layers touch only if they're at most 2.2 patches out of line.
- With no waterline, bare cloth on the outside does take dye, and each moment of soaking follows a formula that's
  written out apart from the code.
- With any number of squeezes, no patch more than 6 past the line gains dye, and no other turns blue in the vat.
- A dipped bundle stays tied, and its line can't change in the vat.
- Setting a line changes nothing else, and is refused just when no patch would go under. Moves, refusals, Undo and
  opening keep or remove it as the rules say.

Which cells a patch covers, and that no contact is missed, are only tested, against a search of every patch and
against the cloth as an unbroken surface. So is that dye seeps inward at all, fades, and goes deeper with squeezing.
Hashes of every patch's dye, in six samples with no waterline, pin down their tying and their threads' thirst.

Tests alone cover the rest of the waterline. That's a patch's distance from it, which is measured to a billionth of a
patch, the fade, the wicking, the share that goes under, and which line a sample, a button or another cloth leaves.

**Turning and dipping again.** It's proved that:

- As time passes, a patch's green turns just when it's exposed, and all of an open cloth is.
- Only time and a skip change a patch's dye. Turning keeps its amount, and nothing takes blue out.
- A skip turns just the green that the rules say, leaves the dips, the squeezes and the waterline alone, and is
  allowed just when it would turn some. One press is enough.
- "Dip it again" starts no dip below 90%. "Put it back" always works, and starts a new dip from 90% and never sooner.
- The words chosen for a dripping cloth say "is turning" and "still green" just when the rules say. With a waterline,
  a shaping tool's own hint is never chosen.

That "Dip it again" does work from 90% is only tested. So is that a skip gives the same dye as 30 seconds of waiting,
in three samples. Hashes of three partly turned samples pin down the pace at the vat, on the line and on the table.

**The shelf.** It's proved that a merge takes no blue from any patch of a copy and changes no patch's amount of dye,
and that a patch with the same amount in both ends up as blue as the bluer. It's proved too that a dripping cloth
counts as finished just when the air can reach no green, and that a skip always finishes a cloth. The shelf's other
rules are only tested, as are the packing of the dye, and that a save goes through that merge.

**The page.** It's proved that the dye chosen for a covered patch at the vat is an outer patch's, or its own if it's
clamped. The rest of the picture is only tested. At least 90% of the cloth that the rules have on top is drawn on top,
in the samples and a twice-twisted wad, though covered cloth that's drawn beside it is most of that wad's face.

Page tests read back the words, the figures, the focus and the pixels, to check that each control does its job. They
try 19 sizes of window, and a restart of the graphics. The bubbles, the ripples and the scenery were only looked at.

## Where the code is

The styles are in site/style.css, which ends with the three layouts. The rest is in site/src, apart from the scripts
in test/.

| Where | What it has |
|-|-|
| rules/ | These are plain values and functions. Start with cloth.stet and dye.stet, and then studio.stet, which takes a cloth through its round. What touches what is in layers.stet, what goes under is in waterline.stet, and the limits on layers and width are in moves.stet. |
| picture/ | This is how the cloth looks and moves, with no browser in it. painter.stet runs as Wasm. |
| canvas/ | These are the calls that draw on the 2D canvas. |
| workshop.stet | This holds the cloth that's out, and what the hand is doing to it. |
| shelving.stet, shelf.stet | The first decides when a cloth is shelved, and the second stores the copies. |
| app.stet and the rest | These are the views and their words. |

Each .tests file is beside the code that it tests. The page's tests share helpers.tests, and those of the rules and
the picture share rules/helpers.tests.

The page uses Stet's look, icons, dialog, toasts and shortcuts. It leaves extra/undo, because a bundle already keeps
its earlier shapes in order to be opened, and an undo mustn't bring back earlier dye. It leaves tabs, because the
steps come in order and can't be chosen.
