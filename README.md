# Out of the Indigo Vat

A web page for dyeing a square of cloth with indigo. You tie it, squeeze it in the vat, and shake it
open to watch the yellow-green turn blue in the air. No pattern is drawn for you. Each one comes from
how the cloth's 128 × 128 patches lie against each other.

It's written in Stet, whose pages are experimental. It has only been tried in Chromium.

    stet run --watch    # serves it at http://127.0.0.1:8080
    stet prove          # proves the claims
    stet test           # runs the tests, some of them in Chromium
    stet test --scripts # also runs those in test/, which take the page's canvases away

## How to use it

1. **Tie.** Pick a tool, and drag on the cloth. Scrunch, pinch, twist, fold or pleat it, and then bind
   it with tight bands, loose strings or wooden blocks. Or pick one of the eight samples.
2. **Dip** all of it, or drag a waterline first to dip only a part. Tap the bundle to squeeze it. "Peek inside"
   starts off, and shows where the dye has got to.
3. **Lift it out and shake it open.** On the line, drag the cloth to flap it, or press "Skip the wait".
4. **Dip it again,** tied the same way or a new way. You can save a picture of it too.

With the canvas focused, the arrow keys move a hand, in fine steps with Shift, and Space takes hold or
lets go. Escape drops a stroke, and Ctrl+Z or ⌘Z undoes a move.

It works in any window from 320 × 256 up. The canvas is at least 150 pixels each way, with the cloth's middle
uncovered, and the title and the controls may take scrolling, but never sideways.

A few things that you may run into:

- A bound cloth can't be shaped any more until its bindings are undone, and a bundle takes 20 moves.
- A bundle can be up to 300 layers thick, as the panel counts them. A scrunch, pinch, twist, fold or pleat
  that would make it thicker is refused. While a drag would be too thick, the cloth lies as it did
  before the drag. A binding is never refused for thickness.
- A bundle has to stay at least 4 patches wide. Its width is the least gap between two parallel lines, at any
  angle, that hold the middle of every patch. A shaping that would leave less is refused, unless another
  refusal applies, and its drag shows the cloth as it was. A binding is never refused for width.
- The creases of a lifted wad may stay green until it's opened. At the vat, any that show between the
  outer layers are painted with the dye of the cloth above them, so use the peek to see their own. They
  keep that until the cloth itself starts to come undone, and then fade to their own as they're uncovered.
  On the line, every patch shows its own.
- Where blue meets green, the picture rounds off the edge over a few patches. The dye itself doesn't move, and
  the peek shows it patch by patch.
- A band goes right across the cloth, however short the stroke, unless it goes around a pinched tuft. Then it holds
  only the tuft and any cloth that lies over it there. The middle of the stroke decides which: the band goes around
  a tuft that shows on the stroke's line within 8 patches of that middle, whether or not the stroke touches it.
- A patch holds one dip's worth of green at most, so a dip darkens it only as far as the last has turned.
  "Dip it again" waits until the gauge reads 90%, and then takes the focus if no other control has it.
- "Put it back" never waits. Below 90% it carries on the same dip, with its number and its squeezes, and from
  90% it starts a new one. The gauge starts from 0 at each lifting. So a wad that's put back below 90% can
  gather several dips' blue in one.
- "Tie it a new way" and "Dip it in the vat" don't wait. So a cloth that's taken down and dipped while it's
  still green counts a new dip, which may add very little blue.
- If a cloth is lifted with no wet dye in it, the panel says "No dye got in. Leave some cloth unclamped." in
  place of the gauge. Neither dip button waits, and each starts a new dip.
- While a cloth drips, the panel says that the inside is still green only if there's green that the air can't
  reach, which may be under a clamp. Otherwise it says "The air can get at all of the dye." The hint says that the
  outside is turning only while the air can reach some green.
- If the bundle on the table has three or more moves made by hand, the page asks "Undo your tying?" before a
  sample, "New cloth" or another cloth from the shelf replaces it. Moves that were undone don't count, nor do
  those that a sample or "Dip it again" made. Nothing is asked once the bundle has gone into the vat.
- A cloth goes on the shelf, in this browser, when it's lifted, when the air has turned all that it can while
  it drips, when it has all turned, and when you change to another. The shelf keeps no folds, so the browser
  asks before you leave a cloth that's tied on the table or is in the vat.
- A cloth doesn't turn on the shelf, and "Dye it again" lets it finish.
- If several tabs only let the same cloth turn, the shelf keeps one copy, with each patch as blue as it is in
  the bluest of them. If two save within a moment of each other, the later writes over the earlier, whose tab
  then puts its blue back, or throws the copy away again. So that tab has to stay open for that moment.
- If two tabs dye the same cloth, the shelf keeps both results. If you throw away the cloth that's out, it
  stays out, and stays off the shelf unless it goes into the vat again, which "Put it back" does too. One
  that another tab has in the vat just then is still shelved by that tab.
- Throwing away the copy of a cloth that's in the vat throws away that dip too.
- If the browser's graphics restart, each picture is drawn again as soon as the browser gives its canvas back.

### Skip the wait

The button is beside the "Turned blue" gauge. It does at once the turning that waiting would have done.

| Pressed while the cloth is | What happens | It's disabled when |
|-|-|-|
| Dripping | The outside turns. The inside stays green, so a wad's gauge stops short of 100%, as it would anyway | The air can reach no green |
| Coming undone | It's opened the rest of the way and hung up, and all of it turns | No green is left |
| On the line | All of it turns | No green is left |

- It isn't a dip, and it leaves the waterline, and "Move the waterline", as they are. The shelf's copy is
  brought up to date.
- It never takes the focus by itself. If it has the focus when it's disabled, by a press or by time, that goes to
  "Shake it open" at the vat, and otherwise to "Dip it again", once the cloth hangs.

### The waterline

Pick "Waterline", and drag from where the dye is to be full to where it's to end. Either point may be off the
cloth, and the drag snaps as a fold's does. The line runs through the drag's end, square to it. A new line
replaces the old, "Dip all of it" removes it, and one that leaves no patch under is refused. The panel's
"50% goes under" counts patches, and rounds up. It follows a drag, even down to 0%, and goes back to what it
said if the drag is refused or given up, or while it's still short enough to be a tap.

In the vat, a patch is in one of three places, by where its middle is, whichever layer it's in:

| Where | What happens to it |
|-|-|
| Under: short of the line | It soaks. The vat's strength rises evenly from nothing at the line to full at the drag's start, and is full beyond. A binding holds back the same share of that strength as of a full vat's |
| On the line, or up to 6 patches past it | It takes dye only from patches that it touches, and doesn't turn |
| Further out, in the air | It takes no dye. Its green turns as if it were dripping, if it's outside and isn't fully clamped. "Dye has reached" counts wet dye, so it can fall |

- The line can't be changed in the vat. While the bundle drips, "Move the waterline" takes one drag, and waits
  for another if that's refused or is only a tap. The bundle stops swaying meanwhile. Escape or a second press
  gives up. "Put it back" uses the new line, and counts dips as it always does.
- A waterline isn't a move. It counts toward neither the 20 nor "Undo your tying?", and Undo doesn't take it back.
- Making or undoing a binding keeps it, and so does a refused move. Making or undoing a shaping removes it, as
  do a sample, shaking the bundle open and changing cloths. The shelf keeps none.
- With a waterline, no binding and a shaping tool picked, the hint is "It's ready for the vat. Shaping it would
  remove the waterline."
- "Dip it again" uses the line that the cloth last went in with, and not one that was moved afterward. It sets
  its line once the tying is done, as "Dawn" and "Flowers" do, so an Undo that stops the tying leaves none.
- A waterline's drag may be as short as a patch and a half, so that one of 2 is taken though a pointer can't
  measure it exactly. Anything shorter is a tap.

## The rules that it keeps

The table is divided into cells the size of a patch. A patch *lies against* one in another layer that
covers its cell, with no cloth between them there. It's *outside* if its cell has no cloth over it or none
under it, or if there's bare table a patch and a half to one side.

A contact may go one way. A patch draws dye from one patch over it and one under it, and in bunched cloth
many lie on the same one, so about half of a wad's contacts aren't mutual.

**Dye enters a patch only from the vat or a patch touching it, and never through a fully clamped
spot.** It's proved that:

- A patch gains dye only in the vat, only if it isn't fully clamped, and only if it's outside and under the
  water, or touches an unclamped patch that has more wet dye. So a dry inner part that's walled in by clamps
  stays dry. With no waterline, bare cloth on the outside does take dye. With one, that's only tested.
- A patch touches only its neighbors in the weave, and patches that it lies against, at most 2.2 patches
  out of line.
- A patch is gripped as hard as the hardest binding grips it, and no later move loosens it. A block fully
  clamps what's inside its outline, and a tight band what it holds within its width. Which cloth a band
  holds is only tested.
- A bundle stays tied as it is from when it's dipped until it's shaken open, or changed for another cloth.

**Only patches exposed to air turn blue.** It's proved that:

- As time passes, a patch's green turns if the air can reach it, and not otherwise. The air reaches a patch that's
  outside and isn't fully clamped. During a dip, the patch must also be more than 6 patches past the waterline.
- All of an open cloth is outside and unclamped.
- Turning neither makes nor loses dye, and nothing that's done to a cloth takes blue out of it.

**Skipping the wait neither makes nor loses dye in any patch.** That's proved, and so is that:

- While the bundle drips, it turns all the green that the air can reach, and no other. After "Shake it open", it
  turns all the green there is, and hangs the cloth up to do so. On the table and during a dip it does nothing.
- It changes neither the count of dips, nor the squeezes, nor the waterline.
- The rules allow it just when it would turn some green, and one press leaves nothing more to skip.

That 30 seconds of waiting gives the same dye is only tested, on three samples. So are the button's showing and
disabling, the focus, and that the picture, the peek, the panel and the shelf keep up.

**If you never press it, every cloth dyes and turns as it did before.** The compiler checks that only the part
of the page that has the button can skip the wait. That the pace is the same is only tested: three samples are
compared, patch for patch, with what the old program gave partway through turning.

**No patch more than 6 patches past the waterline gains dye, and nothing under the water turns blue.** Both
are proved of every moment of a dip, with any number of squeezes, and so is that the line can't change in the
vat. Measuring how far a patch is from the line, which is done to a billionth of a patch, is only tested.

**With no waterline, every cloth dyes exactly as it did before there were any.** It's proved that each moment
in the vat then follows a copy of the old formula. That the cloth is tied as before, and its threads are as
thirsty, is only tested: the six older samples are compared, patch for patch, with what the old program gave.

**A waterline isn't a move.** It's proved that:

- Setting one changes nothing else. It's refused just when no patch would go under, and then the old one stays.
- Making or undoing a binding keeps it, and so does a refused move. Making or undoing a shaping removes it.
- A cloth that's opening or on the line has none.

**Unfolding returns every patch to its original row and column, with its color.** It's proved that:

- Taking back a move gives the very bundle that there was before it. That Undo takes back just one move, and that
  a shaken bundle comes all the way open by itself, are only tested.
- A cloth with no moves left has every patch in its own row and column, and only such a cloth is hung up.
- Only the passing of time and "Skip the wait" change a patch's dye. Tying, undoing, following a sample, dipping,
  lifting and taking down never do.

**However you shape it, the bundle is never more than 300 layers thick, or less than 4 patches wide.** It's
proved that no bundle is counted as thicker or measured as narrower, even during a drag, and that no binding is
refused for either. The counting and the measuring are only tested. The count leaves out a layer that's stretched
too thin to have a patch there, so a wad can have more: one that's counted as 262 has 325 with those.

**"Dip it again" never takes a cloth whose last dip is less than 90% turned.** It's proved that it starts no dip
while over a tenth of the wet dye that the cloth was lifted with is still green. That it does work from 90% is
only tested. It's proved too that "Put it back" always works, and starts a new dip from 90% and never sooner.
You can still take a green cloth down, and dip it from the table.

**A refused move or a canceled question leaves your tying just as it was.** It's proved that a refused move
leaves the bundle, its dye and its moves as they were. When the question is asked, and that canceling it
changes nothing, are only tested, for every button at the table.

**Layers keep their order.** A move divides the cloth into sheets, such as the two sides of a fold, and stacks
them. It's proved that they land in the order that the move gives, and that each keeps its own layers in order,
or in reverse where it's flipped.

**Letting a cloth turn never takes blue out of its copy on the shelf, and neither makes nor loses dye there.** It's
proved that, when a cloth's dye is merged into its copy's, no patch of the copy loses blue or changes its amount of
dye, and that a patch with the same amount in both ends up as blue as the bluer. It's proved too that a dripping
cloth counts as finished just when the air can reach no green. That it's shelved then, that a save goes through
that merge, the packing of the dye, and the mending of two saves that cross, are only tested.

**The words fit the cloth.** It's proved that the sentences chosen for a dripping cloth say "is turning" just when
the air can reach some green, and "still green" just when there's some that it can't. It's proved too that, with a
waterline, a shaping tool's own hint is never chosen. The rest of the wording, and that the page shows it, are only
tested.

### Where the proofs stop

They're about the rules (`Studio` and what it calls), the shelf's merge and the choice of words, and not the
buttons or the drawing. They follow one cloth until it's changed for another, and the compiler checks that only
"New cloth" and the shelf do that. They say nothing of a step that crashes. These are **only tested:**

- **Which cells a patch covers, and that no contact is missed.** After any kind of shaping, the contacts
  and the outside are compared with a search of every patch, and with the cloth as an unbroken surface,
  creases and all.
- **Where a move sends each patch, in which sheet, and whether it's flipped.** A scrunch, a twist and a
  pinch are held up to the way that their threads run. The tests let 3% of patches and 8% of contacts
  disagree, since tucks waver and have edges.
- Where a stroke puts a band or a block, how far a point is from one, how its grip eases off, that a string
  never clamps fully, that no contact reaches across a tight band, and that no band passes through cloth.
- That a move is taken when it should be, and that a shaping that moves nothing is refused.
- That a move is taken if it leaves exactly 300 layers, or a width of exactly 4 at any angle, and that any other
  refusal comes first. The width is compared with a search of every two points.
- The fade's strength, how a binding weakens it, that dye wicks past the line at all, how fast cloth turns
  that stands clear of the vat, and the share that goes under, during a drag too. So is which line a sample or
  "Dip it again" sets, that "Dip all of it" removes it, and that another cloth has none.
- That dye seeps inward at all, and fades as it goes. The proofs say only where it may not go. Squeezing
  pumps it deeper, and more blue looks darker.
- A cloth comes off the shelf as it went on. Two tabs don't write over each other's dips, a failed save
  leaves the older copy, a reload asks first or keeps the dye, and a cloth that's thrown away stays off.
- That the controls call the right method of the studio, and don't replace it. Page tests read back the
  figures and the canvas's pixels.
- That nothing covers the cloth's middle, the title or a control, in 19 sizes of window, and that the pictures
  come back after the graphics restart.
- **The picture.** At least 90% of the cloth that the rules have on top is drawn on top, in the samples and
  a twice-twisted wad. Much covered cloth is drawn beside it, which is most of that wad's face. It's proved
  that the dye chosen for such a patch at the vat is an outer patch's, or its own if it's clamped, and
  tested that it comes from just above. How it fades as the bundle opens is only tested, as are the rounded
  edges and the drawing of the waterline.

The bubbles, the ripples and the scenery were only looked at.

## The code

It's all in site/src, apart from the scripts in test/.

| Where | What |
|-|-|
| rules/ | Plain values and functions. Start with cloth.stet, which has the first three rules, and dye.stet. What touches what is in layers.stet, what goes under is in waterline.stet, and the limits on layers and width are in moves.stet |
| picture/ | How the cloth looks and moves, with no browser in it. painter.stet runs as Wasm |
| canvas/ | The calls that draw on the 2D canvas |
| workshop.stet, shelf.stet | The page's state |
| app.stet and the rest | The views |

It uses Stet's look, icons, dialog, toasts and shortcuts. It leaves extra/undo, because a bundle
already keeps its earlier shapes in order to be opened, and an undo mustn't bring back earlier dye.
It leaves tabs, because the steps come in order and can't be chosen.
