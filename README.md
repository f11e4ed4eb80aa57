# A Valley to Knit

A page that turns a seed, a stitch count and a basket of yarn into a tubular scarf: bands of hills,
sheep and fir trees, fitted around the tube and mended stitch by stitch until no float snags.

It's written in Stet, whose pages are experimental, and has only been tried in Chromium. Nobody has
knitted one of its scarves yet.

    stet run --watch       # serves the page, with Node 22.15 or later
    stet test --scripts    # runs the tests, some of them in Chromium
    stet prove             # proves the claims

## The owner's rules

- **You can tell the two yarns apart on every chart.** A band that's marked "Low contrast" is charted
  in black and white, key included, with a line that says why. The pictures in wool keep their
  colors. A transparent color in a link or a saved design is taken as opaque.
- **Adding or removing a yarn never changes a band that didn't use it.** **Recolor** picks the
  unlocked bands' yarns afresh, and never changes a locked band, a motif, a style or the basket.
- **Choosing one of a band's yarns leaves its other yarn alone, unless that's the one that you end
  on,** which swaps the two. With the list closed, the keys give what picking their last yarn directly
  would.
- **Spaces at the seed's ends change no band.** Any other change to it regrows the unlocked bands.
  A hand edit doesn't lock a band.
- **One design is saved, and it never goes without a word.** If it can't be read, a notice says so
  until you dismiss it or change the design. Before a link replaces it, the page warns that this
  happens in every tab, and that it may be gone for good unless you copy a link to it first. Undo
  brings it back straight afterwards, but not after a reload or a change in another tab.
- **A link that's opened just after a crash may give way to your recovered design,** with no
  question. If so, open the link again.
- **The browser's own Print takes a count that's typed but not entered,** as **Print pattern** does.
  While a link's question is open, it gives your own pattern, and leaves the question open.
- **The printed table of yarn keeps a word of up to 12 letters whole,** with every column on the paper.
  The picture beside it shrinks if it has to.
- **Undo in a number's field never changes anything but that field.** There, Undo and Redo, by keys
  or menu, act on your typing in it, or do nothing once you've typed in another. Anywhere else, the
  browser's own Undo and Redo commands, as in its Edit menu, do nothing.
- **Accents never fill in all of a round's background,** since the outline matters more. So a round
  that's nearly all motif, such as the foot of a hill, gets its accents in the motif.
- **A tube has 32 to 240 stitches, and the float limit is from 4 to 12.**
- **Every size and yarn figure follows your swatch.** You may give your stitches and rounds to 10 cm,
  from 10 to 50 in halves, and the meters in a ball, from 10 to 2,000. A blank field shows and uses
  the weight's typical figure, and yours stay when the weight changes. The pattern says which are
  yours. No chart changes.
- **What you have of a yarn, plus the balls that you're told to buy, covers its estimate.** You may
  give 0 to 9,999 m for each. A yarn is short by whatever its estimate, spare included, exceeds that,
  and one that's left blank is never short. An amount outlasts a new name or color, and goes when its
  yarn is removed or replaced by a ready-made basket.
- **Make my yarn last never leaves you shorter of any yarn.** It changes only the yarns of unlocked
  bands that use a short one, and never picks a pair of low contrast. **It looks at one band at a
  time,** and stops when nothing is short, or when no such change to a single band would cut a
  shortfall. So a yarn may stay short although changing several bands together would have helped.
- **Fit to length brings each half within three rounds of half your length,** which is from 60 to
  250 cm without the fringe. It adds or removes unlocked bands, and those that stay keep their order,
  motifs, styles and yarns. Lengthening keeps every band, unless the limit of 60 is in the way. New
  scenes go where they belong in the climb, with borders among them, and shortening thins the whole
  valley. It refuses, and changes no band, only when locked bands make the length impossible.
- **Neither button removes a locked band, or changes its motif, style or yarns,** though it may get a
  new number. Each is one step of Undo. No other edit refits the length or makes the yarn last.
- **Three buttons let a press go by after a refused number.** If you go straight from any refused
  number to **Fit to length**, **Make my yarn last** or **Print pattern**, by pointer or by Tab, that
  press does nothing, and the refusal still shows. A second press uses the figures then shown, and a
  good number needs only one.
- **Your swatch, amounts and length are saved, linked, undone and printed as the stitch count is.**
  Any of them can be cleared, and older saves and links open with them blank.
- **Face the other way makes a band its mirror image,** accents and all, with the same repeat, rounds
  and yarns. You still read its chart from right to left. The word "turned" stands by its name in
  Bands and on its chart. Turning it back gives exactly the chart that you had, turning one band
  changes no other, and a locked band never changes the way that it faces.
- **Your float limit outranks the mirror.** Each round runs on into the next at the join, and rounds
  that are backwards meet there differently. Each float that the exact mirror would make too long
  across the join gets one more accent in the repeat to break it. If that float is only too long
  because of an accent in the background, that accent moves instead. Every other round is exactly
  backwards. This happens in about half of all repeats, and can shift an estimate a little.
- **A band stays turned until it's regrown or gets another motif.** New bands aren't turned. Each turn
  is one step of Undo, and is saved and linked. Older saves and links open with no band turned, and
  with the charts that they had.

## Using it

1. Type a seed or press **New valley**. Set the stitch count, the longest float and your yarns.
2. In **Bands**, lock the ones that you like, and grow the rest again. You can also pick a band's
   motif and yarns, have it face the other way, drag it elsewhere, or add and remove bands.
3. If you like, open **Your swatch** to give your gauge and ball, **Your length** to fit the scarf to
   it, and **Yarn you have** to see what's short and make it last.
4. **Floats** shows the strands behind the work, and how they'd hang without the accents.
5. **Print pattern** gives the size, the yarn to buy, the steps and a chart for each band. The
   **Pattern** tab can put the charts in black and white, and spell the rounds out in words.

The design is saved in your browser. Changes can be undone, and **Copy link** shares all of it.
Ctrl+Z is the page's Undo, even in the seed. In a number's field it only takes back your typing.

## What's proved

- **No row uses more than two colors.** Every stitch of a band is in one of its two yarns
  (scarf.stet).
- **Every repeat divides the stitch count exactly** (fit.stet, fabric.stet).
- **No float exceeds the limit, even across the join.** That holds whether a round is read as a
  ring, as on a chart, or as running on into the round above, as on the needles (mending.stet,
  whole_tube.stet). A round in one color is taken to carry no yarn. Each band begins and ends with
  one, so no float runs along a round from one band into the next. A resting yarn would still hang
  up the tube, so the pattern says to twist it in or cut it. That's only tested.
- **Accents go in the background whenever that's enough.** A stitch of a motif only becomes an accent
  if no change to the background, short of filling in a whole round, could break the long float behind
  it (background_first.stet). For a turned band, that's checked on every call. In a band that isn't
  turned, an accent is only added where the drawing had a float that was too long. In its round an
  accent is always a lone stitch, and never at a motif's edge (mending.stet).
- **Each band is the one that you designed.** It has the motif, yarns and colors of the design's band
  in that place, your stitch count and your limit. Its stitches are that motif's drawing, mirrored if
  it's turned, apart from the accents (scarf.stet, knitting.stet). Making the drawing is only tested.
- **A turned band is the exact mirror image whenever that keeps to your limit.** Otherwise only its
  accents differ. It may gain some, even inside the motif, and only loses one that would itself be part
  of a long float (turning.stet, knitting.stet). That it gains at most one for each long float, and
  that the rounds away from those floats are exactly backwards, is only tested.
- **Turning a band changes no other's stitches, and turning it back restores its own**
  (turning_back.stet). A band stays turned through every other edit, until it gets another motif or a
  new seed regrows it. Nothing but the switch turns a band, so new ones aren't turned (design.stet).
- **A chart is laid out from those stitches.** Its pieces cover the repeat once, each square has its
  own stitch's yarn, and just the accents have rings (charting.stet). Turning that layout into SVG
  is only tested.
- **A chart's two colors have a contrast of at least 2.5 to 1.** They're its yarns' own, unless those
  have less or you ask for black and white (charting.stet). That measure ignores opacity, but a
  design that's read from text has only opaque yarns (design.stet). That links and storage are read
  that way, and keep their colors otherwise, is only tested.
- **No edit changes your stitch count, limit, yarn weight, swatch, ball, length or seed,** but the
  one that sets it (design.stet).
- **A locked band can't be restyled, turned or removed,** even by **Recolor**, **Make my yarn last**
  or **Fit to length**. It keeps its place unless you move or remove a band or fit the length, and its
  colors unless you edit one of its yarns (design.stet). Its chart still changes with your stitch
  count and limit.
- **Adding a yarn changes no band, and removing one changes only those that used it.** A removal is
  refused, and changes nothing, just if the yarn is in a locked band or is one of the last two
  (design.stet).
- **An edit does its job.** Locking, restyling, trying another motif, adding, removing and moving
  act on that band, and leave the others as they were. A new seed regrows the unlocked bands, and
  changes none if it differs only in the spaces at its ends. A new basket, or a yarn that's added,
  removed or edited, changes those yarns and no motif. **Recolor** changes no motif or style, nor the
  basket (design.stet, band_edits.stet). Which motifs and yarns get picked is only tested.
- **Every yarn in the scarf is on the list to buy.** Its meters cover four widths for each stitch
  that's counted, with 10% to spare. What you have and the balls to buy hold those meters, and one
  ball fewer wouldn't (estimate.stet). The gauge and ball are yours wherever you've given them, and a
  typical ball's length is roughly in step with its weight's gauge (gauge.stet). Counting the
  stitches, floats, tails, cast-on, graft and fringe is only tested, and so is that the page passes
  your gauge to the estimate.
- **Make my yarn last never leaves you shorter of any yarn,** by that same estimate. It changes only
  the yarns of unlocked bands that used a short one, to a pair with a contrast of at least 2.5 to 1.
  When it stops, no such change to one band would cut a shortfall without adding to another
  (thrift.stet). What the page then says is only tested.
- **Fit to length leaves each half within three rounds of half your length, or refuses and changes
  nothing.** The bands that stay are untouched and in order, and a scarf that fits doesn't change. One
  that's too short loses no band, if adding the tallest bands up to the limit of 60 would be enough
  (length.stet, gauge.stet, scarf.stet). That a shortened scarf is short enough is checked on every
  call. A length is only refused if no scarf with your locked bands could have it, which relies on a
  test that no band has over 19 rounds. That it always finds an answer, and that the valley still looks
  grown, is only tested.
- **No control fits the length, makes your yarn last or prints** without first finding that the press
  didn't come straight from a refused number (app.stet). Noticing such a press is only tested, and so
  is that the others go ahead.

The proofs cover the design, the stitches and the chart's layout. Apart from that last one, they don't
cover what a button or a key does. They don't promise that a step finishes without an error. Undo, a
link and another tab replace the whole design, so the rules about edits don't apply to them.

The accents aren't always as few as possible. A few in the background could be left out, and a turned
band keeps its mirrored accents even where it no longer needs them, which is occasionally in the motif.

## What's checked as the page runs

- A design from a link or from the browser's storage is refused if its stitch count, limit, number
  of bands, swatch, ball, length or an amount is out of range, if two bands share an id, or if a band
  hasn't two of the basket's yarns.
- A shortened valley is checked on every call not to be too long still, or the page panics.
- A drawing has to be as wide as its repeat in every row, with no accents yet, or the page panics.
- Each accent in a turned band's motif has to be on a float that the drawing makes too long, or the
  page panics. Tests try every repeat that you can get, and none does.

## What's only tested

- That the page draws those stitches. Tests read the charts back square by square, with their rings
  and colors, measure their floats, and compare them with the rounds in words and the pictures in
  wool.
- That every motif can be drawn whole and knitted, for every stitch count and every limit, facing
  either way. All of those repeats are tried. Where the accents are placed is tested on examples.
- The sizes, the yarn estimates and the printed steps, against figures worked out by hand, and
  the meters against a model that knits every step. The gauges and ball lengths are typical ones,
  and haven't been checked against real yarn.
- That following the charts leaves just each one's two yarns attached.
- That a control makes its own edit and no other, and that a link carries all of a design. That an
  amount outlasts a yarn's new name or color, and that older saves and links open.
- That the browser's Undo and Redo change nothing but the number that you're in, after typing in each
  field. The tests send the Edit menu's commands through DevTools, and don't use a real menu.
- That the keys in a band's lists of yarn give what a direct pick would, on long random runs.
- That the printed table keeps its words and columns at the widths of A4 and Letter, and that a
  question, a form or a notice that's open changes nothing in the PDF.
- Where new bands go and which are thinned out, on valleys grown from many seeds.
- Undo, saving, the notice of an unreadable design, printing, the view of the floats, and fitting a
  phone. Two things have only been tried by hand: that a design outlasts a crash of the browser, and
  that Chromium redraws a count that's still being typed in time for its PDF.

## Where the brief was silent

- A basket has 2 to 8 yarns, and a scarf up to 60 bands. A prime stitch count gets one repeat that
  goes all the way round, and the page offers an easier count.
- With a float limit of 3, some drawings couldn't be mended at the join without moving their
  outlines.
- A round in one color doesn't carry the other yarn, so it has no floats. The pattern says to twist
  that yarn in at the marker on every round, and to cut one that the next chart doesn't use.
- The scarf is two like halves, grafted at the neck, so that the valley stands upright on both ends.
- A locked band is still refitted to a new stitch count or limit, can still be dragged, and follows
  a yarn whose color you change by hand.
- A band that loses one yarn has both picked afresh. **Recolor** goes by the seed, the motifs and the
  basket, so a second press changes nothing, and the page says so.
- A dismissed notice stays dismissed after a reload. A link opens without asking in place of a design
  that can't be read, and the notice stays up.
- Estimates assume that a stitch takes four times its width in yarn. They count floats, tails, the
  fringe, and a round for each cast-on and the graft.
- Only the three buttons that act on your figures let a press go by after a refused number. Others,
  such as **New valley** and **Copy link**, still do their jobs. You've gone straight to a button if
  you've pressed and typed nothing on the way, however many Tabs it took. A blank count is refused too.
- Each yarn that the keys pass in a band's list is one step of Undo. If you leave the list on a swap,
  the swap stays.
- Arrowing through the Motif list resets the style and the turn, even if you end where you began.
- If Undo locks a band while its form is open, most of the form looks enabled but does nothing.
- If your save is damaged and an earlier version's is showing, a first edit that gives exactly the
  first valley is lost on a reload.
- Digits can't be dragged out of a number's field, since the browser would undo both fields together.
- Your swatch, length and amounts are folded away until you open them or they have figures. The
  pattern's table only shows what you have once a yarn in it has an amount. On a phone, that takes the
  place of the stitches.
- A ready-made basket clears the amount of every yarn that no locked band uses, even if it brings the
  same yarn back.
- **Make my yarn last** takes the largest saving first, so that few bands change. It may swap a band's
  two yarns, and may use more of one that you've left blank.
- Shortening keeps the bottom band and the highest scene if there's room for them. It adds a band
  where no removals alone would reach the length with those two kept. At the limit of 60, lengthening
  swaps as few bands as it can, the shortest first, so the new ones are mostly tall firs.
- A phone has no room for names in **Bands**, so "turned" stands on the corner of the band's picture.
- **Add a band** still puts any motif on top, and **Fit to length** doesn't move it into the climb.

## The code

In site/src, a design (design.stet, which valley.stet grows) becomes stitches in knitting.stet: fit
a repeat, draw the motif, suggest accents, and mend. turning.stet mirrors the result for a turned
band, and mends its new join. placement.stet only proposes where accents look good, and mending.stet
keeps the rules whatever it proposes. In the same way, climb.stet and thinning.stet only propose
which bands come and go, and length.stet keeps the rules. thrift.stet makes the yarn last,
charting.stet lays out a chart, workbench.stet holds the design, and views/ draws it. The
scripts in test/ drive Chromium for what Stet's test tabs can't do: the browser's Undo, and printing.

The page uses Stet's look, icons, tabs, popover, dialog, toasts, tooltips, shortcuts, undo, sortable
list and data table. It leaves out extra/zoomable, since wide charts are cut into pieces that fit on
paper; extra/panes, since the page scrolls as a whole; and the combobox, since its lists are short
enough for a select.
