# A Valley to Knit

A page that turns a seed, a stitch count and a basket of yarn into a tubular scarf: bands of hills,
sheep and fir trees, fitted around the tube and mended stitch by stitch until no float snags.

It's written in Stet, whose pages are experimental, and has only been tried in Chromium. Nobody has
knitted one of its scarves yet.

    stet run --watch    # serves the page, with Node 22.15 or later
    stet test           # runs the tests, some of them in Chromium
    stet prove          # proves the claims

## Using it

1. Type a seed or press **New valley**. Set the stitch count, the longest float and your yarns.
2. In **Bands**, lock the ones that you like, and grow the rest again. You can also pick a band's
   motif and yarns, drag it elsewhere, or add and remove bands to change the length.
3. **Floats** shows the strands behind the work, and how they'd hang without the accents.
4. **Print pattern** gives the size, the yarn to buy, the steps and a chart for each band. The
   **Pattern** tab can put the charts in black and white, and spell the rounds out in words.

The design is saved in your browser. Changes can be undone, and **Copy link** shares all of it.

## What's proved

- **No row uses more than two colors.** Every stitch of a band is in one of its two yarns
  (scarf.stet).
- **Every repeat divides the stitch count exactly** (fit.stet, fabric.stet).
- **No float exceeds the limit, even across the join.** That holds whether a round is read as a
  ring, as on a chart, or as running on into the round above, as on the needles (mending.stet,
  whole_tube.stet). Each band begins and ends with a round in one color, so no float runs from one
  band into the next.
- **Accents go in the background whenever that's enough.** If a stitch of a motif becomes an accent,
  then any chart that changed only the background would still have a long float behind that stitch
  (background_first.stet). An accent is only added where the drawing had a float that was too long.
- **A locked band keeps its place, its motif and its colors** through a new seed, a new basket, and
  a yarn that's added or removed. It can't be restyled or removed (design.stet, band_edits.stet).

The proofs are about the stitches and the design, and about calls that return. They don't say that
the accents are as few as possible.

## What's only tested

- That the page draws those stitches. Tests read the charts back square by square, measure their
  floats, and compare them with the rounds in words and the pictures in wool.
- That every motif can be drawn for every stitch count, and where the accents are placed.
- The sizes and yarn estimates, against sums done by hand. Only the last step is proved: 10% is
  added, and meters and balls are rounded up.
- The controls, undo, saving, links, printing, and fitting a phone.

## Where the brief was silent

- A tube has 32 to 240 stitches, a basket 2 to 8 yarns, and a scarf up to 60 bands. A prime count
  gets one repeat that goes all the way round, and the page offers an easier count.
- The float limit is from 4 to 12 stitches. With 3, some drawings can't be mended at the join
  without moving their outlines.
- A round in one color doesn't carry the other yarn, so it has no floats. The pattern says to twist
  that yarn in at the marker. Filling in all of a row's background doesn't count as an accent.
- The scarf is two like halves, grafted at the neck, so that the valley stands upright on both ends.
- A locked band is still refitted to a new stitch count or limit, can still be dragged, and follows
  a yarn whose color you change by hand. Adding or removing a yarn recolors the unlocked bands.
- Estimates assume a typical gauge for the yarn's weight, and that a stitch takes four times its
  width in yarn. They count floats, tails and the fringe.

## The code

In site/src, a design (design.stet, which valley.stet grows) becomes stitches in knitting.stet: fit
a repeat, draw the motif, suggest accents, and mend. placement.stet only proposes where accents look
good, and mending.stet keeps the rules whatever it proposes. workbench.stet holds the design, and
views/ draws it.

The page uses Stet's look, icons, tabs, popover, dialog, toasts, tooltips, shortcuts, undo, sortable
list and data table. It leaves out extra/zoomable, since wide charts are cut into pieces that fit on
paper; extra/panes, since the page scrolls as a whole; and the combobox, since its lists are short
enough for a select.
