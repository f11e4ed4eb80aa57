# A Valley to Knit

This page designs a tubular scarf in stranded colorwork. You give it a word, a stitch count and a basket
of yarn, and it grows bands of hills, sheep and fir trees that fit around the tube. The unused yarn
trails behind the work in strands called floats, so the page adds small accent stitches wherever one
would be long enough to snag. Then it prints the charts, the steps and the yarn to buy.

It's written in Stet, whose pages are experimental, and it has only been tried in Chromium. Nobody has
knitted one of its scarves yet.

## Print a scarf

You need Stet, and Node 22.15 or later. Run `stet run` in this folder, and open http://127.0.0.1:8080.
On a first visit, the page shows the first valley, which is Eskdale.

1. Replace the **Seed** with `Wasdale`, and a new valley grows.
2. Type `120` in **Stitches around**.
3. Open **Your length**, type `180`, and press **Fit to length**. The page says "The scarf is now 178 cm
   (70 in), with 22 bands."
4. Open the **Pattern** tab. It has you cast on 120 stitches with yarn B, Midnight, of which you'll need
   287 m, or 3 balls.
5. Press **Print pattern**.

To make a scarf your own, lock the bands that you like in **Bands**, and press **New valley** to grow
the rest again. A band's pencil opens its form, where you can choose its motif, style and yarns, have it
face the other way, or remove it. You can drag a band elsewhere, and **Add a band** puts any motif on
top. **Your swatch** takes your gauge, and **Yarn you have** shows what you're short of.

The **Floats** tab shows the strands behind the work, and how they'd hang without the accents. The
**Pattern** tab can put the charts in black and white, and spell the rounds out in words. Your design is
saved in your browser, and **Copy link** shares all of it.

## What's proved, and what's only tested

It's proved for every design that its charts keep the brief's promises: two colors in a row, repeats
that go round exactly, and no float over your limit. So are the main rules for edits, locks, turning,
yarn and length. Each rule below that's proved is marked **Proved**, and names its files. The other
rules are only tested. Where one is "checked on every call", the page panics if it doesn't hold.

The proofs cover the design, its stitches and the layout of a chart. They don't promise that a step
finishes without an error, so tests draw, knit and turn every repeat that you can get. Apart from one
rule about refused numbers, they don't cover what the page draws, or what a button or a key does. Tests
check that each control makes its own edit and no other, and that the page fits a phone. They read the
charts back square by square, measure their floats, and compare them with the rounds in words and the
pictures in wool. Two things have only been tried by hand: that a design outlasts a crash of the
browser, and that Chromium redraws a count that's still being typed in time for its PDF.

## The rules

### Stitches and floats

- **Proved.** No row uses more than two colors, since a band has only two yarns (scarf.stet).
- **Proved.** Every repeat divides the stitch count exactly (fit.stet, fabric.stet).
- **Proved.** No float exceeds your limit, even across the join, whether a round is read as a ring or as
  running on into the round above. A round in one color is taken to carry no yarn. Each band begins and
  ends with one, so no float runs on into the next band (mending.stet, whole_tube.stet).
- **Proved.** Accents go in the background whenever that's enough, but never fill in all of a round's
  background. So a round that's nearly all motif, such as the foot of a hill, gets its accents in the
  motif (background_first.stet). For a turned band, this is checked on every call.
- **Proved.** In its round, an accent is always a lone stitch, and never at a motif's edge. A band that
  isn't turned only has accents where its drawing had too long a float (mending.stet).
- **Proved.** Each band has the motif, yarns, colors, stitch count and limit that you chose. Apart from
  the accents, its stitches are that motif's drawing, mirrored if it's turned (scarf.stet).
- Making the drawing and placing the accents are only tested. That a drawing is as wide as its repeat,
  and has no accents yet, is checked on every call.
- A prime stitch count gets one repeat that goes all the way round, and the page offers an easier count.

### Bands and yarns

Undo, a link and another tab replace the whole design, so no rule about edits applies to them.

- **Proved.** No edit changes your stitch count, limit, yarn weight, swatch, ball, length or seed,
  except the one that sets it (design.stet).
- **Proved.** Locking, restyling, trying another motif, adding, removing and moving act on that band,
  and leave the others as they were. Editing a band doesn't lock it (band_edits.stet).
- **Proved.** No edit restyles, turns or removes a locked band, not even **Recolor**, **Make my yarn
  last** or **Fit to length**. It keeps its place unless you drag or remove a band or fit the length,
  and its colors unless you edit one of its yarns. Its chart still follows your count and limit
  (design.stet).
- **Proved.** A new seed regrows the unlocked bands, but spaces at its ends change none. **Recolor**
  picks their yarns afresh, and changes no motif or style, nor the basket (design.stet).
- **Proved.** A new basket, or a yarn that's added, removed or edited, changes those yarns and no motif.
  Adding a yarn changes no band, and removing one changes only those that used it. A removal is refused
  just if the yarn is in a locked band or is one of the last two (design.stet).
- A scarf has up to 60 bands, and a basket has 2 to 8 yarns.
- Which motifs and yarns get picked is only tested. A band that loses one yarn has both picked afresh.
  **Recolor** goes by the seed, the motifs and the basket, so a second press changes nothing, and says
  so.
- Choosing one of a band's yarns leaves its other yarn alone, unless that's the one that you end on,
  which swaps the two for good. With the list closed, the keys give what picking their last yarn would.
- Arrowing through the Motif list resets the style and the turn, even if you end where you began.

### Facing the other way

- **Proved.** A turned band is its exact mirror image, with the same repeat, rounds and yarns, whenever
  that keeps to your limit. Otherwise only its accents differ. It may gain some, even inside the motif,
  and only loses one that would itself be part of a long float (turning.stet, knitting.stet).
- **Proved.** Turning a band changes no other's stitches, and turning it back restores its own
  (turning_back.stet). It stays turned until it gets another motif or a new seed regrows it. Only the
  switch turns a band, so new ones aren't turned (design.stet).
- Rounds that are backwards meet differently at the join, so about half of all repeats aren't exact
  mirrors. Each float that would be too long there gets one more accent in the repeat, unless an accent
  in the background causes it, which then moves. Every other round is exactly backwards. This can shift
  an estimate a little.
- The word "turned" stands by the band's name on its chart and in **Bands**, or on the corner of its
  picture on a phone.

### Your swatch and your yarn

- **Proved.** The gauge and the ball are yours wherever you've given them, and otherwise typical for the
  weight. A typical ball's length is roughly in step with its weight's gauge (gauge.stet).
- **Proved.** Every yarn in the scarf is on the list to buy. Its meters allow four times a stitch's
  width for each stitch that's counted, with 10% to spare. What you have and the balls to buy cover
  those meters, and one ball fewer wouldn't (estimate.stet).
- **Proved.** **Make my yarn last** never leaves you shorter of any yarn. It changes only the yarns of
  bands that use a short one, and never picks a pair of low contrast. It stops when no such change to
  one band would cut a shortfall without adding to another (thrift.stet).
- That button takes the largest saving first, and then says what's still short. It may swap a band's two
  yarns, or use more of one that you've left blank. No other edit makes the yarn last.
- Every size and yarn figure follows your swatch, and no chart does. A blank field shows the typical
  figure, and the pattern says which figures are yours.
- An estimate counts the stitches, floats, tails and fringe, and a round for each cast-on and the graft.
  Tests compare it with figures worked out by hand, and with a model that knits every step.
- A yarn is short by whatever its estimate exceeds your amount, and one that's blank is never short.
- An amount outlasts its yarn's new name or color, and goes when the yarn is removed. A ready-made
  basket clears the amount of every yarn that no locked band uses, even if it brings that yarn back.

### Your length

- **Proved.** **Fit to length** brings each half within three rounds of half your length, without the
  fringe (length.stet, gauge.stet). That a shortened scarf is short enough is checked on every call.
- **Proved.** It adds or removes bands, and those that stay are untouched and in order. A scarf that
  fits doesn't change, and a short one loses no band unless the limit of 60 is in the way even of the
  tallest bands (length.stet).
- **Proved.** It refuses, and changes nothing, only if no scarf with your locked bands could have that
  length (length.stet). That relies on a test that no band has over 19 rounds.
- It finds an answer for every other length. No other edit refits the length.
- New scenes go where they belong in the climb, with borders among them. At the limit of 60, as few
  bands as possible give way, the shortest first, so the new ones are mostly tall firs.
- Shortening thins the whole valley, and keeps the bottom band and the highest scene if there's room. It
  adds a band where no removals alone would reach the length with those two kept.

### Numbers

- A tube has 32 to 240 stitches. The float limit is from 4 to 12, since with 3 some drawings couldn't be
  mended at the join without moving their outlines.
- You may give your stitches and rounds to 10 cm, from 10 to 50 in halves; a ball of 10 to 2,000 m; a
  length of 60 to 250 cm; and 0 to 9,999 m of each yarn. Any of these can be cleared, and they're folded
  away until you open them or they have figures.
- Any other number is refused, as is a blank stitch count, and the old one is put back.
- Just three buttons let a press go by if you come straight from a refused number: **Fit to length**,
  **Make my yarn last** and **Print pattern**. The refusal still shows, and a second press uses the
  figures then shown. You've come straight, by pointer or by any number of Tabs, if you've pressed and
  typed nothing on the way.
- **Proved.** No control does those three jobs without first finding that its press didn't follow a
  refusal (app.stet). Noticing such a press is only tested, and so is that other presses go ahead.

### Undo

- Every change to the design can be undone. A press of a button or a switch is one step, and so is an
  entry in a field. Each yarn that the arrows pass in a band's list is a step too.
- Ctrl+Z is the page's Undo, even in the seed. The browser's own Undo and Redo, as in its Edit menu, do
  nothing. The tests send those through DevTools, and don't use a real menu.
- A number's field is the exception. There the keys and the menu act only on your typing in it, or do
  nothing once you've typed in another. Its digits can't be dragged out, since the browser would then
  undo both fields together.
- Undo brings back a design that a link has replaced, but not after a reload or a change in another tab.

### Saves and links

- **Proved.** A design that's read from text has only opaque yarns (design.stet). That saves and links
  are read that way, with a transparent color taken as opaque and the others kept, is only tested.
- One design is saved, and it never goes without a word. If it can't be read, a notice says so until you
  dismiss it or change the design. A dismissed notice stays dismissed after a reload.
- A save or a link is refused if a number or its count of bands is out of range, if two bands share an
  id, or if a band hasn't two of the basket's yarns.
- Before a link replaces your design, the page warns that this happens in every tab, and that yours may
  be gone for good unless you copy a link to it first. A link opens without asking in place of a design
  that can't be read, and the notice stays up.
- Older saves and links open with the charts that they had, your figures blank, and no band turned.

### Charts and printing

- **Proved.** A chart's pieces cover the repeat once. Read from right to left, each square has its own
  stitch's yarn, and just the accents have rings (charting.stet).
- **Proved.** A chart's two colors have a contrast of at least 2.5 to 1. They're its yarns' own, unless
  those have less or you ask for black and white (charting.stet).
- A band whose yarns have less is marked "Low contrast". Its chart and key are in black and white, with
  a line that says why, and the pictures in wool keep their colors.
- The scarf is two like halves, grafted at the neck, so that the valley stands upright on both ends.
- The pattern says to twist in a resting yarn at the marker on every round in one color, and to cut one
  that the next chart doesn't use. That leaves just each chart's two yarns attached.
- The table of yarn shows what you have once a yarn in it has an amount, in place of the stitches on a
  phone. On A4 and Letter it keeps every column, and words of up to 12 letters stay whole. The picture
  beside it shrinks if it has to.
- The browser's own Print takes a number that's typed but not entered, as **Print pattern** does. An
  open form, notice or link's question changes nothing on paper, and the question stays open.

## Limits

- The typical gauges and ball lengths haven't been checked against real yarn.
- The accents aren't always as few as possible. A few in the background could be left out, and a turned
  band keeps mirrored ones that it no longer needs, occasionally in the motif.
- **Make my yarn last** looks at one band at a time, so a yarn may stay short although changing several
  together would have helped.
- If Undo locks a band while its form is open, most of the form looks enabled but does nothing.
- A link that's opened just after a crash may give way to your recovered design, with no question. If
  so, open the link again.
- If your save is damaged and an earlier version's is showing, a first edit that gives exactly the first
  valley is lost on a reload.

## The code

    stet run --watch       # serves the page, and takes each edit
    stet test --scripts    # runs the tests, some of them in Chromium
    stet prove             # proves the claims

The code is in site/src. valley.stet grows a design (design.stet), and knitting.stet turns each band
into stitches: it fits a repeat, draws the motif, suggests accents and mends. turning.stet mirrors the
result, and mends its new join. placement.stet only proposes where accents look good, and mending.stet
keeps the rules whatever it proposes. In the same way, climb.stet and thinning.stet only propose which
bands come and go, and length.stet keeps the rules. thrift.stet makes the yarn last, and charting.stet
lays out a chart.

workbench.stet holds the design and its Undo. saves.stet keeps it in the browser, notice.stet says when
it can't be read, and sharing.stet puts it in a link. current_scarf.stet has its stitches and figures,
which views/ draws.

A file's tests are beside it, and the helpers that they share are in helpers/. Spec functions and the
tests' slow models look like the code that they check, and are kept apart from it so that one slip can't
change both. The scripts in test/ drive Chromium for what Stet's test tabs can't do: the browser's Undo,
printing, and a refused clipboard.

The page uses Stet's look, icons, tabs, popover, dialog, toasts, tooltips, shortcuts, undo, sortable
list and data table. It leaves out extra/zoomable, since wide charts are cut into pieces that fit on
paper; extra/panes, since the page scrolls as a whole; and the combobox, since its lists are short
enough for a select.
