# Reviews

## 2027-01-08, at ae75ecc

I found one bug. The steps below start from the first valley with nothing saved, in Chromium 156,
with real clicks and keys.

### Bug: Ctrl+Z in a number's field changes the seed, and regrows the unlocked bands

**Input.** Type "Wasdale" over the seed, a letter at a time. In band 3's form, choose Hares and
switch on **Face the other way**. Close the form, click in **Stitches around**, press the up arrow
to get 97, and press Ctrl+Z once.

**Right answer.** The seed and the bands stay as they are. README.md says of Ctrl+Z, "In a number's
field it only takes back your typing", and that a band stays turned through other edits.

**What it did.** The count stayed at 97. The focus jumped to the seed, which became "Wasdal", and
the unlocked bands were regrown: the turned Hares became Boats that aren't turned. That was saved,
with no message. The page's Undo brings her bands back, but after a reload they're gone for good.

It also happens:
- after just clicking in **Stitches around**, with no arrow pressed;
- on the second Ctrl+Z after typing 100 there and pressing Enter, or after typing 20 in **Stitches
  to 10 cm** and pressing Tab;
- to a yarn's name. Rename A to "Cream", click in B's field under **Yarn you have**, and press
  Ctrl+Z. A is "Fleece" again.

### For the owner to decide

README.md names each of these, so I haven't counted them as bugs.

1. **A turned band often isn't the exact mirror that the ticket asks for, and the page doesn't say
   so.** At a limit of 9, turn band 11. Round 120 was "1 C, 5 A, 1 C, 5 A", and becomes "1 A, 1 C,
   3 A, 1 C, 5 A, 1 C". The exact mirror would break the float limit at the join, so one rule has to
   give. At the usual limit of 7, this affects 8 of the first valley's 17 bands. README.md has the
   choice under "The owner's rules", but the programmer made it.
   - It affects 12,896 of the 24,651 possible repeats, by up to six accents in one repeat.
   - A new accent can be inside the motif, and can leave a mirrored one there with no float to break,
     as in Hills, Furrows, at 38 stitches and a limit of 5.
   - Turning can leave her short. With 76 m of F, turn band 9, and F is marked "1 m short".
2. **A ready-made basket clears her amounts without a word, even if its yarns are the same.** Give B
   100 m and press **Dale**. B is still Midnight, but its amount is blank, so it's no longer marked
   short. Undo brings the amount back.
3. **Make my yarn last can leave a yarn short when she has enough.** With 143 m of each, it says "B
   is still 5 m short". These yarns for bands 1 to 17, motif first, leave none short and have no low
   contrast: BD EF DB EB DC FE BA AF EC FD AC CE BD BA EB DC AF. With 145 m of each, it succeeds.

### What I tried that held up

- Forty scarves that each had every style, in random order and yarns, at 32 to 240 stitches and
  limits of 4 to 12, with most bands turned. A separate script knitted their rounds in words, and
  checked the two colors, the repeats, the floats across the join and the table's stitch counts.
- Every repeat against its turned self. Turning all 17 bands and undoing that, turning by the keys,
  choosing another motif and then the first again, and turning bands from two tabs.
- Sixty turned bands at 239 stitches, fitted to 250, 60 and 200 cm, and made to last with none of two
  yarns. No step took over three seconds.
- Numbers that are out of range, blank, fractional or have a comma. Those that can't be used are put
  back, with a notice.
- Links that replace saved work, and links with a huge or negative id, an unknown style, a repeated
  yarn, one band, or markup in the seed.
- Printing on Letter and A4, in dark mode, with a prime count, a long yarn name and the rounds in
  words. A phone's width.

I didn't try another browser, or a crash of this one.

## 2027-01-08, at 5c1af47

A second look at the same code, where the review above didn't go. I found another way into its bug,
and one small new one. The steps start from the first valley with nothing saved, in the released
page in Chromium 156.

### Bug: the browser's own Undo command changes the seed, with no number's field involved

**Input.** Type "Wasdale" over the seed, a letter at a time. In band 3's form, switch on **Face the
other way**, and press Escape. Now give the browser's Undo command, as Edit > Undo does. A headless
browser has no menus, so I sent the editing command "undo" through DevTools.

**Right answer.** Either the turn is taken back, as Ctrl+Z does there, or nothing happens. She isn't
in the seed, and her last change wasn't to it.

**What it did.** The seed became "Wasdal", and the unlocked bands were regrown: band 4 went from Path
to Fence, and band 8 from Hills to Fir trees. The focus stayed on band 3's button, and there was no
message. That was saved, and after a reload the page's Undo can't take it back.

It's the same harm as the bug above, but Ctrl+Z is never pressed.

### Bug: choosing a band's motif yarn by the arrow keys changes its background too

**Input.** Band 1 is A on B. Open its form, Tab to **Motif yarn**, and press the down arrow three
times, with the list closed, to choose D.

**Right answer.** D on B. She chose only a motif yarn, and not the one that the background had.
README.md says that a control makes its own edit and no other.

**What it did.** The band became D on A, which is Sky on Fleece, and was marked "Low contrast". It
happens when the arrows pass the background's yarn on the way. Band 3 goes from C on D to E on C in
two presses, though typing "e" there gives E on D. She can see the change in the form, and undo it.

### For the owner to decide

1. **A design that a link replaced can be gone before any page is closed.** Make the seed "Wasdale",
   open a link in a second tab, and press **Open it**. The first tab now shows the link's valley too.
   Lock a band there, and neither tab's Undo can reach Wasdale. The question had said that it would be
   gone "once this page is closed or reloaded", and both pages are still open.
2. **Fit to length goes ahead with the old length when the new one is refused.** Fit to 100 cm, press
   Undo, type 182.5, and press **Fit to length**. She asked for a longer scarf, but it loses five
   bands, and goes from 146 cm to 102. One message refuses the 182.5, and another gives the new size.
   Undo brings the bands back. **Make my yarn last** likewise says "No yarn is short" as it refuses
   100.5 m of B, which needs 228.
3. **A link can be dropped without a word after a crash.** Make a first change, kill the browser a
   second later, and start it again at a link. Her own design is recovered, and takes the place of the
   link's with no question.
4. **Two printouts are untidy.** The browser's Print, while a link's question is open, gives the
   question and four nearly blank sheets. From a phone, on A4, with an amount given, the yarn table
   breaks names in the middle, as in "Midni ght".

### What I tried that held up

- Killing the browser 0.1 to 5 seconds after a change, and closing or reloading straight after a
  key. Back and Forward, with and without the browser's cache of pages, and a frozen tab, while
  another tab changed the design. Full storage and a refused clipboard each give a message.
- 561 presses of **Fit to length**, at 10 to 50 rounds to 10 cm, with locked bands at the bottom, at
  the top or scattered. A separate script checked the length, the order, the locks, the refusals, the
  two ends, and that shortening only adds a band when it must.
- 150 random edits by mouse and keys, with drags, and then Undo and Redo through all 123 states.
- Ctrl+Z with the focus on nothing, in a band's form, in the middle of a move, in the link's question,
  with Caps Lock and on Russian and German keyboards. Double clicks on the buttons that remove things.
- Seeds in emoji, in Arabic, from a Japanese input method, and of 20,000 letters. Links with all
  but the Japanese one, and links that had lost their padding, been percent-encoded or gained a query.
- Touch on a phone's screen, a slow network, and printing with a notice or a band's form open.

I didn't try another browser. I didn't check the floats again, since the review above did.
