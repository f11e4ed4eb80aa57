# Reviews

## 2027-01-08, at ae75ecc

I found one bug. The steps below start from the first valley with nothing saved, in Chromium 156,
with real clicks and keys.

### Bug: Ctrl+Z in a number's field changes the seed, and regrows the unlocked bands

**Input.** Type "Wasdale" over the seed, a letter at a time. In band 3's form, choose Hares and
switch on **Face the other way**. Close the form, click in **Stitches around**, press the up arrow
to get 97, and press Ctrl+Z once.

**Right answer.** The seed and the bands stay as they are. README.md says of Ctrl+Z, "In a number's
field it only takes back your typing", and that a band stays turned through other edits.

**What it did.** The count stayed at 97. The focus jumped to the seed, which became "Wasdal", and
the unlocked bands were regrown: the turned Hares became Boats that aren't turned. That was saved,
with no message. The page's Undo brings her bands back, but after a reload they're gone for good.

It also happens:
- after just clicking in **Stitches around**, with no arrow pressed;
- on the second Ctrl+Z after typing 100 there and pressing Enter, or after typing 20 in **Stitches
  to 10 cm** and pressing Tab;
- to a yarn's name. Rename A to "Cream", click in B's field under **Yarn you have**, and press
  Ctrl+Z. A is "Fleece" again.

### For the owner to decide

README.md names each of these, so I haven't counted them as bugs.

1. **A turned band often isn't the exact mirror that the ticket asks for, and the page doesn't say
   so.** At a limit of 9, turn band 11. Round 120 was "1 C, 5 A, 1 C, 5 A", and becomes "1 A, 1 C,
   3 A, 1 C, 5 A, 1 C". The exact mirror would break the float limit at the join, so one rule has to
   give. At the usual limit of 7, this affects 8 of the first valley's 17 bands. README.md has the
   choice under "The owner's rules", but the programmer made it.
   - It affects 12,896 of the 24,651 possible repeats, by up to six accents in one repeat.
   - A new accent can be inside the motif, and can leave a mirrored one there with no float to break,
     as in Hills, Furrows, at 38 stitches and a limit of 5.
   - Turning can leave her short. With 76 m of F, turn band 9, and F is marked "1 m short".
2. **A ready-made basket clears her amounts without a word, even if its yarns are the same.** Give B
   100 m and press **Dale**. B is still Midnight, but its amount is blank, so it's no longer marked
   short. Undo brings the amount back.
3. **Make my yarn last can leave a yarn short when she has enough.** With 143 m of each, it says "B
   is still 5 m short". These yarns for bands 1 to 17, motif first, leave none short and have no low
   contrast: BD EF DB EB DC FE BA AF EC FD AC CE BD BA EB DC AF. With 145 m of each, it succeeds.

### What I tried that held up

- Forty scarves that each had every style, in random order and yarns, at 32 to 240 stitches and
  limits of 4 to 12, with most bands turned. A separate script knitted their rounds in words, and
  checked the two colors, the repeats, the floats across the join and the table's stitch counts.
- Every repeat against its turned self. Turning all 17 bands and undoing that, turning by the keys,
  choosing another motif and then the first again, and turning bands from two tabs.
- Sixty turned bands at 239 stitches, fitted to 250, 60 and 200 cm, and made to last with none of two
  yarns. No step took over three seconds.
- Numbers that are out of range, blank, fractional or have a comma. Those that can't be used are put
  back, with a notice.
- Links that replace saved work, and links with a huge or negative id, an unknown style, a repeated
  yarn, one band, or markup in the seed.
- Printing on Letter and A4, in dark mode, with a prime count, a long yarn name and the rounds in
  words. A phone's width.

I didn't try another browser, or a crash of this one.
