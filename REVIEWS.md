# Reviews

The four bugs below have since been fixed, and the three questions settled. README.md has the rules.

## 2027-01-09, at fcd2556

### What was tried

- The built page in Chromium: Top up with too few places, twice over and then reloaded; double
  clicks and a held Enter; the roster; and four window sizes, down to 320 wide.
- Odd titles, days and seconds, and each title's link in a fresh browser. A lamp dragged onto another
  and off the tank, no lamps, and a parade with eight lit lamps and three treats, reloaded.
- Two tabs, a frozen tab, one that came back by the Back button, and storage that was really full.
- 9,000 random steps of a keeper over 60 seasons, in a test that isn't committed. The 241 top-ups
  that acted netted just the right number of the right fish and changed no lesson, and all 1,008
  snapshots of a parade came back the same.

### Bug: an edit that's left without saving can replace the saved design, and erase its best

It takes a save that fails because the browser's storage is full.

**Input.** Have two designs: Old, and Dash, with lamps at (450, 400) and (750, 400) and a best of 150.
Fill the site's `localStorage`.

1. Edit Dash, press Add a lamp, Save, and Save and clear it. The page says "Your changes couldn't be
   saved on this device", and the designer stays open.
2. Press Leave the designer, and Leave without saving.
3. Delete Old, as one would to make room, and reload.

**Right answer.** Dash has two hoops and its best of 150. README.md says that a design that the
browser has no room for "stays in the designer", and that deleting one design leaves the others
alone. The page said that the edit wasn't saved, and the player then chose to discard it.

**What it did.** After step 2, storage still had the old Dash, but Your shows listed "3 hoops, 2
colors, 1 day. No best yet." Step 3 stored that, so the old course and the 150 were gone for good.
Freeing some room and saving a different design did the same.

Also seen after a failed save and Leave without saving:

- A season of Dash that was in hand ended with "This tally wasn't recorded, because the course has
  changed", and the discarded edit was then in storage.
- A new design, Encore, was listed as "1 of 12". Another of that title was refused with "There's
  already a show called Encore." After a reload there were none.

### For the owner to decide

- **Should Top up be held to five pupils a day?** The ticket asks for every fish that needs it, and
  README.md names this departure. With seven unfed amber fish, it nets five and says that two are left
  out. Those two will fade unless a treat reaches them.
- **Should a save warn that another tab has changed the same design?** Open Dash for editing in two
  tabs. Add two lamps in the first, and save. Then only rename it in the second, and save. Dash is
  back to two lamps, and neither tab says so. This isn't the limit for two saves at once that was
  accepted, since the saves can be any time apart.

The limits that the owner has accepted aren't raised again. A parade with full storage did as
README.md says. A save that's edited by hand can show "Day 7 of 9" for the Matinee, or a best of 9999,
which hurts no other player.

## 2027-01-09, a second review, at 3ee3cef

The code is as it was for the review above, so its bug and its questions still stand.

### What was tried

- The built page in Chromium, with its touch screen emulated: double taps at nine sizes, two fingers,
  a finger and a mouse together, a drag that ends off the tank, and the keys after a click on the tank.
- Each canvas's pixels against its size on the page, and sideways scrolling from 320 to 1,400 wide.
- Questions left open while another tab played on, Escape in nested dialogs, and Back in the designer.
- Seasons, a parade and records that were saved by builds of 7726414 and decb755. Storage that's
  blocked, a hidden tab, a processor four times slower, and opening the designer over and over.
- Seventeen odd links, such as cut short, badly escaped, deeply nested, or with huge numbers. Odd
  numbers typed a key at a time, and the roster's sorting and search.
- In a test that isn't committed, 30 whole runs with the boldest leaders, most on random courses and
  half with the lamps at the ends of their cords. A separate judge agreed on every fish's hoops. In 40
  lessons, Feed never took more than four presses to teach every pupil in full.

### Bug 1: a yes can erase a season, or a best, that the question didn't name

It takes a question that's left open while another tab plays.

**Input.**

1. In tab A, teach a fish in the Matinee, and press Duet. It asks "Start the Duet with a new school?
   Your training for the Matinee will be lost." Leave that open.
2. In tab B, start the Gala afresh, teach two fish and end the day.
3. Go back to A, which still asks about the Matinee, and press Start afresh.

**Right answer.** The Gala is kept, or the page asks about the Gala. The player only agreed to lose
the Matinee's training, which had already gone.

**What it did.** The Gala was erased. Tab B offered only "Start teaching", also after a reload.

A best goes the same way. Give a design a best of 0, by finishing its parade at once. In A, add a lamp
to it and save, and leave "Clear this show's best of 0?" open. In B, play it and bring all 200 home. A
still asks about a best of 0, and Save and clear it erased the 200.

### Bug 2: after one interrupted touch, the big tank ignores taps and clicks until a reload

It takes a touch screen with a mouse or a keyboard. A second finger didn't do it.

**Input.** Start teaching. Rest a finger on the big tank, and press Design a show by mouse or
keyboard. Lift the finger, and press Leave the designer. Then tap a lamp, or the school.

**Right answer.** The lamp is switched, or a fish is netted, as README.md says under How to play.

**What it did.** Nothing, for any of the three lamps or the school. A mouse click on a lamp did nothing
either, and starting a new season didn't help. After a reload, the same taps worked.

### Bug 3: a tank that's exactly 300 pixels wide is drawn stretched, and taps miss its lamps

It takes a screen with one device pixel to each CSS pixel, and a page that's loaded at that size.

**Input.** Load the page at 320 by 640 with touch, or at 335 by 640 with a scroll bar. Start teaching,
and tap or click each lamp where it's drawn.

**Right answer.** The whole tank is shown and each lamp lights, as happens one pixel wider.

**What it did.** The picture was a fifth too tall, so the bottom sixth was cut off, with the floor and
the lowest water. Taps on lamps 2 and 3 did nothing. In the designer, a tap on lamp 3 didn't select it,
and one on the empty water above it did. Resizing the window and back put the picture right.

The big tank's canvas has the same wrong height in a window of 900 by 316. The side tank's is 150
pixels high in place of 190 at 346 wide with touch, or 361 with a scroll bar.

### For the owner to decide

- **Should Finish ask before it ends the parade?** On a phone, Start the parade scrolls the page, and
  can put Finish under the finger. A second tap within half a second is dropped. But at 390 by 664 and
  390 by 844, one that came 0.55 or 0.7 seconds later ended the season's only parade at 0 of 200.
