# Reviews

## 2027-01-09, at fcd2556

### What was tried

- The built page in Chromium: Top up with too few places, twice over and then reloaded; double
  clicks and a held Enter; the roster; and four window sizes, down to 320 wide.
- Odd titles, days and seconds, and each title's link in a fresh browser. A lamp dragged onto another
  and off the tank, no lamps, and a parade with eight lit lamps and three treats, reloaded.
- Two tabs, a frozen tab, one that came back by the Back button, and storage that was really full.
- 9,000 random steps of a keeper over 60 seasons, in a test that isn't committed. The 241 top-ups
  that acted netted just the right number of the right fish and changed no lesson, and all 1,008
  snapshots of a parade came back the same.

### Bug: an edit that's left without saving can replace the saved design, and erase its best

It takes a save that fails because the browser's storage is full.

**Input.** Have two designs: Old, and Dash, with lamps at (450, 400) and (750, 400) and a best of 150.
Fill the site's `localStorage`.

1. Edit Dash, press Add a lamp, Save, and Save and clear it. The page says "Your changes couldn't be
   saved on this device", and the designer stays open.
2. Press Leave the designer, and Leave without saving.
3. Delete Old, as one would to make room, and reload.

**Right answer.** Dash has two hoops and its best of 150. README.md says that a design that the
browser has no room for "stays in the designer", and that deleting one design leaves the others
alone. The page said that the edit wasn't saved, and the player then chose to discard it.

**What it did.** After step 2, storage still had the old Dash, but Your shows listed "3 hoops, 2
colors, 1 day. No best yet." Step 3 stored that, so the old course and the 150 were gone for good.
Freeing some room and saving a different design did the same.

Also seen after a failed save and Leave without saving:

- A season of Dash that was in hand ended with "This tally wasn't recorded, because the course has
  changed", and the discarded edit was then in storage.
- A new design, Encore, was listed as "1 of 12". Another of that title was refused with "There's
  already a show called Encore." After a reload there were none.

### For the owner to decide

- **Should Top up be held to five pupils a day?** The ticket asks for every fish that needs it, and
  README.md names this departure. With seven unfed amber fish, it nets five and says that two are left
  out. Those two will fade unless a treat reaches them.
- **Should a save warn that another tab has changed the same design?** Open Dash for editing in two
  tabs. Add two lamps in the first, and save. Then only rename it in the second, and save. Dash is
  back to two lamps, and neither tab says so. This isn't the limit for two saves at once that was
  accepted, since the saves can be any time apart.

The limits that the owner has accepted aren't raised again. A parade with full storage did as
README.md says. A save that's edited by hand can show "Day 7 of 9" for the Matinee, or a best of 9999,
which hurts no other player.
