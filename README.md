# Teach Five Sardines

A game in a web page, drawn on a 2D canvas. Two hundred sardines have to parade through a series of
hoops, and you only have time to teach five a day. The rest just follow their neighbors.

It's written in Stet, whose pages are experimental. It has only been tried in Chromium.

    stet run --watch    # serves it at http://127.0.0.1:8080
    stet test           # needs Node 22.15 or later, and Chromium
    stet prove

## How to play

1. **Choose** pupils, by clicking them in the big tank or from the roster. Bold fish pull hard for
   their lamp, and can leave the school behind. Shy ones seldom turn it.
2. **Teach** them, by dropping food under the side tank's lamp. Then return them to the school.
   Netting a fish clears any food that's left, so that it can't learn a color by accident.
3. **Rehearse.** Light each lamp in turn, with Space, the number keys or a click. Change too soon
   and the tail cuts the corner. Light two colors, and the school may split between its teachers.
   A lamp can be dragged a little way, or moved with the arrow keys on its button.
4. **Reward** earlier pupils with a treat (T) at their lamp, or top them up in the side tank.
   Otherwise their lessons fade overnight.
5. **Parade,** once, on the last day. The stars take 100, 160 and 190 fish. Finish ends a
   rehearsal at once, but in the parade it asks first, and says how many are home.

Three shows are built in, with one, two and three colors of lamp. The browser keeps the season in
hand, your designs and your best tallies. One tab plays at a time: when it saves, any other goes back
to the opening screen, and can continue from there. If that one was asking whether to finish the
parade, the question goes too. The fish wait while a dialog or the designer is open.

A season has one parade. After a reload or a closed page, or in a second tab, it's continued from at
most a second before it stopped, and every lamp and treat stays as you left it. Until then, the
opening screen shows it holding still, with its clock and counts. A rehearsal isn't continued, and
nor is a parade that has ended.

- If the browser has no room to save a parade, the page says so and the parade goes on. The saved
  season is removed, so a reload then loses it rather than giving a second try.
- A browser that's killed outright may not have written its last minute of saves to disk, and comes
  back with an earlier one.

A yes only destroys what its question named, as that was when you were asked. If another tab has
changed the season, design or best in any way since, the page says so and asks again about what's
there now. With nothing left to lose, it goes ahead.

The keyboard keeps its place, through every question too. A button that can't be used any more keeps
the focus and does nothing, though Tab skips it. One that's replaced hands the focus on, and after
one that just goes, it moves to the list of pupils or the start of the side panel.

## When no more are coming

In a run, the advice says to keep a lamp lit until the tail of the school is through its hoop. Once
one lamp alone has been lit for ten seconds in which no fish was credited with its hoop, it says
instead that no more are coming through, and suggests trying another lamp, which may not work. Any
other advice comes first.

The ten seconds are on the run's clock. They start again when a fish is credited there, when any lamp
is lit or put out, and when a parade is continued, but not when a lamp is only moved.

## Topping up a color

A fish *needs topping up* if it knows a color, and its lesson is under 100 or it hasn't been fed today.
**Top up**, on that color's line in the day's panel, returns any other fish to the school, nets those
that need it, and turns the side tank's lamp to their color. Then feed them and return them as usual.
The press itself changes no lesson and costs no treat, and it never nets an untrained fish or one of
another color. A color that no fish knows has no button. It's unavailable during a run, and when no
fish of its color needs it.

**It keeps to five pupils a day.** The request asks for every fish that needs topping up, but a
refresher uses one of the day's places, and there can be more such fish than places. Then:

- Those that are in the side tank stay, and those that have had a place today come back to it.
- The free places, including any that an unfed fish has just given back, go first to fish that will
  fade tonight, and then to the weakest. On the last day nothing fades, so they go to the weakest.
- The page says how many were left in the school, where a treat can still reach them. If there's no
  place for any, the press still returns the other fish and turns the lamp.

## Designing a show

**Design a show** opens the designer, except during a run. It starts from a copy of the show that
you're playing, or of the Matinee, and **Copy a show** starts from any other. Add a lamp at the end,
and drag, recolor or remove any of them. Lamps snap to multiples of 10 in the tank's 1200 by 680
units, and an arrow key or an arrow button moves one by 10. Each hoop sits 140 before its lamp, on the
line from the previous lamp, or from the start at (150, 400). Leaving unsaved changes asks first.

A *course* is the lamps' places and colors in order, the days and the seconds. It can only be saved
if it's *sound*, and otherwise the designer marks the lamps at fault and says what's wrong:

- It has 2 to 8 lamps, each at least 100 from the glass.
- Each lamp is at least 300 from the previous one, or the first from the start.
- Any two hoops' middles are at least 160 apart.
- It has 1 to 5 days and 20 to 120 seconds, in whole numbers.

**Your shows** lists up to twelve designs, to play, edit, delete or share. A title has 1 to 20
characters once trimmed, and differs from every other show's, ignoring case. Save refuses one
that's only spaces and zero-width characters, which are those that Unicode calls White_Space or
Default_Ignorable_Code_Point. A design that already has such a title stays, and needs another when
it's next edited. A saved design that isn't sound is ignored.

- **Records.** Saving a changed course clears that show's best, after asking. A new title keeps it.
- **Full storage.** Your shows lists only what's really saved. If the browser has no room for a save,
  a deletion or a design's new best, the page says so and the list stays as it was. An edit stays in
  the designer, for another try.
- **The season in hand** keeps the course and title that it began with, whatever is designed, deleted
  or opened. Its tally is recorded only if its show still exists and has just that course, and
  otherwise the final tally says why not. Play again uses the show as it is now.
- **A link** holds a design's title and course, and no record. It opens in the designer, unsaved. One
  that can't be read, or isn't sound, gets a message and the opening screen.

These were left open by the request, and decided here:

- A changed course is saved without a question if its show has no best to lose.
- The designer can be opened while a parade waits on the opening screen, and the parade goes on
  waiting. Opening a link loads the page afresh, so it does to that tab just what a reload would.
- A link or a saved design is unreadable if a lamp is off the grid or its title isn't 1 to 20
  characters. An accented letter or an emoji is one character. An ignored design takes no place among
  the twelve, and goes at the next save.
- A design that's deleted while it's being edited is saved as a new one.
- A sound course needn't be one that can be won. Eight lamps in 20 seconds can be saved.

## The rules, and how they're checked

A *tick* is one step of the game, in which every fish moves once. A *run* is a rehearsal or the parade.

| Rule | Proved | Only tested |
|-|-|-|
| Untrained fish steer only by nearby fish and obstacles. | An untrained fish moves just as it would with no lamps, and in the big tank it stays untrained. No fish is swayed by anything in the other tank, or by a fish that's out of its sight. No move ends beyond the glass. | Which way neighbors, rims and the glass turn it, and from how far. That a fish is put in the water when it's netted or released, and that its position stays a number. |
| A trained fish weighs its remembered lamp against the school. | It heeds only lit lamps of its color in its own tank, and picks the nearest. With none, it swims as it would in the dark. That lamp's weight is always more than nothing and less than everything, and never falls as boldness or the lesson grows. | That it steers for the lamp that it picked, and takes that weight from the school's. That bold fish lead and stray, and shy ones stay. |
| Each sardine counts once, and only after every hoop in order. | Every run starts from the line-up, with nobody counted. Nobody is in the side tank during it, and you can't move a fish or touch the tally. A fish is credited with a hoop just when it passes its next one, and only in the direction of the arrow. The total is the number that have passed them all, and going round again adds nothing. | That a crossing counts as a pass just when it's between the rims. That the line-up is in front of the first hoop, on the built-in shows and on random courses. |
| Runs are timed, and there's one parade, on the last day. | A run's clock starts full and counts down with every tick. It stops early only if every fish is home or you finish, and the tally is then final. The parade starts only on the last day, and only when you start it. No run starts after it. | That 30 ticks take a second, and that a dialog pauses them. That a finished season can't be continued, even in another tab. |
| Finish asks before it ends the parade. | The page only finishes a parade early after a yes to a question. This relies on Stet's experimental model of a page. | What the question says, and that the fish wait for it. That a rehearsal finishes at once. |
| The advice stops waiting after ten quiet seconds. | The count starts from nothing with each run, and whenever the lit lamps change. Nothing else that you do in a run alters it. With one lamp lit, a tick starts it again if a fish is credited with that hoop, and otherwise adds one. | That the advice changes when the count reaches ten seconds, and what it says. |
| An interrupted parade goes on from where it stopped. | A season that was saved with its parade never opens to before it. A parade that's under way can always be copied for saving. If that copy passes a check on where fish, lamps and food can be, it resumes with the same fish, hoops passed, clock, lamps, food, lessons and treats. | That a real parade always passes that check, and comes back the same from storage. That one that breaks the rules is ignored. When it's saved, that one tab has it at a time, and that only that tab's tally is recorded. |
| Five pupils a day. | A fish only takes up a new color in the side tank, and a bite there uses one of the day's five places. Only the night gives back a used place or a treat. A fish in the school can be netted just when there's a place for it, no run is on and the parade is still to come. It finds no food waiting. | That a fish that's returned unfed gives its place back. That a reload before the parade gives back neither a used place nor a treat. |
| Lessons fade without rewards. | Only three things change a lesson. A bite adds 20, up to 100, and a new color starts from nothing. A night costs 35, unless the fish was fed that day. Waiting in the glow of its lamp in the big tank costs 1 a second, unless food of its color is in that glow. Each bite uses up a crumb that's in reach, and no fish passes up one that it wants. Only a treat puts food in the big tank, you can't move it or make it last, and no food lasts the night. | How crumbs spread, so that a treat stays in its lamp's glow until it dissolves. That a lesson, and who has been fed, outlast a reload. |
| Top up nets the fish that need it, and helps none by itself. | It acts just when some fish of its color needs it, no run is on and the parade is still to come. The side tank then has that color's lamp, and only fish that need it. Any of those that was there already hasn't moved, and one is left out only if other fish have all five places. It changes no lesson, counts as no fish's meal, costs no treat and drops no food. | Which fish get the places when there are too few, and the count of those left out. Which colors have a button. |
| Only a sound course is played. | Every season's course has passed the check for soundness, and so has every saved design's and every link's that opens. A course passes just when it keeps the four rules under Designing a show, allowing a billionth of a unit for rounding between hoops. What's proved above holds on every such course. | That a design is played on its own course, with a hoop for each lamp, and where each hoop sits. Which lamps are marked, and what's said about them. That a link comes back as its title and course. |
| A design's best was won on the course that it has now. | A design's best is only set by recording a tally, which works just when the design is still there with the course that was played. Saving keeps the best if the course is the same, and clears it if not. Saving, deleting or recording one design leaves the others alone. | That what's recorded is the parade's final tally, against the design that its season began with, and that the page says why if it can't be. That Play again has the show as it is now. The built-in shows' bests. |
| Twelve designs, each with its own title. | There are never more than twelve, and no two shows' titles are alike. A save is refused just when its course isn't sound, its title is unfit or taken, it would be a thirteenth, or it would clear a best without permission. A title that's saved has a character that's neither a space nor zero-width. | How a title's characters are counted, which of them are zero-width, and which titles are alike. That a bad saved design is ignored and the rest open. That two tabs keep the designs that each has added. |
| A yes only destroys what its question named. | Delete waits for a yes to a question with a design's title, and the permission to clear a best waits for one with that best. This relies on Stet's experimental model of a page. The list refuses either if the design's title, course or best isn't the one that was agreed to. | That the design is compared with the latest that any tab has saved, and that the page then asks again. That nothing else deletes a design or clears a best. The whole rule for Start afresh. |
| Designing never changes the season in hand. | A season has its own copy of the title and course, and nothing that's done in the season changes it. | That designing, deleting and opening a link leave the saved season as it was. That the fish and the game's keys wait behind the designer. That a parade on day 1 is saved. |

Most of the proofs are about the game (`Aquarium`) and the list of designs (`Shelf`), as the page holds
them in memory. What they say you can't do also covers methods that are added to those two later.
They stop short of these:

- **The numbers.** The claims share the code's constants, such as 20, 35, and how far a fish sees or
  a lamp glows, and its arithmetic on vectors. Tests pin the values.
- **The page.** What each control does, and where the focus goes, are only tested. Page tests in
  Chromium play lessons, nights and a whole matinee, and read back the figures. They interrupt
  parades at random, press every button of ten screens from the keyboard, and interrupt touches on
  the big tank.
- **Storage.** What's saved and read back, by one tab or two, is only tested, and so is what happens
  when there's no room. A design can lose work in these cases:
  - If two tabs save designs within a few milliseconds, one change may be lost.
  - If two tabs edit the same design, the later save replaces the earlier one.
- **The sound.** It's proved that no note is sent to the speaker while Sound is off, which relies on
  Stet's experimental model of a page. A test counts the notes, but none hears what the browser makes
  of them.
- **The picture.** It's proved that a tank's list of fish to draw has just its own, and that a count
  painted by a hoop is that hoop's. The second relies on Stet's experimental model of a page. That
  they reach the canvas is only tested, by the pixels of the lamps, a hoop, the school and the counts.
  That test reads how many digits a count has, and not which. Another checks each tank's proportions
  at some ninety widths.
- **The balance.** Tests play whole runs on a few fixed schools, to show that each built-in show can be
  won, that an untrained school fails, and that rival lamps split it.
- **Panics.** A claim says nothing of a call that panics. Indexes and ranges that the compiler can't
  prove are checked at run time.
- **Saves that are edited by hand.** A saved season is ignored if it breaks the limits on pupils or
  treats, is past its own last day, or has a parade that breaks the rules. But an edited save can have
  more days than its show, credit a fish with hoops that it never passed, or have any best.

## The code

- site/src/rules has the game, with no vars or views. Start with steering, season and tally, which
  aquarium puts together. snapshot has what's kept of a parade. course says what's sound, draft is a
  design in the making, and shelf has the saved ones.
- site/src/game.stet has the state and the clock, designer.stet has the designer's state, and
  logbook.stet has what's saved. A question about something that's saved has to look again after its
  yes, and belongs in questions.tests.
- site/src/keys.stet has the keys and the focus. A button that replaces another has the same id, and
  one that can be unavailable is a views/button.stet `Button`, and never `disabled`.
- site/src/paint draws the tanks, and site/src/views has the controls.

The page uses Stet's look, data table, dialogs, menus, toasts, tooltips, shortcuts, gestures and
icons. It leaves out the tabs widget for choosing a show, since an arrow key selects a tab, and
choosing a show starts a new season. Your shows is a list and not a data table, since its few entries
each have a link and four buttons, and nothing to sort or filter. The designer has no use for
sortable, as lamps are only added at the end, or for zoomable, as a drag there moves a lamp.
