# Teach Five Sardines

This is a game in a web page. Two hundred sardines have to parade through a series of hoops, and you
only have time to teach five a day. A trained fish heads for a lamp of its color, and the rest just
follow their neighbors. You choose the pupils, teach them, and light the route one lamp at a time.

It's written in Stet, whose pages are experimental, and it has only been tried in Chromium.

## Your first Matinee

You need `stet`, and Node 22.15 or later. Run this in the project's folder:

    stet run --watch

1. Open http://127.0.0.1:8080, and press **Start teaching**.
2. Under the side tank, beside "Net", press **Bold** five times.
3. Press **Feed** about once a second, until all five bars read "Amber 100". Then press
   **Return them to the school**.
4. Press **End the day**. On day 2, teach five more fish in the same way.
5. Press **Start the parade**, and watch the advice above the big tank. When it says "They're
   through. Light lamp 2 now!", press **Next lamp**. Do the same for lamp 3.
6. When it says "That's the last hoop", give the stragglers a few seconds. Unless the parade has
   ended by itself, press **Finish** and then **End the parade**.

The final tally says something like "196 of 200 passed every hoop in order." Every school is
different, so your number will be too. One, two and three stars take 100, 160 and 190 fish.

## How to play

Three shows are built in. The Matinee has one color of lamp, the Duet two and the Gala three. A
*season* is one try at a show, and a *run* is a rehearsal or the parade.

- **Choose** pupils by clicking them in the big tank, or from the roster. Bold fish pull hard for
  their lamp, and can leave the school behind. Shy ones seldom turn it.
- **Teach** them by dropping food under the side tank's lamp, and then return them to the school.
- **Rehearse** by lighting each lamp in turn, with Space, the number keys or a click. If you change
  too soon, the tail cuts the corner, and two colors at once may split the school. You can drag a
  lamp a little way, or move it with the arrow keys on its button.
- **Reward** earlier pupils with one of the day's three treats (T) at their lamp, or press Top up
  and feed them in the side tank. Otherwise their lessons fade overnight.
- **Design a show** of your own, and play, edit, delete or share it from **Your shows**.

## The rules, and how they're checked

    stet prove    # proves the claims in the code, for every input
    stet test     # needs Chromium, and takes several minutes

Each rule is listed once, as proved or as only tested. The proofs are mostly about the game
(`Aquarium`) and the list of designs (`Shelf`), as the page holds them in memory, and what they say
you can't do also covers methods that are added later. They have three limits:

- Those about what the page asks, sounds or paints rely on Stet's experimental model of a page.
- They share the code's arithmetic on vectors and its constants, such as 20, 35, and how far a fish
  sees or a lamp glows. Tests pin those values.
- They say nothing of a call that panics. Unproved indexes and ranges are checked at run time.

### Steering

These are proved:

- An untrained fish moves just as it would with no lamps.
- No fish is swayed by the other tank or by a fish that's out of its sight, or moves beyond the
  glass.
- A trained fish picks the nearest lit lamp of its color, and with none it swims as in the dark.
  That lamp's weight is more than nothing and less than everything, and never falls as boldness or
  the lesson grows.

These are only tested:

- A fish steers for the lamp that it picked, and takes that weight from the school's. Neighbors,
  rims and the glass turn it as they should. It's put in the water when it's netted or released, and
  its position stays a number.
- On a few fixed schools, bold fish lead and stray, shy ones stay, and rival lamps split the school.
  Each built-in show can be won, and an untrained school fails.

### Lessons

These are proved:

- There are five places a day. A fish in the school can be netted just when there's a place for it,
  no run is on and the parade is still to come. It finds no food waiting, so it can't learn a color
  by accident.
- A fish only takes up a new color in the side tank, where a bite uses a place. Only the night gives
  back a used place or a treat.
- Only three things change a lesson. A bite adds 20, up to 100, and a new color starts from nothing.
  A night costs 35, unless the fish was fed that day. Waiting in the glow of its lamp in the big
  tank costs 1 a second, unless food of its color is in that glow.
- Each bite uses up a crumb that's in reach, and no fish passes up one that it wants. Only a treat
  puts food in the big tank, and you can't move it or make it last. No food lasts the night.
- A fish *needs topping up* if it knows a color, and its lesson is under 100 or it hasn't been fed
  today. Top up acts just when a fish of its color needs it, no run is on and the parade is still to
  come. The side tank then has that color's lamp, and only fish that need it. Those that were there
  haven't moved, today's pupils come back, and one is left out only if others have all five places.
- Top up changes no lesson, counts as no fish's meal, costs no treat and drops no food.

These are only tested:

- A fish that's returned unfed gives its place back. A treat stays in its lamp's glow until it
  dissolves.
- Only a color that some fish knows has a Top up button, which is unavailable when it can't act.
- If Top up has too few places, the free ones, including any just given back, go first to fish that
  will fade tonight and then to the weakest. On the last day nothing fades, so they go to the
  weakest. The page says how many were left in the school, where a treat can still reach them.
  With no place for any, it still returns the other fish and turns the lamp.

### Runs

A *tick* is one step of the game, in which every fish moves once. These are proved:

- Every run starts from the line-up, with a full clock and nobody counted. During it, nobody is in
  the side tank, and you can't move a fish or touch the tally.
- A fish is credited with a hoop just when it passes its next one, in the direction of the arrow.
  The total is the number that have passed them all, so going round again adds nothing.
- The clock counts down with every tick, and stops early only if every fish is home or you finish.
  The tally is then final.
- The parade starts only when you start it on the last day, and no run starts after it. The page
  only finishes it early after a yes to a question.
- With one lamp lit, a *quiet spell* grows by each tick in which no fish is credited with its hoop.
  It starts again at such a credit, with each run, and when the lit lamps change. Nothing else that
  you do in a run alters it, including moving a lamp.

These are only tested:

- A crossing is a pass just when it's between the rims. The line-up is in front of the first hoop.
- Thirty ticks take a second, and the fish wait while a dialog or the designer is open.
- Finish ends a rehearsal at once. In the parade, its question says how many are home.
- The advice says to keep a lamp lit until the tail of the school is through. After a quiet spell of
  ten seconds, it says that no more are coming and suggests another lamp, which may not work. Any
  other advice comes first. Continuing a saved parade starts the spell again.

### Designs

A *course* is the lamps' places and colors in order, the days and the seconds. These are proved:

- Only a *sound* course is played, saved or opened from a link, and the proofs above hold on all of
  them. A course is sound just when it keeps these four rules, even if it can't be won:
  - It has 2 to 8 lamps, each at least 100 from the glass.
  - Each lamp is at least 300 from the previous one, or the first from the start.
  - Any two hoops' middles are at least 160 apart, allowing a billionth for rounding.
  - It has 1 to 5 days and 20 to 120 seconds, in whole numbers.
- There are at most twelve designs. A title has 1 to 20 characters once trimmed, and no two shows'
  titles are alike. Save refuses one that's only spaces and zero-width characters.
- The list refuses a save just when it would break those rules, or clear a best without permission.
  A changed course clears the best, and a new title keeps it.
- A design's best is only set by recording a tally, which works just when the design is still there
  with the course that was played. Saving, deleting or recording one design leaves the others alone.
- Delete waits for a yes to a question with the design's title, and permission to clear a best waits
  for one with that best. The list refuses either if the title, course or best has changed since.
- A season has its own copy of the title and course, which nothing in the season changes.

These are only tested:

- The designer opens except during a run, on a copy of the show that you're playing or else of the
  Matinee. Copy a show starts from any other. You can add a lamp at the end, and drag, recolor or
  remove any. It marks the lamps at fault, says what's wrong, and asks before leaving unsaved
  changes.
- Lamps snap to multiples of 10 in the tank's 1200 by 680 units, and an arrow key or button moves
  one by 10. Each lamp's hoop sits 140 before it, on the line from the previous lamp, or from the
  start at (150, 400). A design is played on its own course.
- Titles are compared ignoring case, and an accented letter or an emoji is one character. Spaces and
  zero-width characters are Unicode's White_Space and Default_Ignorable_Code_Point. A design whose
  title is already only those stays, and needs another when it's next edited.
- Saving a changed course only asks if there's a best to lose. A design that's deleted while it's
  being edited is saved as a new one.
- Designing, deleting and opening a link leave the saved season as it was. The game's keys wait
  behind the designer, and so does a parade that's yet to be continued.
- What's recorded is the parade's final tally, for the show that its season began with, or else the
  page says why not. A built-in show keeps its best too. Play again uses the show as it is now.
- A link holds a design's title and course, and no best. It loads the page afresh, as a reload
  would, and opens in the designer, unsaved.
- A link or a saved design is refused if it can't be read or isn't sound, a lamp is off the grid, or
  its title isn't 1 to 20 characters. The link gets a message and the opening screen. The design is
  ignored, takes no place among the twelve, and goes at the next save.

### Saving, and other tabs

The browser keeps the season in hand, your designs and your best tallies. These are proved:

- A season that was saved with its parade never opens to before it.
- A parade that's under way can always be copied for saving. If the copy passes a check on where
  fish, lamps and food can be, it resumes with the same fish, hoops passed, clock, lamps, food,
  lessons and treats.

These are only tested:

- A reload keeps the lessons and who has been fed, and gives back no used place or treat.
- A real parade passes that check. After a reload or a closed page, or in a second tab, it continues
  from at most a second before it stopped, with every lamp and treat as you left it. Until then, the
  opening screen shows it holding still, with its clock and counts. That holds on day 1 too. A
  rehearsal isn't continued, and nor is a parade that has ended.
- One tab plays at a time, and only its tally is recorded. When it saves, any other goes back to the
  opening screen, drops any question from Finish, and can continue from there.
- A yes only destroys the season, design or best that its question named, as that was when you were
  asked. If another tab has changed it in any way since, the page says so and asks again. With
  nothing left to lose, it goes ahead. Nothing else deletes a design or clears a best, and two tabs
  keep the designs that each has added.
- If the browser has no room for a save, the page says so. A season goes on, but if its parade can't
  be saved, the saved season is removed, so that a reload gives no second try. Your shows lists only
  what's really saved, so a save, a deletion or a new best changes nothing there, and an edit stays
  in the designer. A built-in show's new best stays on the page until a reload.
- A saved season is ignored if it breaks the limits on pupils or treats, is past its own last day,
  or has a parade that breaks the rules.

Saving has these limits:

- A browser that's killed outright may lose its last minute of saves.
- If two tabs save designs within a few milliseconds, one change may be lost. If they edit the same
  design, the later save replaces the earlier one.
- A save that's edited by hand can have more days than its show, credit a fish with hoops that it
  never passed, or have any best.

### The page

It's proved that no note is sent to the speaker while Sound is off, that a tank's list of fish to
draw has just its own, and that a count painted by a hoop is that hoop's.

The rest is only tested, in Chromium, including what each control does. The tests count the notes,
but don't hear them. They read the pixels of the lamps, a hoop, the school and the counts, though
only how many digits a count has. They also interrupt touches, and check the tanks' proportions.

It's only tested that the keyboard keeps its place, through every question too. A button that can't
be used any more keeps the focus and does nothing, though Tab skips it. One that's replaced hands
the focus on. After one that just goes, it moves to the list of pupils or the start of the side
panel.

## The code

Everything is in site/src.

| Where | What it has |
|-|-|
| rules/ | The game, with no vars or views. Start with steering, season and tally. |
| rules/aquarium.stet | The type that puts those together. Its parts are in rules/aquarium/. |
| rules/course, draft, shelf | A sound course, a design in the making, and the saved designs. |
| app.stet | The page, and the claims about what it may do. |
| game.stet | The player's aquarium, and what they can do to it. |
| display.stet, stage.stet | The opening display; the clock, and what the big tank shows. |
| session.stet | Beginning, saving and ending a season, and stepping aside for another tab. |
| designer.stet | The draft, and saving or deleting a design. |
| logbook.stet, stored.stet | What the browser keeps, and how a save fails. |
| questions.stet | Asking before something saved is destroyed. |
| overlay.stet, keys.stet, sound.stet | The open dialog; the keys and the focus; the chimes. |
| views/, paint/ | The controls, and the pictures of the tanks. |

A module's tests are beside it, in a .tests file of the same name. The tests of links, layout and
full storage have files of their own, and the steps that page tests share are in helpers.tests.

A new question about something that's saved belongs in questions.stet, whose `ask_about` looks again
after the yes. A button that replaces another has the same id. One that can be unavailable is a
`Button` from views/button.stet, and is never `disabled`.

The page uses Stet's look, data table, dialogs, menus, toasts, tooltips, shortcuts, gestures and
icons. It leaves out the tabs widget, since an arrow key selects a tab, and choosing a show starts a
new season. Your shows is a list and not a data table, since it has nothing to sort or filter. The
designer doesn't use sortable, as lamps are only added at the end, or zoomable, as a drag there
moves a lamp.
