# Teach Five Sardines

A game in a web page, drawn on a 2D canvas. Two hundred sardines have to parade through a series of
hoops, and you only have time to teach five a day. The rest just follow their neighbors.

It's written in Stet, whose pages are experimental. It has only been tried in Chromium.

    stet run --watch    # serves it at http://127.0.0.1:8080
    stet test           # needs Node 22.15 or later, and Chromium
    stet prove

## How to play

1. **Choose** pupils, by clicking them in the big tank or from the roster. Bold fish pull hard for
   their lamp, and can leave the school behind. Shy ones seldom turn it.
2. **Teach** them, by dropping food under the side tank's lamp. Then return them to the school.
3. **Rehearse.** Light each lamp in turn, with Space, the number keys or a click. Change too soon
   and the tail cuts the corner. Light two colors, and the school may split between its teachers.
   A lamp can be dragged a little way.
4. **Reward** earlier pupils with a treat (T) at their lamp, or their lessons fade overnight.
5. **Parade,** once, on the last day. The stars take 100, 160 and 190 fish.

There are three shows, with one, two and three colors of lamp. The browser keeps the season in hand
and your best tallies. A page that's closed during the parade comes back to just before it, and if
you play in two tabs, the season that changed last is the one that's kept.

## The rules, and how they're checked

| Rule | Proved | Only tested |
|-|-|-|
| Untrained fish steer only by nearby fish and obstacles. | On every tick, an untrained fish in the big tank moves just as it would with no lamps, and stays untrained. Taking away the fish that are out of its sight changes nothing. | How far it sees, and which way neighbors, rims and the glass turn it. |
| A trained fish weighs its remembered lamp against the school. | With no lamp of its own color lit, it swims as it would in the dark. The lamp that it picks is lit and of its color. That lamp's weight is always more than nothing and less than everything, and never falls as boldness or the lesson grows. | That the weight is used as it should be, so that bold fish lead and stray and shy ones stay. That the nearer of two lamps wins. |
| Each sardine counts once, and only after every hoop in order. | On every tick of a run, a fish moves on by one hoop just when its move passes its next hoop. The total is the number of fish that have passed them all, and going round again adds nothing. Nothing is counted once the run is over. | The geometry of passing a hoop, which is between its rims and in the direction of its arrow. The clock. |
| Five pupils a day. | A day has at most five places. A fish only takes up a new color in the side tank, which uses a place, and netting, releasing and feeding never give a used place back. | That a reload doesn't give one back either. That there's one parade, on the last day. |
| Lessons fade without rewards. | A bite adds 20, up to 100, and a new color starts from nothing. A fish that wasn't fed that day loses 35 overnight, and one that was loses nothing. | Which fish reach the food. The loss of 1 a second at a lit lamp that has no food. |

Nothing about the drawing or the controls is proved. Page tests in Chromium play lessons, nights and
a whole matinee, read back the figures, and check the lamps, a hoop and the school by their pixels.
The counts that are painted beside the hoops aren't read back, and no test listens to the sound.
Other tests play whole runs on a few fixed schools, to show that each show can be won, that an
untrained school fails, and that rival lamps split it.

## The code

- site/src/rules has the game, with no vars or views. Start with steering, season and tally, which
  aquarium puts together.
- site/src/game.stet has the state and the clock, and logbook.stet has what's saved.
- site/src/paint draws the tanks, and site/src/views has the controls.

The page uses Stet's look, data table, dialogs, toasts, tooltips, shortcuts, gestures and icons. It
leaves out the tabs widget for choosing a show, since an arrow key selects a tab, and choosing a show
starts a new season.
