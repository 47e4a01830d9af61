# Arrows Toward Open Air

A logic puzzle on a diver's slate. You're given a flooded cave's exits and a few markers from its guideline, and you shade every other cell as water or rock so that every marker is true. Then a lamp tours the cave that you've mapped.

There are twelve dives, from 5 × 5 to 12 × 12, and endless uncharted caves in three sizes. Each has an address that can be shared, and your slates are kept in the browser.

    stet run --watch    # serves it at http://127.0.0.1:8080
    stet test           # most of the page's tests need Chromium
    stet prove
    stet release        # writes the site to site/dist

It's written in Stet, whose pages are experimental. It has been tried only in Chromium.

## Playing

- Click or drag to shade, and start on the same shade to rub it out. The right button, or Shift, uses the other pencil.
- On the slate, the arrow keys move a frame and Space shades it. W is water, R is rock, E rubs out, and H asks for a hint or takes it. "How to play" lists the rest.
- A hint names a cell, and draws what the other shade would do there. A red line is a swim through shaded water, and a dotted one is the best that a marker can still hope for. If the slate has a mistake, the hint is about that.
- Two switches turn off the step counts and the warnings. A full slate that's wrong still says why.

## The rules

1. Exits and markers are in water, and all water connects to an exit.
2. A distance counts whole steps through water to the nearest exit. No step is diagonal.
3. A single arrow is the one strictly best direction. A double arrow is a tie between exactly two. A number is the marker's exact distance.
4. Every cave has one solution, which has a loop round some rock and needs no guessing.
5. A hint that declares a cell rock shows the shortcut or other contradiction that water there would create. One that declares water does the same for rock.
6. An arrow leads into a dead end only if no swim that starts along it can reach an exit, through cells that aren't rock, without going against an arrow or returning to its marker. Going against an arrow is leaving a marker by a way that it doesn't point, or entering it from a cell that it points at.
7. A hint or a warning about a dead end names the marker of such an arrow, with the way if it's a double arrow, and turns it red. It picks the arrow on the slate that reaches the fewest cells, and crosses out just those cells, apart from any that have markers. If a swim could come back in at a double arrow's side, the words say so.
8. If no arrow is a dead end, but double arrows lead round in a circle, those are named and turn red, and nothing is crossed out. Water that's walled in is said to be cut off, and its arrows aren't blamed for a dead end.

The brief leaves some things open. Here a map is finished only when its rock is shaded too, though a button fills that in once all the water is found. A cell from which three ways tie never has a marker. There's no rule against pools or dead ends, so the markers alone decide every cell.

## What's proved

These hold for every puzzle and slate, whenever the call returns. Their claims are in site/src/rules/.

- **Distances are the shortest swims** (survey.stet). Each one can be swum, no swim is shorter, and water has none only if it can't reach an exit. That a step goes to the cell beside it, and doesn't wrap round the slate, is only tested.
- **A map is accepted exactly when it's fully shaded and keeps rules 1 to 3** (judge.stet, sketch.stet).
- **A cave has exactly one solution** (cave.stet). A puzzle becomes a `Cave` only if single deductions fill it in, and none of those can lose a solution.
- **A warning is never a false alarm** (flaws.stet). If a contradiction is found, no way of finishing the slate works.
- **A hint is never wrong** (hints.stet). It gives the true shade of a cell that the player hasn't got right yet. It argues only from cells that are true, and it has the contradiction that's found when that cell gets the other shade.
- **An arrow that's blamed for a dead end leads into one,** as rule 6 has it, and the cells that are found for it are just those that a swim along it can reach (traps.stet). Putting that into words, red and crosses is only tested.
- **An exit or a marker can't be shaded over,** by a stroke or by a saved slate (sketch.stet).
- **The lamp's route stays in water,** and goes one step at a time (tour.stet).

That a cave has a loop is checked each time that one is made. Counting the loops is only tested.

## What's only tested

- That there's always a hint until the map is finished, and that a full slate that's wrong always has a contradiction to show.
- A contradiction's words and its picture, including the dotted route.
- That the blamed arrow reaches the fewest cells, that a circle is named only if no arrow is a dead end, and that what's said of a circle is true.
- That the twelve dives are all caves, and that charting a new one comes to an end. That each has a double arrow, an arrow that leads away from the exits, and water that's all joined up.
- That the lamp lights all the water and leaves by an exit.
- All of the page: strokes, undo, keys, addresses, saving, two tabs at once, and what the canvas shows. The tests read its pixels, so they tell one digit from two but can't read a number.

The tests also compare distances, dead ends and circles with slow models, and the reasoning with trying every shading of small puzzles.

## The code

| In site/src/ | |
|-|-|
| rules/ | The game, with no vars or views. judge.stet states the rules, flaws.stet finds contradictions, traps.stet finds the arrows to blame for one, and carve.stet and chart.stet make new caves |
| draw/ | Painting the slate, a contradiction, the finished cave and the lamp |
| session.stet, voyage.stet, logbook.stet, lamplight.stet | The state: the open dive, its address, what's saved, and the tour |
| explain.stet, wording.stet | What the page says |
| The rest | The views |

An uncharted cave is named by its seed. So a change to the charting, or to how much effort a flaw is said to take, changes the cave behind each link. A test pins one seed, to give warning of that.

The page uses Stet's look, icons, dialog, toasts, shortcuts and undo. It leaves out extra/zoomable, because a drag on the slate has to shade it, and the largest cave fits a phone.
