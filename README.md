# Arrows Toward Open Air

A logic puzzle on a diver's slate. You're given a flooded cave's exits and a few markers from its guideline, and you shade every other cell as water or rock so that every marker is true. Then a lamp tours the cave that you've mapped.

There are twelve dives, from 5 × 5 to 12 × 12, and endless uncharted caves in three sizes. Each has an address that can be shared, and your slates are kept in the browser. "Dives" lists the twelve, and any uncharted cave that you've left unfinished. A second go at one is listed until it's solved or wiped, even when it's full. If an older version of the page saved it full, it's listed once it has next been opened.

    stet run --watch    # serves it at http://127.0.0.1:8080
    stet test           # most of the page's tests need Chromium
    stet test --scripts # also crashes Chromium's GPU process under the built site
    stet prove
    stet release        # writes the site to site/dist

It's written in Stet, whose pages are experimental. It has been tried only in Chromium.

## Playing

- Click or drag to shade, and start on the same shade to rub it out. The right button, or Shift, uses the other pencil.
- The slate stays still under a finger or the mouse until it's let go, and the wheel does nothing meanwhile. If it's moved all the same, as by turning the phone, the stroke ends there.
- After a click or tap that opens a dive, closes a dialog, picks a cell for "Ask" or brings up a hint, a second does nothing if it begins within half a second of the first's end, and within 24 CSS pixels of it. After any other click or tap, that second one is ignored only if it lands on a cell that has just come under it, as after "Dismiss". Keys aren't held back, and nor are two quick strokes on one cell.
- On the slate, the arrow keys move a frame and Space shades it. W is water, R is rock, E rubs out, H asks for a hint or takes it, and A asks about a cell. "How to play" lists the rest.
- A hint names a cell, and draws what the other shade would do there. A red line is a swim through shaded water, and a dotted one is the best that a marker can still hope for. If a double arrow's shorter way would seem to beat that, the words name the arrow. If the slate has a mistake, the hint is about that.
- On a sideways phone, the slate is beside the note, and the switches and the key are further down the page. Turning the phone keeps the slate, its history and any hint.
- If the browser resets its graphics, every picture comes back by itself once it can draw again.
- Two switches turn off the step counts and the warnings. A full slate that's wrong still says why, and a hint or a warning still counts its own steps.
- Wipe doesn't ask first, since Undo brings the slate back. It no longer can once the page is reloaded or closed, another dive is opened, another tab's change to this dive is taken up, or 1,000 more changes have been made.
- Each stroke is saved at once, but a browser's crash may lose the last minute of them, which is an accepted limit.
- Tabs share their slates. If two change the same dive, the first to save wins, and the other takes up its slate.
- If the browser has no room, a notice says so, and the tab holds on to its work. Once there's room, its next change saves every dive that no other tab has changed meanwhile, and the switches. A dive that was changed and then put back counts as unchanged.
- Where another tab has changed such a dive, that tab's save stands. This one goes on showing its own slate, unsaved, and its notice says that another tab has changed the dive, and that a reload takes up that slate. While some other dive is open, it names the dive, unless there's also work that only lacks room.
- The notice goes when nothing is left unsaved. Once dismissed, it comes back when saving fails afresh, when another tab changes an unsaved dive or such dives are all that's left, at each change to such a dive, and when a dive that can't be saved is mapped, or opened with its map finished.
- While it's dismissed, an unsaved map is "Solved, but not saved" in the note. Its card in "Dives" says "Not saved", unless an earlier map of that dive is stored, in which case it still says "Mapped".

## Asking about a cell

"Ask", or A, lets you choose the cell that a hint is about. It doesn't work during a trial, while a hint is open, or on a slate with no unshaded cell.

The note says "Which cell?", with any warning after it, and the slate takes the keyboard's focus. Pick an unshaded cell with either button or a tap, or with Space or Enter on the framed one. That shades nothing, even if you go on to drag. A shaded cell, a marker or an exit does nothing, and the note goes on asking.

The answer is a hint, as rule 16 says, to take or close like any other. If the cell can't be worked out from the slate in one step, the hint looks ahead to the cells that its argument needs, each in a dashed frame. Taking it doesn't shade those.

"Close" or Escape calls the question off. So do Hint, Suppose, opening another dive and any change to the slate, such as by W, R, E, Undo or another tab. Asking is no step for Undo, and isn't saved.

## Trials

"Suppose", or S, begins a trial on any slate that has an unshaded cell, and closes any hint. What's already shaded is settled. The first cell that you then shade is the supposition, and strokes change neither it nor a settled cell. Three buttons end the trial, or try to:

- "Keep", or K, settles every trial cell, right or wrong.
- "Drop", or D, rubs them all out.
- "Rule it out", or O, checks your argument as rules 12 and 13 say, even with warnings off.

Trial cells are loose tiles with dashed edges. The supposition has a lilac ring, and a guess that "Rule it out" finds has a "?".

Step counts and warnings take trial cells as shaded, so a trial that fills the slate wrongly says why, as any full slate does. There are no hints during a trial, and nothing is mapped or toured until it's kept. "Fill in the rock" adds trial cells, and if there's no supposition yet, that's the first of them in reading order.

Beginning a trial, each stroke in it and ending it are each one step for Undo, and Wipe clears the trial too. A slate and its trial are saved, and shared between tabs, as one piece of work. "Dives" counts trial cells as a start, but not a trial that has none, and previews only settled cells.

An answer from "Rule it out" stays until the slate or its trial changes, and a hint or a question only covers it. Like a hint, it isn't saved.

## The rules

1. Exits and markers are in water, and all water connects to an exit.
2. A distance counts whole steps through water to the nearest exit. No step is diagonal.
3. A single arrow is the one strictly best direction. A double arrow is a tie between exactly two. A number is the marker's exact distance.
4. Every cave has one solution, which has a loop round some rock and needs no guessing. Its water is all joined up, so that the lamp can tour it.
5. A hint that declares a cell rock shows the shortcut or other contradiction that water there would create. One that declares water does the same for rock.
6. An arrow leads into a dead end only if no swim that starts along it can reach an exit, through cells that aren't rock, without going against an arrow or returning to its marker. Going against an arrow is leaving a marker by a way that it doesn't point, or entering it from a cell that it points at.
7. A hint or a warning about a dead end names the marker of such an arrow, with the way if it's a double arrow, and turns it red, apart from a double arrow's other way. It picks the arrow on the slate that reaches the fewest cells, and crosses out just those cells, apart from any that have markers. If a swim could come back in at a double arrow's side, the words say so.
8. If no arrow is a dead end, but double arrows lead round in a circle, those are named and turn red, and nothing is crossed out. Water that's walled in is said to be cut off, and its arrows aren't blamed for a dead end.
9. A link always gives the same cave, so links need no version, and any new way of charting would take a new form of address.
10. A save never erases what another tab has saved, and every slate that has been saved still opens.
11. A hint's picture and its words can be seen together on a sideways phone. In any window that's wider than it's tall, from 568 × 320 up, the whole slate, both pencils, the note with its buttons, and Undo are in view without scrolling the page. Words that are too long scroll inside the note, with an arrow at each edge that has more. This rule is promised only at the browser's default font size.
12. A trial cell *follows* if its other shade would make a contradiction, of any kind that warnings find, given the settled cells, the supposition, and the trial cells already found to follow. The order of the strokes doesn't matter, and no unshaded cell is filled in for the player. Any other trial cell is a *guess*.
13. "Rule it out" needs a supposition, and gives the first of these answers that applies. Only the second changes the slate.
    1. The settled cells alone have a contradiction. It's shown, and said to be older than the trial.
    2. Those, the supposition and the cells that follow have one. The trial is dropped, and the supposition's cell is settled with the other shade.
    3. The whole slate has one. Every guess is marked, and the first three in reading order are named.
    4. There's no contradiction yet.
14. If the settled cells are right, they're still right after "Rule it out", whatever was shaded in the trial.
15. "Drop" gives back exactly the slate that the trial began from.
16. "Ask" gives the true shade of the cell that's picked. If the slate has a mistake, it gives Hint's own hint instead, whichever unshaded cell is picked.
17. Asking never changes the slate, or the hints that Hint gives. Taking the answer changes just the cell that it names, and never wrongly.
18. A stroke changes only cells that the player pressed or dragged over, and the second half of a double click that was meant for something else changes none.
19. The page never says "Mapped" of unsaved work unless the notice is showing.

The brief leaves some things open. Here a map is finished only when its rock is shaded too, though a button fills that in once all the water is found. A cell from which three ways tie never has a marker. There's no rule against pools or dead ends, so the markers alone decide every cell.

## What's proved

These are proved of the game's rules, in site/src/rules/, for every cave and every slate that a player or a hint can make. That the page uses those rules rightly, from which cell a tap lands on to what's drawn and saved, is only tested. Each holds whenever the code finishes, and that it always finishes is proved only where that's said.

- **A step goes to the cell beside it,** in its own direction, and never wraps round the slate (grid.stet).
- **Distances are the shortest swims** (survey.stet). Each one can be swum, no swim is shorter, and water has none only if it can't reach an exit.
- **A map is accepted exactly when it's fully shaded and keeps rules 1 to 3** (judge.stet, sketch.stet).
- **A cave has exactly one solution, and never needs a guess,** in whatever order its cells are found (cave.stet). While the slate is right but unfinished, there's always a cell whose other shade would make a contradiction.
- **A warning is never a false alarm** (flaws.stet). If a contradiction is found, no way of finishing the slate works.
- **A contradiction's routes and cells are true of the slate** (flaws.stet, routes.stet).
  - A red route stays in shaded water as far as an exit or a number, never goes back through its marker, and beats that marker or ties where it mustn't.
  - A dotted route keeps out of rock, follows the arrows to an exit or a number, and has just the steps that it's said to. No fewer can be hoped for, if every unshaded cell were water, no marker's number were beaten, and both ways of each double arrow had to count.
  - Water that's called cut off is in a pocket that has no exit and only rock round it. Water that's walled in like that is never called trapped by its arrows.
- **A full slate that's wrong always has a contradiction to show** (flaws.stet). On any other slate, one is found whenever water has no hope of getting out, a marker has none of meeting its number, or shaded water makes a shortcut. A half-shaded slate can still be wrong in a way that's too deep for a warning.
- **There's a hint until the map is finished, and it's never wrong** (hints.stet). It gives the true shade of a cell that the player hasn't got right yet, and that's one of the mistakes if there are any. If there's no mistake, it argues from the player's own slate, and no other cell's contradiction is easier to see, as flaws.stet rates that.
- **"Ask" has an answer for just the unshaded cells, and it's never wrong** (hints.stet). If there's no mistake, it gives the true shade of the cell that's picked, and otherwise it's the very hint that Hint gives. Shading the cell as it says changes no other cell.
- **A hint or an answer has a true contradiction for its cell's other shade** (hints.stet). Its picture keeps all that the player has got right. An answer, or a hint about a mistake, may also need cells that she hasn't found yet. Those have their true shades, but it gives no reason for them.
- **An arrow that's blamed for a dead end leads into one,** as rule 6 has it (traps.stet). Its cells are just those that a swim along it can reach. No other dead end has fewer, unless it's in water that's walled in.
- **A circle is found only if there's no such dead end, and it is a circle** (traps.stet). Each of its arrows is one way of a double arrow that can't get out without passing another of them, and none only leads into the circle.
- **Finding a warning, a hint, or an answer to "Ask" or "Rule it out", and putting it into words, always ends and never panics** (site/src/proofs/explain.stet). That's proved of copies of the page's calls, which put a contradiction into words with the slate that it was found on.
- **An exit or a marker can't be shaded over,** by a stroke or by a saved slate. A saved slate that fits its cave is taken whole, and filling in the rock changes no cell that's shaded (sketch.stet).
- **"Drop" gives back exactly the slate that the trial began from** (sketch.stet). Nothing that's shaded in a trial changes a settled cell. The supposition is the first cell that's shaded, and neither shading a cell nor filling in the rock changes it. That a drag leaves it alone too is only tested. "Keep" changes no shade, and a map isn't solved while it's on trial.
- **Settled cells that are right are still right after "Rule it out",** whatever was shaded in the trial (argument.stet).
- **"Rule it out" gives the first answer of rule 13 that applies,** and only the second changes anything (argument.stet). The cells that it takes to follow are just those of rule 12, in whatever order they're found, and the guesses are all the other trial cells.
- **A save has a tab's work on each dive, unless another tab changed that dive while the work was waiting to be saved** (book.stet). Every other dive stays as it's stored, a mapped dive stays mapped, work waits until it's seen in the storage, and of the dives that are waiting, it finds just those that another tab has changed. What the notice makes of that is only tested. All this is only part of rule 10. That a tab takes up another's newer slate before it changes that dive is only tested, and two saves within a few milliseconds can lose one of them.
- **The count of loops is the number of islands:** bodies of rock that don't reach the edge (passages.stet).
- **The lamp's route goes in by an exit, passes through all the water, and leaves by an exit,** one step at a time and never through rock (tour.stet).

That a cave has a loop, and water that's all joined up, is checked each time that one is made.

## What's only tested

- Turning a contradiction into words, lines, crosses and red markers, and that the page shows it with the slate that it was found on.
- That a warning, or a hint about a mistake, is the easiest one to see, and that such a hint, or an answer to "Ask", looks ahead to no cell that it could do without.
- That Hint gives the same hints as it did before there was "Ask", on six slates of four dives.
- That the twelve dives are all caves, and that charting a new one comes to an end. That each has a double arrow and an arrow that leads away from the exits.
- That a link still gives the same cave.
- That guesses are named in reading order, and that a slate and its trial read back from their saved text.
- That each island has one loop of water round it.
- All of the page: strokes, double clicks, picking a cell and calling the question off, a trial's buttons and how long an answer stays, undo, keys, addresses, saving, two tabs at once, a tab that has missed a save, full storage and its notice, which caves "Dives" lists, the lamp's beam, and what the canvas shows. The tests read its pixels, so they tell one digit from two but can't read a number.
- That the slate stays still during a stroke, in five windows with five kinds of note.
- That every picture comes back after Chromium's GPU process crashes, by test/graphics_reset.mjs. That GPU is drawn in software, so a real driver's reset, or a phone taking back its memory, can only be checked by hand, and hasn't been.
- That the game is in view, with nothing overlapping, in 16 wide windows. The arrow that marks more words has only been checked by eye.

The tests also compare distances, loops, dotted routes, dead ends, circles and the answers to "Rule it out" with slow models, the reasoning with trying every shading of small puzzles, and two tabs' random play with a model of what each has to save.

## The code

| In site/src/ | |
|-|-|
| rules/ | The game, with no vars or views. judge.stet states the rules, flaws.stet finds contradictions, traps.stet and ties.stet find the arrows that their words name, sketch.stet holds a slate and its trial, argument.stet checks a trial's argument, carve.stet and chart.stet make new caves, and book.stet merges a tab's work into the logbook |
| rules/proofs/, proofs/ | The steps of the longer proofs |
| draw/ | Painting the slate, a trial, a contradiction, the finished cave and the lamp |
| session.stet, voyage.stet, logbook.stet, lamplight.stet | The state: the open dive, its address, what's saved, and the tour |
| painter.stet, picture.stet | Keeping the canvases painted, even after the browser resets its graphics |
| presses.stet | Dropping the second half of a double click |
| explain.stet, wording.stet | What the page says |
| The rest | The views |

An uncharted cave is named by its seed. So a change to the charting, or to how much effort a flaw is said to take, would change the cave behind each link, which rule 9 forbids. To catch that, tests pin 105 seeds across the three sizes, and open one link of each size in the page.

A trial is saved in its slate's own text, as notation.stet describes, so the two can't be parted. A version of the page from before trials shows such a dive as fresh, and a stroke there would replace it.

Nothing is charted to draw "Dives", so the logbook notes which full slates of mapped caves are wrong. An older version of the page drops those notes when it saves, and each comes back when its cave is opened.

The page uses Stet's look, icons, dialog, toasts, shortcuts and undo. It leaves out extra/zoomable, because a drag on the slate has to shade it, and the largest cave fits a phone. The notice of unsaved work is the page's own. A storage slot's would go at the next good save, though a dive was still unsaved, and a toast would cover the controls of a sideways phone.
