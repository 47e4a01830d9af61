# Arrows Toward Open Air

This is a logic puzzle that you play in a browser. A diver's slate shows a flooded cave as a grid, with only its exits and a few markers from the guideline. Each marker's arrow points along the shortest swim to an exit, even when that leads away from it. A number says how many steps that swim takes, and a double arrow means that two ways tie.

You shade every other cell as water or rock, so that every marker is true, and then a lamp tours the cave that you've mapped. There are twelve dives, from 5 × 5 to 12 × 12, and endless uncharted caves in three sizes. Each has an address that you can share, and your slates are kept in the browser.

## Running it

The page is written in Stet, whose pages are experimental.

    stet run --watch    # serves it at http://127.0.0.1:8080
    stet test           # most of the page's tests need Chromium
    stet test --scripts # also drives the built site in Chromium
    stet prove
    stet release        # writes the site to site/dist

## Playing

Open http://127.0.0.1:8080/?dive=1. Its exits are the two suns, at D1 and C5.

        A     B     C     D     E
    1   .     →2    .     ☼     .
    2   .     .     .     .     .
    3   .     ←→6   .     →4    .
    4   .     .     .     .     ↓3
    5   →2    .     ☼     .     .

1. Press "Hint", and the note beside the slate says:
   > **C1 must be water** Suppose that it's rock. Then the arrow at B1 points into rock.
2. Press "Shade it as water". B1's marker is now true, since the exit is two steps east of it.
3. Click B2, which shades it as water. A red line shows why that's wrong:
   > **That can't be right** As the slate stands, a swim north from B3 (red) reaches open air in 4 steps: 2 to the marker at B1, and then its 2. That's a shortcut, since the marker says 6.
4. Right-click B2 to make it rock, and the warning goes.
5. Shade the rest of rows 1, 3 and 5 as water, with A2 and E2, and press "Fill in the rock". The note says "Mapped", and the lamp sets off.

Click or drag to shade, and start on the same shade to rub it out. The right button, Shift or Ctrl uses the other pencil. On the slate, the arrow keys move a frame and Space shades it. W is water, R is rock, and E rubs out. "How to play" lists the other keys.

"Hint" (H) shows you a mistake if you've made one, or else a cell that can be worked out, and a second H takes the hint. "Ask" (A) lets you choose the cell. "Suppose" (S) begins a trial, in which you can try out an idea and then take it all back.

Two switches turn off the step counts and the warnings. A full slate that's wrong still says why, and a hint or a warning still counts its own steps.

## What's proved

Stet's prover has checked these for every cave, and for every slate that a player or a hint can make. That the page uses them rightly, from which cell a tap lands on to what's drawn and saved, is only tested. Each holds whenever the code finishes, and that it always finishes is proved only where that's said.

**The puzzle is fair.**

- A step goes to the cell beside it, in its own direction, and never wraps round the slate.
- A distance is the shortest swim to an exit. Water has none only if it can't reach one.
- A map is accepted exactly when it's fully shaded and keeps rules 1 to 3 below.
- A cave has exactly one solution, and never needs a guess. While your slate is right but unfinished, there's always a cell whose other shade would make a contradiction.

**Warnings tell the truth.**

- If you're warned, there's no way to finish the slate as it stands.
- A contradiction is always found on a full slate that's wrong. On any other, one is found if water has no hope of getting out, a marker has none of meeting its number, or shaded water makes a shortcut. A half-shaded slate can still be wrong in a way that's too deep for a warning.
- A red route is a real swim through shaded water, as far as an exit or a number. It never goes back through its marker, and it beats that marker or ties where it mustn't.
- A dotted route keeps out of rock, follows the arrows to an exit or a number, and has just the steps that it's said to. You couldn't do better even if every unshaded cell were water, so long as no marker's number is beaten and both ways of each double arrow count.
- Water that's called cut off has only rock round it, and no exit. Such water is never said to be trapped by its arrows.
- An arrow that's blamed for a dead end leads into one, whose cells are just those that a swim along it can reach. No other is smaller, unless it's walled in.
- A circle of double arrows is blamed only if there's no such dead end. Each has a way that can't get out without passing another of them, and none only leads into the circle.

**Hints are never wrong.**

- There's a hint until the map is finished. It gives the true shade of a cell that you haven't got right yet, and that's one of your mistakes if you've made any.
- If you've made none, it argues from your own slate, and picks the contradiction that's easiest to see. The game judges that roughly by how many cells you'd have to look at.
- "Ask" answers for just the unshaded cells, as rule 16 says, and taking its answer changes no other cell.
- The contradiction in a hint or an answer is a true one, and its picture keeps all that you've got right. An answer, or a hint about a mistake, may also use cells that you haven't found yet. Those have their true shades, but it gives no reason for them.
- Finding a warning, a hint, or an answer to "Ask" or "Rule it out", and putting it into words, always ends and never crashes. That's proved of the very functions that the page calls.

**Strokes, trials and saves change only what they should.**

- An exit or a marker can't be shaded over, by a stroke or by a saved slate. A saved slate that fits its cave is taken whole, and filling in the rock changes no cell that's shaded.
- Nothing that you shade in a trial changes a cell from before it, and "Drop" gives back exactly the slate that you began from. "Keep" changes no shade, and a map isn't solved while it's on trial.
- A trial's supposition is the first cell that you shade in it, and neither shading a cell nor filling in the rock changes it. That a drag leaves it alone too is only tested.
- "Rule it out" keeps rules 12 to 14: it tells guesses from cells that follow, gives the first answer that applies, and never spoils settled cells that were right.
- A save has this tab's work on each dive, unless another tab changed that dive while the work was waiting, and the game knows just which dives those are. Every other dive stays as it's stored, a mapped dive stays mapped, and work waits until it's seen in the storage. It's only tested that a tab takes up another's newer slate before changing it, and two saves within a few milliseconds can lose one of them.

**The tour and the count of loops are right.**

- A cave's count of loops is its number of islands, which are bodies of rock that don't reach the edge.
- The lamp's route goes in by an exit, passes through all the water, and leaves by an exit, one step at a time and never through rock.

That a cave has a loop, and water that's all joined up, is checked each time that one is made.

## What's only tested

- A contradiction's words, lines, crosses and red markers are tested to match it and the slate that's shown. The tests read the canvas's pixels, so they tell one digit from two but can't read a number.
- A warning, or a hint about a mistake, is tested to be the easiest one to see. Such a hint, or an answer to "Ask", is tested to look ahead to no cell that it could do without. Hint's choices are pinned on six slates of four dives.
- The twelve dives are tested to be fair, each with a double arrow and an arrow that leads away from the exits. Tests also check that charting a new cave comes to an end, that a link still gives the same cave, that each island has one loop of water round it, that guesses are named in reading order, and that a slate and its trial read back from their saved text.
- All that you do on the page is only tested. That includes the example above, strokes, double clicks, keys, Undo, addresses, the note and its buttons, the lamp's beam, saving, two tabs, full storage and its notice, and what "Dives" lists.
- The slate is tested to stay still during a stroke in five windows, with five kinds of note. Rule 11 is tested in 16 windows, with nothing overlapping.
- A script crashes Chromium's GPU process, and checks that every picture comes back.

The tests also compare distances, loops, dotted routes, dead ends, circles and the answers to "Rule it out" with slow, plain models. They compare the reasoning with trying every shading of small puzzles, and two tabs' random play with a model of what each has to save.

The page has been tried only in Chromium, with emulated touch. No real phone or screen reader has been tried. Nor has a real graphics driver's reset, or a phone taking back its memory, since the script's GPU is drawn in software. The arrow that marks more words in the note has only been checked by eye.

## The rules

### The cave

1. Exits and markers are in water, and all water connects to an exit.
2. A distance counts whole steps through water to the nearest exit. No step is diagonal.
3. A single arrow is the one strictly best direction. A double arrow is a tie between exactly two. A number is the marker's exact distance.
4. Every cave has one solution, which has a loop round some rock and needs no guessing. Its water is all joined up, so that the lamp can tour it.

A map is finished only when its rock is shaded too, though a button fills that in once all the water is found. A cell from which three ways tie never has a marker. There's no rule against pools or dead ends, so the markers alone decide every cell.

### Hints and warnings

5. A hint that declares a cell rock shows the shortcut or other contradiction that water there would create. One that declares water does the same for rock.
6. An arrow leads into a dead end only if no swim that starts along it can reach an exit, through cells that aren't rock, without going against an arrow or returning to its marker. Going against an arrow is leaving a marker by a way that it doesn't point, or entering it from a cell that it points at.
7. A hint or a warning about a dead end names the marker of such an arrow, with the way if it's a double arrow, and turns it red, apart from a double arrow's other way. It picks the arrow on the slate that reaches the fewest cells, and crosses out just those cells, apart from any that have markers. If a swim could come back in at a double arrow's side, the words say so.
8. If no arrow is a dead end, but double arrows lead round in a circle, those are named and turn red, and nothing is crossed out. Water that's walled in is said to be cut off, and its arrows aren't blamed for a dead end.

A red line is a swim through shaded water, and a dotted one is the best that a marker can still hope for. If a double arrow's shorter way would seem to beat that, the words name the arrow.

### Links and saving

9. A link always gives the same cave, so links need no version, and any new way of charting would take a new form of address.
10. A save never erases what another tab has saved, and every slate that has been saved still opens.

Each stroke is saved at once, and tabs share their slates. If two change the same dive, the first to save wins, and the other takes up its slate. A browser's crash may lose the last minute of strokes, which is an accepted limit.

Wipe doesn't ask first, since Undo brings the slate back. It no longer can once the page is reloaded or closed, another dive is opened, another tab's change to this dive is taken up, or 1,000 more changes have been made.

"Dives" lists the twelve dives, and any uncharted cave that you've left unfinished. A second go at a mapped cave is listed until it's solved or wiped, even when it's full. An older version of the page doesn't keep track of that when it saves, so a full one is then listed only once it has next been opened.

### The screen

11. A hint's picture and its words can be seen together on a sideways phone. In any window that's wider than it's tall, from 568 × 320 up, the whole slate, both pencils, the note with its buttons, and Undo are in view without scrolling the page. Words that are too long scroll inside the note, with an arrow at each edge that has more. This rule is promised only at the browser's default font size.

On a sideways phone, the slate is beside the note, and the switches and the key are further down the page. Turning the phone keeps the slate, its history and any hint. If the browser resets its graphics, every picture comes back by itself once it can draw again.

### Trials

"Suppose" begins a trial on any slate that has an unshaded cell, and closes any hint. What's already shaded is *settled*. The first cell that you then shade is the *supposition*, and strokes change neither it nor a settled cell. "Keep" (K) settles every trial cell, right or wrong. "Drop" (D) and "Rule it out" (O) work as follows, even with warnings off.

12. A trial cell *follows* if its other shade would make a contradiction, of any kind that warnings find, given the settled cells, the supposition, and the trial cells already found to follow. The order of the strokes doesn't matter, and no unshaded cell is filled in for the player. Any other trial cell is a *guess*.
13. "Rule it out" needs a supposition, and gives the first of these answers that applies. Only the second changes the slate.
    1. The settled cells alone have a contradiction. It's shown, and said to be older than the trial.
    2. Those, the supposition and the cells that follow have one. The trial is dropped, and the supposition's cell is settled with the other shade.
    3. The whole slate has one. Every guess is marked with a "?", and the first three in reading order are named.
    4. There's no contradiction yet.
14. If the settled cells are right, they're still right after "Rule it out", whatever was shaded in the trial.
15. "Drop" gives back exactly the slate that the trial began from.

An answer from "Rule it out" stays until the slate or its trial changes, and a hint or a question only covers it. Like a hint, it isn't saved.

Trial cells are loose tiles with dashed edges, and the supposition has a lilac ring. Step counts and warnings take trial cells as shaded, so a trial that fills the slate wrongly says why. There are no hints during a trial, and nothing is mapped or toured until it's kept. "Fill in the rock" adds trial cells, and if there's no supposition yet, that's the first of them in reading order.

Beginning a trial, each stroke in it and ending it are each one step for Undo, and Wipe clears the trial too. A slate and its trial are saved, and shared between tabs, as one piece of work. "Dives" counts trial cells as a start, but not a trial that has none, and previews only settled cells.

### Asking about a cell

16. "Ask" gives the true shade of the cell that's picked. If the slate has a mistake, it gives Hint's own hint instead, whichever unshaded cell is picked.
17. Asking never changes the slate, or the hints that Hint gives. Taking the answer changes just the cell that it names, and never wrongly.

"Ask" doesn't work during a trial, while a hint is open, or on a slate with no unshaded cell. It's no step for Undo, and isn't saved.

The note says "Which cell?", with any warning after it, and the slate takes the keyboard's focus. You pick a cell with either button or a tap, or with Space or Enter on the framed one, and dragging on from there shades nothing. A shaded cell, a marker or an exit does nothing, and the note goes on asking. "Close" or Escape calls the question off. So do Hint, Suppose, opening another dive and any change to the slate, such as by W, R, E, Undo or another tab.

The answer is a hint, to take or close like any other. If the cell can't be worked out in one step, the hint looks ahead to the cells that its argument needs, each in a dashed frame.

### Strokes and double clicks

18. A stroke changes only cells that the player pressed or dragged over, and the second half of a double click that was meant for something else changes none.

The slate stays still under a finger or the mouse until it's let go, and the wheel does nothing meanwhile. If it's moved all the same, as by turning the phone, the stroke ends there.

A click or a tap is a *second half* if it begins within half a second of the last one's end, and within 24 CSS pixels of it. It does nothing if the first half opened a dive, closed a dialog, picked a cell for "Ask" or brought up a hint. Otherwise it's ignored only if it lands on a cell that has just come under it, as after "Dismiss". Keys aren't held back, and nor are two quick strokes on one cell.

### Work that can't be saved

19. The page never says "Mapped" of unsaved work unless the notice is showing.

If the browser has no room, a notice says so, and the tab holds on to its work. Once there's room, its next change saves the switches, and every dive that no other tab has changed meanwhile. A dive that was changed and then put back counts as unchanged.

Where another tab has changed such a dive, that tab's save stands. This one goes on showing its own slate, unsaved, and its notice says that another tab has changed the dive, and that a reload takes up that slate. While some other dive is open, it names the dive, unless there's also work that only lacks room.

The notice goes when nothing is left unsaved. Once dismissed, it comes back:

- when saving fails afresh;
- when another tab changes an unsaved dive, or such dives are all that's left;
- at each change to such a dive;
- when a dive that can't be saved is mapped, or opened with its map finished.

While it's dismissed, an unsaved map is "Solved, but not saved" in the note. Its card in "Dives" says "Not saved", unless an earlier map of that dive is stored, in which case it still says "Mapped".

## The code

| In site/src/ | What it holds |
|-|-|
| rules/ | The game and its claims, with no vars or views. judge.stet says what makes a map true, flaws.stet finds contradictions, sketch.stet holds a slate and its trial, chart.stet makes new caves, and proofs/ has the longer proofs' steps |
| logbook.stet, rules/book.stet | What's saved, and how a tab's work is merged into it |
| session.stet, voyage.stet, lamplight.stet | The open dive, its address, and the tour |
| notice.stet | When the notice shows, what it says, and when the page may say "Mapped" |
| explain.stet, wording.stet, notes.stet | What the page says, and which of that the note shows |
| presses.stet, board.stet | Double clicks, and the pointer on the slate |
| draw/, painter.stet, picture.stet | Painting the canvases, and keeping them painted |
| player.tests | The helpers that the page's tests share |

An uncharted cave is named by its seed. So a change to the charting, or to how much effort a flaw is said to take, would change the cave behind each link, which rule 9 forbids. To catch that, tests pin 105 seeds across the three sizes, and open one link of each size in the page.

A trial is saved in its slate's own text, as rules/notation.stet describes, so the two can't be parted. A version of the page from before trials shows such a dive as fresh, and a stroke there would replace it.

Nothing is charted to draw "Dives", so the logbook notes which full slates of mapped caves are wrong.

The page uses Stet's look, icons, dialog, toasts, shortcuts and undo. It leaves out extra/zoomable, because a drag on the slate has to shade it, and the largest cave fits a phone. The notice of unsaved work is the page's own. A storage slot's would go at the next good save, though a dive was still unsaved, and a toast would cover the controls of a sideways phone.
