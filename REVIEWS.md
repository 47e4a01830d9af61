# Reviews

## 2027-01-09, of f40f281

One bug was found, in the page. None was found in the rules.

### Bug: on an upright phone, one tap can shade or rub out several cells

**Input.** Use a touch screen of 390 × 844, with nothing saved.

1. Open dive 12, and tap H11 and I11. The note says "That can't be right".
2. Swipe to the foot of the page, where the switches and the key are. Rows 5 to 12 are still in view.
3. Tap D11, with the finger moving one pixel sideways before it's lifted.

**Right answer.** Only D11 becomes water, since the finger never left the spot where D11 was. That's what the same tap does without step 2, or without the warning.

**What it did.** The slate jumped down 55 pixels under the finger, and D9, D10 and D11 all became water and were saved. If those three are already water, the tap rubs out all three. Undo takes it back, if the player notices.

It also happens with a hint or an answer open in place of the warning. On a fresh dive 12, steps 2 and 3 shade D10 and D11 after Hint, and D8 to D11 after asking about B6. It was seen at 430 × 932 and 768 × 1024 too, and with a mouse at 700 × 950. It wasn't seen in a wide window, or with a finger that doesn't move at all.

### For the owner to decide

Each of these was seen, and may be as you want it.

- **Should a double click on the picked cell shade it?** On dive 1, press Ask and double-click or double-tap D2. The answer, "D2 must be rock", is gone before it can be read, and D2 is saved as water. Pressing Space twice does the same to the framed cell. The ticket says that picking shades nothing, but also that the pencils then work as usual. Undo takes it back.
- **Should a double click on Hint take the hint?** On dive 1, it shades C1 as water, and the reason is gone before it can be read. Holding H is guarded against that, and a double click on Ask or Suppose counts once.
- **Is it enough for an answer to rest on cells that it doesn't argue for?** On a fresh dive 12, 96 of the 119 answers look ahead. The one for C10 gives away the shades of 22 other cells, with no reason for any of them.
- **Should a dismissed notice stay away while new work is being lost?** Fill the storage, shade A1 on dive 1, and then make room and shade E1 in a second tab. Dismiss the first tab's notice, and finish the dive there. It says "Mapped" with no notice, and after a reload the dive has only E1 and isn't mapped. README.md describes this.

### What was tried

All of it was on the built site in Chromium, with a mouse, keys and emulated touch.

- **The rules, against a separate model,** on the twelve dives and ten uncharted caves, including seeds 0 and 4294967295. That covered each solution, and some 300 random slates, half of them with mistakes. Their warnings, two answers from Ask on each, and "Rule it out" on a random trial all agreed with the model. No answer took over 0.4 s.
- **Doing things twice:** double clicks and taps on the note's buttons and the slate, held keys, Ask by keyboard alone, and a dialog opened during a question.
- **Saved work:** Wipe and Undo with a trial, two tabs, a frozen tab, storage that's full or refused, damaged saves, odd links, and Back during charting. Nothing was lost but as README.md says.
- **Rule 11,** with nine kinds of note in over 100 wide windows from 568 × 320 up. The game was always in view.

Not tried: a real phone, another browser, a browser's crash, two saves within milliseconds, and a tab on the page from before trials.

## 2027-01-09, of c997303

This looked where the review above didn't. One small bug was found, in the page, and none in the rules. The code hasn't changed since that review, so its bug is still open.

### Bug: a double click in "Dives" shades or rubs out a cell of the dive that it opens

**Input.** Use a touch screen of 390 × 844, with nothing saved. On dive 1, press "Dives", and double-tap the middle of the card "Even Split".

**Right answer.** Dive 3 opens with a fresh slate, as it does for one tap. The player was choosing a dive, and hadn't yet seen its slate. Where a button or a switch is under the card, such as Wipe, the second tap does nothing.

**What it did.** Dive 3 opened with E1 shaded as water and saved, and the note said "That can't be right".

It happens with a mouse too, wherever the card is over a cell that can be shaded, and with 60 to 300 ms between the clicks. At 1280 × 800, the middle of "The Long Way" is over dive 2's C2:

- On a fresh slate, C2 becomes water, and the note says nothing of it.
- If the player had saved C2 as water, it's rubbed out, and that's saved without a word.
- If she had left a trial with no supposition, it's now "Supposing that C2 is water".

Undo takes it back, if she notices before she reloads or opens another dive.

### For the owner to decide

Each of these was seen, and may be as you want it.

- **Should the slate come back by itself after the browser resets its graphics?** With Chromium's GPU process made to crash, the slate and the key's four symbols went blank, and still were eight seconds later. Moving the mouse over the slate brought it back, but not the symbols. No work was lost.
- **Should "Dives" list a second go at a mapped cave that's full but wrong?** Map `?dive=cavern-1`, wipe it, and shade A1: it's listed as started. Shade all the rest as water and open dive 1: it's no longer listed, so only its address leads back. A test expects that, but README.md says that any cave left unfinished is listed.
- **Does rule 11 have to hold with larger type?** With the browser's font size at 24 px, in a window of 568 × 320, a hint's words get no room at all, its buttons cover half of its title, and the slate is 100 pixels wide. The words could be seen at 20 px, and at 24 px in five larger windows from 667 × 375 up.

### What was tried

All but the charting was on the released site in Chromium.

- **What the canvas draws, against the note's words and a separate model,** after each of some 8,000 random steps on the twelve dives. That covered red and dotted routes, a dead end's crosses, red markers, ticks and step counts. The steps included keys in the middle of a drag, a second finger, cancelled touches, resizing, Back, trials and the tour. All agreed, and nothing panicked.
- **Each of the twelve dives, by hints alone,** as far as "Mapped".
- **Charting 2,800 seeds,** in native code: 2,000 caverns, 600 sumps and 200 labyrinths. Each passed the tests' `check_cave`.
- **Hosting:** under a subfolder, as index.html with more in its address, offline once loaded, and with the worker's script missing. Going Back quickly through 14 labyrinths took under two seconds to settle. If the worker's script never answers, the spinner was still there after 20 seconds.
- **Keys** with the focus on a switch, in a dialog or nowhere, with capitals, and with Enter held on Hint.
- **Double clicks** on every dive's card, on "Next dive", "Fill in the rock" and Wipe, and on the Close of "How to play".
- **Forced colors,** and an upright phone of 320 × 568.

Not tried: a real phone, another browser, and a screen reader.
