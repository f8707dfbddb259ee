# Reviews

## 2027-01-09, second review, at 1b72555

Two small bugs, both in what's shown. Neither loses work, and nothing was found wrong in a chart or a
layout file. No code has changed since the review below, so its bug is still open, and is worse than
these.

### Bug: on a short screen, tapping a drawn key scrolls the keys out of reach

In a fresh browser, on a touch screen of 844 × 390, which is a phone on its side, scroll until the
whole keyboard shows, and tap E. Scroll back, and tap it again.

**The right answer:** the keys stay in reach for the next tap. README.md offers the drawn keys for
practice, and on a phone they're the only ones, since the box isn't a text field. The project's own
rule, in practice.css, is that the keys and the caret have to fit on a phone's screen together.

**What it did:** the first tap scrolled the whole keyboard off the screen. Each later one hid the digit
row, the Q row and half of the A row, so the student has to scroll back between letters.

- Upright, each tap hides the top row at 375 × 553, and nearly two rows at 360 × 560. The top row has
  the compose key, and French's grave and circumflex. At 390 × 664 the keys stay, once they've been
  scrolled to the top of the screen.
- In a laptop's window of 1366 × 625, the first click moves the keyboard up a row under the pointer. So
  two clicks on E, without moving the mouse, type `ed`.

### Bug: the marked sample shows numbers backwards in Hebrew and Arabic

With US and French, choose Keys of their own. Edit the sample to `שלום 2027`, and press "Add them".

**The right answer:** the number reads 2027, as it does in the editor just above, in the accident just
below, and on the chart.

**What it did:** the marked sample shows **7202**. It happens where digits cost an extra press. With
dead keys, `مرحبا بكم ٢٠٢٧` has its Arabic digits reversed too.

### For the owner to decide

Each of these was seen.

- **With keys of their own, moving one letter can move all the others.** On US with French, moving é to
  `;` gives each of the other 14 a different key. Pointing at `;` shows only the cost.
- **With the Italian keyboard and Portuguese, ã is typed on S.** With dead keys, `\` O gives õ, but `\` A
  gives `\a`, and ã is `\` S. The compose key also ends it on S. The chart is true, but this is the only
  one of the languages' own letters, on any keyboard, whose sequence doesn't end on its base.
- **Moving the acute also moves the cedilla, even in a language with no acute.** Move it to `;` under
  Spanish, on US with dead keys, and Turkish's ç and ş follow, so a printed Turkish chart goes out of date.
- **Leaving a letter out deletes it from the other letters for good.** Paste `é€` under German. Under
  French, click é twice, to leave it out and bring it back. German now has only €, with no Undo.
- **A long paste is cut at 2,000 characters with no warning,** beyond the limit that's always shown. A
  letter that comes only after the cut isn't listed as missing, and the chart says that it types the
  text exactly.
- **On the French keyboard, the Windows file's Caps Lock doesn't give digits.** That follows README.md's
  rule. But from memory, Windows's own French layout does give them, and the page lists no such change.
- **The real Shift isn't always heard with a drawn key.** Hold it down on the Sample text tab, and
  click A and B. That types `ab`.
- **"Type freely" can only be changed at its end.** The arrow keys and the number pad do nothing, and
  Backspace after selecting everything deletes one character.

### What was tried

All on the released site, in Chromium. Phones were emulated.

- 600 random steps in one tab, comparing the page after each with a fresh load of the same choices. In
  the 246 moves among them, the cost shown by pointing at a key was the cost after the move.
- The charts for all 660 keyboards, languages and methods, searched for letters in odd places. Three
  were printed to PDF, including one of three pages and one from dark mode.
- 264 Mac files and the 231 Windows files offered with them, about half with pasted letters or
  moved keys. Every stroke, and every stroke after a dead key, was typed through both files, with Caps
  Lock on and off, by new readers with their own table of key numbers. Caps Lock kept to README.md's
  rule, and the two systems differed only as it says. This is still no real Windows or Mac.
- Storage that's full, blocked or cut short. Going Back to a cached page, and waking a frozen tab, after
  another tab had written more. Links that were cut short, had a full stop added, or had a query.
- The sample's editor with an input method, Ctrl + Z, and an emoji across the limit.

## 2027-01-09, at 35484ec

One bug, which loses moved keys. None was found in how letters are typed.

### Bug: moving a letter in one language erases a move that was made in another

In a fresh browser, with the US keyboard:

1. Choose French and Keys of their own. Move é to `;`, è to `[` and à to `'`.
2. Choose German. Move ö to `;`, ü to `[` and ä to `'`.
3. Choose French again.

**The right answer:** é, è and à are still on `;`, `[` and `'`. German has none of them, so they were
in nothing's way, and each language has its own chart and file. README.md says that choices are kept,
and that each step that discards a student's work has an Undo. French's moves do outlast step 2 if
the German letter goes to some other key, such as `=`.

**What it did:** é is on `` ` ``, è on `\` and à on `=`, and the three moves are gone from the saved
choices. Step 2 showed no French letter, no warning and no Undo. So the page no longer matches a
French chart that the student has printed. The held modifier does the same, with é and then ä on Q.

### For the owner to decide

Each of these was seen. README.md names the first five.

- **"Disturbs nothing" leaves out the right Alt key.** With US, French and the held modifier, only the
  Install tab says that Windows loses that key, and by then the student has chosen.
- **A letter can be left without a key while many strokes are empty.** The Turkish keyboard's held
  modifier has no room for 7 Russian letters. A letter with no capital isn't put on a spare shifted
  stroke, so with US, German and 54 pasted Thai letters, every method leaves out 7 to 11 characters.
- **A lone letter may keep three strokes, against the ticket's words, and the page doesn't say why.**
  With French on US, a pasted ’ is `` ` `` `/` `'`. With Polish on a German keyboard, and the compose key
  moved to `´`, ą and ę take three strokes, since á and é are in their way.
- **A no-break space, a tab or a separate accent can't be typed.** They're listed as missing by number.
  French that's pasted from a word processor often has no-break spaces, and "Add them" can't help.
- **µ on a German keyboard loses the Windows file** with the compose key, for the sake of its capital.
- **A pasted ẞ isn't taken as the capital of ß.** With US, German and the compose key, it's `` ` `` `/` G
  and not `` ` `` then Shift + S, so Windows has no file.
- **Other choices cross languages too.** Leaving é out of French leaves it out of Spanish. "Put them
  back" under German also puts back French's letters, which aren't shown, though it has an Undo.
- **US, French and dead keys count as having no choices,** even if the student picked them. A link then
  replaces their keyboard and method with no question and no Undo.

### What was tried

All on the released site, in Chromium.

- 477 random setups, about half with the compose key, across the keyboards, languages and methods,
  with left-out letters, awkward pasted ones and moved keys. Each row of the printed chart was typed
  in the practice box by key events, and through each file that was offered, by readers written for
  this review. All agreed. Those readers take the keys' numbers from the project, ignore Caps Lock,
  and are no more a real Windows or Mac than the tests' are.
- The charts, figures and refusals in the ticket's six cases.
- The same link three times with each answer, two Undos in a row and Back. Writing in two tabs by
  turns, and clearing it, writing more and undoing twice. Other letters typed through an input method.
- 60 other letters with a 2,000-character sample, and its chart with the print styles. A sample of
  2,000 different characters, and 100,000 pasted as other letters. No step took over a quarter of a
  second.
