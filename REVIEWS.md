# Reviews

## 2027-01-09, at 35484ec

One bug, which loses moved keys. None was found in how letters are typed.

### Bug: moving a letter in one language erases a move that was made in another

In a fresh browser, with the US keyboard:

1. Choose French and Keys of their own. Move é to `;`, è to `[` and à to `'`.
2. Choose German. Move ö to `;`, ü to `[` and ä to `'`.
3. Choose French again.

**The right answer:** é, è and à are still on `;`, `[` and `'`. German has none of them, so they were
in nothing's way, and each language has its own chart and file. README.md says that choices are kept,
and that each step that discards a student's work has an Undo. French's moves do outlast step 2 if
the German letter goes to some other key, such as `=`.

**What it did:** é is on `` ` ``, è on `\` and à on `=`, and the three moves are gone from the saved
choices. Step 2 showed no French letter, no warning and no Undo. So the page no longer matches a
French chart that the student has printed. The held modifier does the same, with é and then ä on Q.

### For the owner to decide

Each of these was seen. README.md names the first five.

- **"Disturbs nothing" leaves out the right Alt key.** With US, French and the held modifier, only the
  Install tab says that Windows loses that key, and by then the student has chosen.
- **A letter can be left without a key while many strokes are empty.** The Turkish keyboard's held
  modifier has no room for 7 Russian letters. A letter with no capital isn't put on a spare shifted
  stroke, so with US, German and 54 pasted Thai letters, every method leaves out 7 to 11 characters.
- **A lone letter may keep three strokes, against the ticket's words, and the page doesn't say why.**
  With French on US, a pasted ’ is `` ` `` `/` `'`. With Polish on a German keyboard, and the compose key
  moved to `´`, ą and ę take three strokes, since á and é are in their way.
- **A no-break space, a tab or a separate accent can't be typed.** They're listed as missing by number.
  French that's pasted from a word processor often has no-break spaces, and "Add them" can't help.
- **µ on a German keyboard loses the Windows file** with the compose key, for the sake of its capital.
- **A pasted ẞ isn't taken as the capital of ß.** With US, German and the compose key, it's `` ` `` `/` G
  and not `` ` `` then Shift + S, so Windows has no file.
- **Other choices cross languages too.** Leaving é out of French leaves it out of Spanish. "Put them
  back" under German also puts back French's letters, which aren't shown, though it has an Undo.
- **US, French and dead keys count as having no choices,** even if the student picked them. A link then
  replaces their keyboard and method with no question and no Undo.

### What was tried

All on the released site, in Chromium.

- 477 random setups, about half with the compose key, across the keyboards, languages and methods,
  with left-out letters, awkward pasted ones and moved keys. Each row of the printed chart was typed
  in the practice box by key events, and through each file that was offered, by readers written for
  this review. All agreed. Those readers take the keys' numbers from the project, ignore Caps Lock,
  and are no more a real Windows or Mac than the tests' are.
- The charts, figures and refusals in the ticket's six cases.
- The same link three times with each answer, two Undos in a row and Back. Writing in two tabs by
  turns, and clearing it, writing more and undoing twice. Other letters typed through an input method.
- 60 other letters with a 2,000-character sample, and its chart with the print styles. A sample of
  2,000 different characters, and 100,000 pasted as other letters. No step took over a quarter of a
  second.
