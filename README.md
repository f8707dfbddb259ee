# Accent Keyboard Chooser

A web page that adds a new language's letters to the keyboard that a student already knows, and
shows which everyday characters each way of doing it would disturb. It has no server. It's written
in Stet, whose pages are experimental, and it has only been tried in Chromium.

    stet run --watch    # serves it at http://127.0.0.1:8080 (needs Node 22.15 or later)
    stet test           # runs the tests
    stet prove          # proves the claims
    stet release        # writes the site to site/dist

## Using it

1. Pick one of 11 keyboards and one of 15 languages. Click a letter to leave it out, or paste in more.
2. Compare four methods: a held modifier, dead keys, a compose key, and keys of their own. Each
   shows what it disturbs, what it has no room for, and its extra presses and accidents in the sample
   text, which you can edit.
3. If you'd like a letter or a dead key somewhere else, move it. Pointing at a key shows the cost.
4. Try it in the practice box, with your real keys or the drawn ones, and then print the chart.
5. To have the keys in every program, download a layout file for Windows or a Mac, under Install.

Leaving a letter out also takes it from the other letters, if it was pasted there. The page then says
so, and its Undo puts back just the left-out letters and the other letters.

Your choices are kept in the browser, and so is what you write under "Type freely". "Copy a link"
puts the choices in a link, with the sample text, for a tutor to send out. Your pick of Windows or Mac
is kept too, but it's in no link, and no link or lesson changes it.

In a browser with no choices of its own, a link just sets them all. Otherwise it asks:

- **Take the lesson** takes the link's language, left-out letters, other letters and sample, and keeps
  your keyboard, method and moved keys. Its Undo puts back just those four, so a keyboard, method or
  key that you've changed since stays as it is. If you had that lesson already, there's no Undo.
- **Use the link's** replaces all of your choices, and has an Undo.
- **Keep mine** replaces nothing. It has the focus, so that a stray Enter loses no work.

## Moved keys

A move belongs to one keyboard and one method, and applies in every language that has its letter or
accent. "Put them back" takes back all of that keyboard's and method's moves, and has an Undo.

- Moving a letter replaces its own earlier move, and that of the letter that has the key just then.
  The moves of letters that aren't asked for are kept, so French's é and German's ö can both be on `;`.
- If two letters that were moved to one key are asked for together, the newer move gets it. The other
  letter is placed as if it hadn't been moved, and has its key back once they're apart. A third letter
  that's moved there doesn't replace that waiting move, since the student can't see it.

## The compose key

When a letter is the only one that the compose key adds on its base, it's typed as the compose key and
then that base, with Shift for its capital. So for German on a US keyboard, `` ` `` A gives ä. Any other
letter takes three strokes: the compose key, its accent, and its base or a key near that.

- The base is the plain character that a letter is most like, such as a for ä, s for ß and ? for ¿.
  Signs count as letters.
- Pasted letters count. Those that the student leaves out don't, and nor do those that the old keyboard
  types in both cases. If it lacks just one case, the letter counts, and only that case is added.
  A letter that there's no room for still counts, since it was asked for.
- A letter keeps its three strokes if the old keyboard can't type its base in one, as with ж.
- **It also keeps them, in both cases, if another character's sequence is in the way of either.** The
  ticket doesn't name this exception, but no sequence may give two characters or begin a longer one.
  With French, a pasted ’ can't be `` ` `` `'`, which is how é begins, so it stays `` ` `` `/` `'`. And if
  the compose key is moved onto an old dead key, that key's own letters keep their sequences.
- A letter that keeps three strokes has the same three that it would if none skipped its accent. The
  sequences that this frees go only to letters that had no room.
- A capital that two letters share, as µ and μ do, skips its accent if either letter does.

## The layout files

Windows gets a `.klc`, for Microsoft Keyboard Layout Creator 1.4 to build, and a Mac gets a
`.keylayout`. Each holds the whole keyboard as it's drawn. **Neither has been tried on a real system**
(see "How the files were checked"). Three rules must always hold:

- A file, read as its system reads it, types just what the chart says.
- Every original character stays typeable with the file.
- No file holds a student's sample or writing, and nothing leaves the browser.

The rest are these:

- **Names.** The system lists a layout as, say, "French on US (QWERTY), dead keys". Each keyboard,
  language and method has its own file name and identifier. Other letters and moved keys don't change
  those, so the old layout has to be removed before such a change is installed. Windows lists it
  under the old keyboard's language.
- **Caps Lock** reverses Shift just where a key types a small letter alone and a capital with Shift,
  and the pair behind AltGr is judged separately. The capital needn't be the letter's own. A stroke in
  a sequence goes by what its key types alone, so with Caps Lock, `/` then S gives `/S` and not ß.
  A dead key types nothing alone, so Caps Lock leaves its pair as it is, even on a letter's key.
- **Shortcuts** with Ctrl or Command stay where the old keyboard had them.
- **AltGr.** On Windows, right Alt stays plain Alt unless some stroke needs AltGr, and the tab warns
  if the old keyboard had none. On a Mac it's either Option key, and Apple's Option signs are gone.
- **The number pad's decimal sign** is the one that the system has for the old keyboard.
- A letter that has no key stops nothing, and is named beside the download.

### When there's no file

A Mac always has one. Windows has none if any of these is on the chart, and the tab then names the
characters in the way, and says what would help. It suggests only those methods that have a file, and
keys for those characters.

1. **A sequence of three strokes**, which is each letter that needs its accent after the compose key.
2. **A character above U+FFFF**, such as 𐐨.
3. **A sequence whose second stroke has no character of its own.** Windows knows that stroke only by
   what it types alone. So it mustn't be an empty stroke, or type the same as one that ends another of
   that dead key's sequences. On a German keyboard, a dead key or the compose key puts the capital of µ
   on AltGr + Shift + M, which is empty.

Only pasted letters or moved keys can cause the last two.

### Giving up a sequence

A Mac types what the practice box does, and Backspace and Escape call the sequence off. Windows, where
the compose key is one more dead key, types it too, apart from these:

- **A dead key with no sign of its own**, such as one on an empty AltGr stroke, has to be given a
  stand-in. That's the symbol that's drawn on it, or a shape such as ◆ if the keyboard has that
  symbol already. It comes out before Enter or Tab, or if two such dead keys meet.
- **If two dead keys have the same sign**, the second has a stand-in too, which comes out in place of
  its sign when it's given up, or gives up another. With Space, it still types its sign.
- **Two strokes that type the same character** do the same after a dead key. So on a Turkish keyboard,
  either < ends the sequence for «. That goes for the number pad too.
- **A stroke that types nothing** leaves a dead key waiting.
- **Escape and Backspace** are left to Windows, which may let a dead key's sign out. The practice box
  drops it.

### How the files were checked

There was no Windows, Layout Creator or Mac to try them on, and none of their documentation at hand.
So the formats, the ways that the two systems type, and the menus in the steps are all from memory.
Install one file on each system before a class relies on them.

The tests have a reader for each format, which shares no code with the writer, and types by a file's
bytes as its system should. They read the file for every keyboard, language and method, and for
generated letters and moved keys, and compare it with the chart and the practice box. Others press
the download button, and read what comes. But a reader and a writer could share a wrong belief.

By hand, a Mac's numbers for the drawn keys were compared with xkeyboard-config's. That has the two
keys before 1 and Z the other way round on an ISO keyboard, where macOS is known to swap them, and it
lacks Brazil's extra key. One `.keylayout` was also parsed by expat, with its control characters
replaced. Windows's virtual keys for the signs, the control characters on them, the locales and the
decimal signs have no second source.

## Its limits

- **A held modifier may not fit a whole alphabet.** A sign behind AltGr gives way only to a letter
  whose base is on its key, or that's moved there. So the Turkish keyboard fits 26 of Russian's 33
  letters. And once every key is taken, a sign may have nowhere to go, so a letter that's moved onto
  it loses its key. The page names the letters that are left out.
- **A separate mark can't have a key.** So Yoruba's ẹ́ and Hindi's vowel signs can't be typed, and the
  page names those marks by number.
- **Losing the right Alt key isn't counted as a disturbance.** On a US keyboard it becomes AltGr, and
  the held modifier still says "Disturbs nothing". Only the Install tab warns of it.
- **The marked sample needs CSS anchor positioning** to read in the same order as the plain text. In a
  browser without it, marked digits in Hebrew or Arabic may be shown backwards.
- **Caps Lock and Tab don't type in the practice box.** Caps Lock does nothing, and Tab leaves the
  box, so a tab in the sample is listed as missing, as U+0009.

## The rules that it keeps

### Proved

These hold for any keyboard, letters, method, moved keys and text. The files named have the claims.

**The keys**

- **No key sequence gives two different characters, and no finished sequence is the start of a
  longer one** (`rules/keymap.stet`).
- **Every original character stays typeable**, though its strokes may change, and **a new character
  has just one sequence** (`rules/layout.stet` and `methods/design.stet`).
- **Every stroke on the chart can be made.** Its key is on the chosen keyboard, and it's never Space or
  Enter with a modifier (`rules/layout.stet` and `rules/shapes.stet`).
- **A letter is left without a key only if the method has run out of room** (`methods/design.stet`
  and `methods/room.stet`). That can happen while many strokes are empty, since one character is
  enough to use up a key. How many letters fit, and which go without, are only tested.
  - With a held modifier or keys of their own, it means that every key is set aside for a letter, or
    has something behind AltGr.
  - With dead keys or the compose key, it means that after that letter's accent, every key is taken,
    either alone or with Shift.
- **After the compose key, a letter that's alone on its base skips its accent**, if the old keyboard
  types that base in one stroke and no other character's sequence is in the way. **Every other new
  character takes three strokes.** Skipping costs no character its key, and changes no other's strokes
  (`methods/design.stet` and `methods/short_ways.stet`). These parts are only tested:
  - which three strokes a letter takes
  - that nothing is in the way with just a language's own letters and an unmoved compose key
  - that a letter skips if it shares a capital with another, as µ does with μ

**The chart**

- **Following the chart reproduces a text exactly, or lists the missing letters** (`rules/chart.stet`).
  A student who knows only their old keyboard and the two printed tables gets the text in the practice
  box, less the listed characters. A character is listed only if no sequence types it.
- **The Letters table is complete and true** (`rules/chart.stet` and `methods/design.stet`). It has the
  letters in the order asked for, each beside its capital, and anything else that was added. Each has
  a sequence that types it, or "has no key" if none does. Those with no key are just the ones that the
  method is said to have no room for. Turkish ı has two rows, ı/I and i/İ.
- **An old sequence is listed as changed just when it no longer types what it did**
  (`rules/chart.stet`). Those sequences' characters are the disturbed ones, each named once
  (`methods/outcome.stet`).

**The sample and the practice box**

- **Extra presses and accidents are counted as "What the brief left open" defines them**
  (`rules/trial.stet` and `rules/typing.stet`). An old character that isn't disturbed costs nothing
  extra, and a word with no disturbed character is never an accident. Where a character has several
  ways, picking the simplest is only tested.
- **A stroke that gives up a waiting sequence never begins another** (`rules/typing.stet`).
- **The coach names a sequence that types the next character**, to anyone who is right so far. It
  says "Well done" just when the text has been copied exactly, less any missing letters
  (`rules/coach.stet`).

**Moves and lessons**

- **A move becomes the newest of the student's moves. It can replace only the same letter's or accent's
  earlier move, and moves to that key of letters that are asked for** (`state/choices.stet`). Working
  out which letters are asked for, and which move then has a key, is only tested.
- **Putting back the left-out letters and the other letters changes no other choice**
  (`state/choices.stet`). That Undo is offered, and does just this, is only tested.
- **Taking a lesson, or undoing that, never changes a student's keyboard, method or moved keys**, and
  sets the language, letters and sample to just the lesson's (`state/choices.stet`). That the button
  does just this, and leaves their writing alone, is only tested.

**The layout files**

These two are about the tables that a file is written from, and go by our own account of how each
system types, with Caps Lock off. Writing the file is only tested.

- **A Mac types what the practice box does**, for any strokes on the keyboard, including those that
  give up a sequence (`install/mac_machine.stet`). So it types what the chart says, and every original
  character.
- **Windows is offered a file only if every sequence, old or new, types just its character**
  (`install/obstacles.stet`). That holds because it's checked on every call. A refusal names just the
  characters that take three strokes, and just those above U+FFFF, for those two reasons. That no file
  is refused needlessly is only tested.

**What all of the proofs leave out**

They begin once the keyboard, the letters and the sample have been read, and end before anything is
drawn. So finding a letter's capital, base and accent is only tested, as is all that's listed below.
They say nothing about a call that panics, and they trust Stet's Unicode tables for what's a capital
and what's white space.

Apart from the proofs, the compiler checks that no code uses HTTP, or loads from or links to an
address (package.stet).

### Only tested

- **The keyboards.** They were entered by hand, after Windows's layouts. Every stroke is compared with
  Linux's, from xkeyboard-config, and all but 24 agree. Those 24, which of Linux's many AltGr signs
  Windows has, and which letters a dead key marks, are pinned by tests but have no second source.
- **Turning what's pasted into letters**, with their capitals, bases and accents, and that the
  language's letters are asked for before the pasted ones.
- **How many letters fit, and where they go**, including that a moved key goes where it's told if
  there's room, that nothing else is added, and that no character is disturbed needlessly. The tests
  use every language on every keyboard, generated letters with moved keys, and up to 60 Russian and
  Greek letters on top of a language's own. Which letters skip their accents is also compared with a
  model, with the compose key on every stroke of every keyboard.
- **That a student's work isn't lost.** Their sample, moved keys and writing are each tried against a
  reload, a second tab, a link and Undo, and their moved keys and writing against a lesson. Moves
  are compared with a model as the letters change, and each letter of each language is left out, to
  see that a pasted one goes only with an Undo.
- **The layout files' bytes**, with their names, Caps Lock, shortcuts, the keys that aren't drawn, and
  how Windows gives up a sequence. So is that a sample, writing or reload changes no byte, and that
  no link changes the pick of Windows or Mac.
- **All that's drawn and printed**, including the keys' names, reading the real keys, saving and
  links. One test reads the tables off the page and types by them, for every keyboard and method, with
  pasted letters and a moved key. Another presses "Print the chart", with a fake in the place of the
  browser's dialog. That nothing on a drawn key overlaps is measured in Chromium, on every keyboard
  with 60 pasted letters, at three widths and with the print styles. So is that the drawn keys stay
  put, on six screens, and that marks don't reorder the sample.

That a keyboard's own keys don't clash is also checked each time that it's loaded.

## What the brief left open

- A dead key, followed by a key that it can't mark, gives its own sign and then that key, as on
  Windows. If that key is a dead key or the compose key, its own sign, if it has one, comes out at
  once, and nothing waits. So `'` `'` `e` gives `''e`. A sequence given up, and the stroke after it,
  don't count as one sequence, and are never on the chart.
- An **accident** is a word that comes out wrong when old characters are typed the old way, and new
  ones by the chart. A space that's lost before more white space, or at the end, doesn't count.
  A no-break space is white space when a word is judged.
- **The old way** is the simplest, and then the first in reading order. But a student may be used to
  any single stroke for a character, as with AltGr + 5 and AltGr + E for €. So if any of those no
  longer types it, accidents go by the first such. Extra presses always go by the simplest way.
- **Extra presses** count Shift and AltGr. An old character is compared with what it used to take,
  and a new one with a plain letter of the same case. None counts as less than 0.
- Keys of their own go to the moved letters first, then to the language's, and then to pasted ones in
  order, for as long as there's room behind AltGr for what they displace.
- Turkish ı and İ share a key, since other keyboards lack just those. The chart pairs them with I and i.
- ß has a capital only where ẞ is asked for. They're then one letter, which is moved, left out and
  counted as one. A saved move of ẞ alone moves both, unless ß has a move of its own.
- A drawn key shows all of its letters. Those that don't fit go on to another line, and that row of
  keys grows taller if it has to.
- Typing by a drawn key never moves the drawn keys on the screen, even when it opens the Practice tab.
  The box scrolls within itself to its caret, but may be out of sight. If the tab that was open was
  taller, blank space keeps its place until another is picked. The real keys scroll the page to the caret.
- Either Alt key acts as AltGr in the practice box. Tab stops at the drawn keys that a US keyboard
  lacks, and at the modifiers for them.
- Copying the sample begins again after a reload, or when the text to copy changes.
- A sample has at most 2,000 characters. There can be 60 other letters, where both cases count as one,
  and the page says where that limit falls. An accent that's pasted as a separate mark is first joined
  to its letter. Characters that can't be seen, such as a no-break space, are listed as missing by
  their numbers, and can't be added.

## The code

It's in site/src, with the styles in site/styles.

- `rules/` has keymaps, typing, layouts and the chart, with their claims.
- `methods/` has the four ways to place letters, the proof that they find room, the skipping of
  accents after the compose key, and what each key then shows.
- `install/` has the keyboard as each system runs it, the two file formats, and the tests' readers.
- `catalog/` has the keyboards, the languages, and each system's numbers for the keys.
  scripts/x11_keyboards.py writes the table of Linux's keyboards that the tests compare with.
- `state/` has the choices and the page's vars, and `views/` draws them.

The page uses Stet's look, icons, dialog, tabs, toasts, tooltips and data_table. It leaves out these parts:

- combobox and MultiSelect, since the lists are short, and a student can't type the letters to search for
- diff_view, which compares lines or paragraphs, where an accident is one word
- shortcuts, which runs commands by named keys, where the practice box needs each key's physical place
- undo, since the six steps that discard a student's work each have an Undo on their toast
  (`state/discarding.stet`)
