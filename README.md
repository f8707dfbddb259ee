# Accent Keyboard Chooser

This is a web page for a student who needs to type a new language's letters on the keyboard that
they already know. It compares four ways to add those letters, and shows which everyday characters
each would disturb. The student tries one in a practice box, and prints a chart of the keys.

The page can also make a layout file, which puts the keys in every program on Windows or a Mac.
**No layout file has been tried on a real system,** so install one on each before a class relies on them.

The page has no server. It's written in Stet, whose pages are experimental, and it has only been
tried in Chromium, where phones were emulated.

## An example: French on a US keyboard

1. Start the page with this command, which needs Node 22.15 or later. Then open
   http://127.0.0.1:8080.

       stet run --watch

2. A fresh browser begins with the US (QWERTY) keyboard, French and dead keys. There are 11
   keyboards and 15 languages to pick from. Under "How to type them", each method shows what it
   would cost in the French sample text:

   | Method | It types é by | It disturbs | Extra presses | Accidents |
   |-|-|-|-|-|
   | Held modifier | AltGr + E | nothing | 22 | 0 |
   | Dead keys | `'` then E | `` ` ' / ^ " `` | 39 | 3 |
   | Compose key | `` ` `` then `'` then E | `` ` `` | 50 | 0 |
   | Keys of their own | `` ` `` | `` ` 2 3 4 5 6 7 8 `` and 20 more | 3 | 2 |

3. Look under the sample text, where the first accident is **C'est → Cést**. The apostrophe has
   become a dead key, which waits and marks the next letter, so typing by habit swallows the e.
4. Choose **Held modifier**. The sample now says "22 extra presses for 183 characters" and
   "No accidents".
5. Open **Practice**, and choose **Type freely**. Press AltGr + E, then T, then AltGr + E, where
   AltGr is the right Alt key. The box shows `été`.
6. Press **Print the chart**. The sheet is headed "French letters on your keyboard". It has a picture
   of the keyboard, and a Letters table that begins with é as AltGr + E and É as AltGr + Shift + E.
   Its table of changes says "Nothing has moved." It ends with the sample, and "Following this chart
   types the text exactly."

Along the way, you can click a letter to leave it out, paste in other letters, edit the sample, or
move a letter or a dead key somewhere else. **Install** has the layout files, and **Copy a link**
lets a tutor send out a lesson.

## The rules that it always keeps

These are proved for any keyboard, letters, method, moves and text. The files named have the claims,
and are in site/src.

1. **No key sequence gives two different characters, and no finished sequence is the start of a
   longer one** (`rules/keymap.stet`).
2. **Every original character stays typeable,** though its strokes may change (`rules/layout.stet`
   and `methods/design.stet`).
3. **Following the chart reproduces a text exactly, or lists the missing letters**
   (`rules/chart.stet`). A student who knows only their old keyboard and the two printed tables gets
   the text in the practice box, less the listed characters. A character is listed only if no
   sequence types it.

The proofs begin once the keyboard, the letters and the sample have been read, and end before
anything is drawn. So the keyboards themselves, the reading of pasted letters, all that's drawn or
printed, saving, and the bytes of the layout files are only tested. The next sections give the other
rules by subject, and [What's proved and what's tested](#whats-proved-and-whats-tested) says how each
is checked.

## Letters

The letters that are *asked for* are the language's, less any that are left out, and then the other
letters that were pasted. A sign such as ¿ counts as a letter. A letter's *base* is the plain
character that it's most like, such as a for ä, s for ß and ? for ¿.

- There can be 60 other letters, where both cases count as one, and the page says where that limit
  falls.
- An accent that's pasted as a separate mark is first joined to its letter. A mark that stays
  separate, or a character that can't be seen, can't have a key, and the page names it by number. So
  Yoruba's ẹ́ and Hindi's vowel signs can't be typed. Nor can a no-break space or a tab, which a
  sample lists as missing, as U+00A0 and U+0009.
- A letter that's left out of one language is left out of every language that has it. It's also taken
  from the other letters, if it was pasted there. The page then says so, and its Undo puts back just
  the left-out letters and the other letters.
- Turkish ı and İ share a key, since other keyboards lack just those. The chart gives them two rows,
  ı/I and i/İ.
- ß has a capital only where ẞ is asked for. They're then one letter, which is moved, left out and
  counted as one.

## Where the letters go

A letter is left without a key only if its method has run out of room, and the page then names it.
That can happen while many strokes are empty, since one character is enough to use up a key, and a
letter with no capital isn't put on a spare stroke with Shift.

### A held modifier, or keys of their own

These have run out of room when every key is set aside for a letter, or has something behind AltGr.

- With a held modifier, a sign behind AltGr gives way only to a letter whose base is on its key, or
  that's moved there. So the Turkish keyboard fits 26 of Russian's 33 letters. Once every key is
  taken, a sign may have nowhere to go, so a letter that's moved onto it loses its key.
- Keys of their own go to the moved letters first, then to the language's, and then to pasted ones in
  order, for as long as there's room behind AltGr for what they displace. So moving one letter can
  give each of the others a different key.
- Losing the right Alt key isn't counted as a disturbance. On a US keyboard it becomes AltGr, and the
  held modifier still says "Disturbs nothing".

### Dead keys, or the compose key

These have run out of room for a letter when every key after its accent is taken, either alone or
with Shift. If two letters want one sequence, the later one ends on a key near its base. So with the
Italian keyboard, Portuguese and dead keys, ã is `\` then S.

When a letter is the only one that the compose key adds on its base, it *skips its accent*. It's typed
as the compose key and then that base, with Shift for its capital. So for German on a US keyboard,
`` ` `` then A gives ä. Any other letter takes three strokes: the compose key, its accent, and its
base or a key near that.

- The letters that count are those that are asked for, even if there's no room for them, apart from
  those that the old keyboard types in both cases. If it lacks just one case, only that case is added.
- A letter keeps its three strokes if the old keyboard can't type its base in one, as with ж.
- It also keeps them, in both cases, if another character's sequence is in the way of either, and the
  page doesn't say why. With French, a pasted ’ can't be `` ` `` `'`, which is how é begins, so it
  stays `` ` `` `/` `'`. If the compose key is moved onto an old dead key, that key's own letters
  keep their sequences.
- A letter that keeps three strokes has the same three that it would if none skipped its accent. The
  sequences that skipping frees go only to letters that had no room.
- A capital that two letters share, as µ and μ do, skips its accent if either letter does.

### Moves

A student can *move* a letter, a dead key or the compose key to another key, and pointing at a key
first shows the cost. A move belongs to one keyboard and one method, and applies in every language
that has its letter or accent.

- Moving a letter replaces its own earlier move, and that of the letter that has the key just then.
  The moves of letters that aren't asked for are kept, so French's é and German's ö can both be on `;`.
- If two letters that were moved to one key are asked for together, the newer move gets it. The other
  letter is placed as if it hadn't been moved, and has its key back once they're apart. A third letter
  that's moved there doesn't replace that waiting move, since the student can't see it.
- The cedilla follows the acute unless it has a move of its own, even in a language with no acute. So
  moving the acute under Spanish also changes Turkish's chart.
- A saved move of ẞ alone moves ß with it, where ẞ is asked for, unless ß has a move of its own.
- "Put them back" takes back all of that keyboard's and method's moves, including those that were made
  in other languages, and has an Undo.

## The sample and its figures

A sample has at most 2,000 characters. A longer paste is cut with no warning, so a letter that comes
only after the cut isn't listed as missing.

- **Extra presses** count Shift and AltGr. An old character is compared with what it used to take,
  and a new one with a plain letter of the same case. None counts as less than 0.
- An **accident** is a word that comes out wrong when old characters are typed the old way, and new
  ones by the chart. A space that's lost before more white space, or at the end, doesn't count.
  A no-break space is white space when a word is judged.
- **The old way** is the simplest, and then the first in reading order. But a student may be used to
  any single stroke for a character, as with AltGr + 5 and AltGr + E for €. So if any of those no
  longer types it, accidents go by the first such. Extra presses always go by the simplest way.
- The marked sample needs CSS anchor positioning to read in the same order as the plain text. In a
  browser without it, marked digits in Hebrew or Arabic may be shown backwards.

## The practice box and the drawn keys

The box takes the real keys or the drawn ones. It isn't a text field, so a phone has only the drawn
keys, and the text can be changed only at its end.

- A dead key, followed by a key that it can't mark, *gives up* its sequence, and types its own sign
  and then that key, as on Windows. If that key is a dead key or the compose key, its own sign, if it
  has one, comes out at once, and nothing waits. So `'` `'` `e` gives `''e`. Such strokes don't count
  as one sequence, and are never on the chart.
- Backspace and Escape call off a sequence that's waiting, and type nothing.
- Either Alt key acts as AltGr. Caps Lock, the arrow keys and the number pad do nothing.
- Tab leaves the box. It stops at the drawn keys that a US keyboard lacks, and at the modifiers for them.
- A real Shift that's held down before the box has the focus doesn't apply to the drawn keys.
- Copying the sample begins again after a reload, or when the text to copy changes.
- A drawn key shows all of its letters. Those that don't fit go on to another line, and that row of
  keys grows taller if it has to.
- Typing by a drawn key never shifts the drawn keys on the screen, even when it opens the Practice tab.
  The box scrolls within itself to its caret, but may be out of sight. If the tab that was open was
  taller, blank space keeps its place until another is picked. The real keys scroll the page to the caret.

## What's saved, and links

The browser keeps a student's choices, what they write under "Type freely", and their pick of Windows
or Mac. Nothing leaves the browser. "Copy a link" puts the choices and the sample in a link. The pick
of Windows or Mac is in no link, and no link or lesson changes it.

In a browser with no choices of its own, a link just sets them all. The US keyboard, French and dead
keys count as no choices, even if the student picked them. Otherwise the link asks what to do:

- **Take the lesson** takes the link's language, left-out letters, other letters and sample, and keeps
  the student's keyboard, method and moves. Its Undo puts back just those four, so a keyboard, method
  or move that has changed since stays as it is. If they had that lesson already, there's no Undo.
- **Use the link's** replaces all of the choices, and has an Undo.
- **Keep mine** replaces nothing. It has the focus, so that a stray Enter loses no work.

If any Undo writes over something that was made since, the page says so, and offers to undo that too.

## The layout files

Windows gets a `.klc`, for Microsoft Keyboard Layout Creator 1.4 to build, and a Mac gets a
`.keylayout`. Each holds the whole keyboard as it's drawn. Three rules must always hold:

- A file, read as its system reads it, types just what the chart says.
- Every original character stays typeable with the file.
- No file holds a student's sample or writing.

The files also settle these:

- **Names.** The system lists a layout as, say, "French on US (QWERTY), dead keys". Each keyboard,
  language and method has its own file name and identifier. Other letters and moves don't change
  those, so the old layout has to be removed before such a change is installed. Windows lists it
  under the old keyboard's language.
- **Caps Lock** reverses Shift just where a key types a small letter alone and a capital with Shift,
  and the pair behind AltGr is judged separately. The capital needn't be the letter's own. A stroke in
  a sequence goes by what its key types alone, so with Caps Lock, `/` then S gives `/S` and not ß.
  A dead key types nothing alone, so Caps Lock leaves its pair as it is, even on a letter's key.
  On the French keyboard it doesn't give digits, though from memory Windows's own layout does, and
  the page lists no such change.
- **Shortcuts** with Ctrl or Command stay where the old keyboard had them.
- **AltGr.** On Windows, right Alt stays plain Alt unless some stroke needs AltGr, and the Install tab
  warns if the old keyboard had none. On a Mac it's either Option key, and Apple's Option signs are gone.
- **The number pad's decimal sign** is the one that the system has for the old keyboard.
- **A letter that has no key** stops nothing, and is named beside the download.

### When there's no file

A Mac always has one. Windows has none if any of these is on the chart, and the tab then names the
characters in the way, and says what would help. It suggests only those methods that have a file, and
keys for those characters.

1. **A sequence of three strokes**, which is each letter that needs its accent after the compose key.
2. **A character above U+FFFF**, such as 𐐨.
3. **A sequence whose second stroke has no character of its own.** Windows knows that stroke only by
   what it types alone. So it mustn't be an empty stroke, or type the same as one that ends another of
   that dead key's sequences. On a German keyboard, a dead key or the compose key puts the capital of µ
   on AltGr + Shift + M, which is empty.

Only pasted letters or moves can cause the last two.

### Giving up a sequence

A Mac gives up or calls off a sequence as the practice box does. So does Windows, where the compose
key is one more dead key, apart from these cases:

- **A dead key with no sign of its own**, such as one on an empty AltGr stroke, has to be given a
  stand-in. That's the symbol that's drawn on it, or a shape such as ◆ if the keyboard has that
  symbol already. It comes out before Enter or Tab, or if two such dead keys meet.
- **If two dead keys have the same sign**, the second has a stand-in too, which comes out in place of
  its sign when it's given up, or gives up another. With Space, it still types its sign.
- **Two strokes that type the same character** do the same after a dead key. So on a Turkish keyboard,
  either < ends the sequence for «. That goes for the number pad too.
- **A stroke that types nothing** leaves a dead key waiting.
- **Escape and Backspace** are left to Windows, which may let a dead key's sign out.

## What's proved and what's tested

### Proved

The three rules at the top are proved, and so are those below, for the same inputs. A proof says
nothing about a call that panics, and trusts Stet's Unicode tables for what's a capital and what's
white space.

**The keys**

- A new character has just one sequence. Every stroke on the chart is on a key of the chosen keyboard,
  and is never Space or Enter with a modifier (`rules/layout.stet` and `rules/shapes.stet`).
- Letters go without a key only when there's no room, as "Where the letters go" defines that
  (`methods/design.stet` and `methods/room.stet`).
- After the compose key, the letters that should skip their accents do, and every other new character
  takes three strokes. Skipping costs no character its key, and changes no other's strokes
  (`methods/design.stet` and `methods/short_ways.stet`). Three parts are only tested: which three
  strokes a letter takes, that a letter skips if it shares its capital, and that nothing is in the way
  with just a language's own letters and an unmoved compose key.

**The chart**

- The Letters table has the letters in the order asked for, each beside its capital, and anything
  else that was added. Each has a sequence that types it, or "has no key" if none does. Those with no
  key are just the ones that the method is said to have no room for (`rules/chart.stet` and
  `methods/design.stet`).
- An old sequence is listed as changed just when it no longer types what it did (`rules/chart.stet`).
  Those sequences' characters are the disturbed ones, each named once (`methods/outcome.stet`).

**The sample and the practice box**

- Extra presses and accidents are counted as "The sample and its figures" defines them. An old
  character that isn't disturbed costs nothing extra, and a word with no disturbed character is never
  an accident (`rules/trial.stet`). Picking the simplest of a character's old ways is only tested.
- A stroke that gives up a waiting sequence never begins another (`rules/typing.stet`).
- The coach names a sequence that types the next character, to anyone who is right so far. It says
  "Well done" just when the text has been copied exactly, less any missing letters (`rules/coach.stet`).

**Moves and lessons** (`state/choices.stet`)

- A move becomes the newest of the student's moves. It can replace only the same letter's or accent's
  earlier move, and moves to that key of letters that are asked for. Which move then has a key is only
  tested.
- Putting back the left-out letters and the other letters changes no other choice.
- Taking a lesson, or undoing that, sets just the language, letters and sample.

That the page's buttons and Undos do just these things is only tested.

**The layout files**

These two are about the tables that a file is written from, and go by our own account of how each
system types, with Caps Lock off.

- A Mac types what the practice box does, for any strokes on the keyboard, including those that give
  up a sequence (`install/mac_machine.stet`).
- Windows is offered a file only if every sequence, old or new, types just its character, which is
  checked on every call. A refusal names just the characters that take three strokes, and just those
  above U+FFFF, for those two reasons (`install/obstacles.stet`). That no file is refused needlessly
  is only tested.

Apart from the proofs, the compiler checks that no code uses HTTP, or loads from or links to an
address (package.stet).

### Only tested

- **The keyboards** were entered by hand, after Windows's layouts. Every stroke is compared with
  Linux's, from xkeyboard-config, and all but 24 agree. Those 24, which of Linux's many AltGr signs
  Windows has, and which letters a dead key marks, are held by tests but have no second source. That a
  keyboard's own keys don't clash is also checked each time that it's loaded.
- **Which letters are asked for** is tested, with their order, capitals, bases and accents.
- **How many letters fit, which go without, and where the rest go** are tested on every language and
  keyboard, on generated letters with moves, and with up to 60 Russian and Greek letters on top of a
  language's own. The tests see that a move is followed if there's room, that nothing else is added,
  and that no character is disturbed needlessly. Which letters skip their accents is also compared
  with a model, with the compose key on every stroke of every keyboard.
- **A student's work** is tested against being lost. Their sample, moves and writing are each tried
  against a reload, a second tab, a link and Undo, and their moves and writing against a lesson. Moves
  are compared with a model as the letters change, and each letter of each language is left out, to
  see that a pasted one goes only with an Undo. One saved text and its link are checked byte for byte.
- **All that's drawn and printed** is tested by reading the page back, and the example above is one of
  those tests. Another reads the tables off the page and types by them, for every keyboard and method,
  with pasted letters and a move. Printing has a fake in the place of the browser's dialog. Chromium
  measures that nothing on a drawn key overlaps, on every keyboard with 60 pasted letters, at three
  widths and on paper. It also measures that the drawn keys stay put on six screens, and that marks
  don't reorder the sample.
- **The layout files' bytes** are tested for their names, Caps Lock, shortcuts, the keys that aren't
  drawn, and how Windows gives up a sequence. So is that a sample, writing or reload changes no byte.

### How the layout files were checked

There was no Windows, Layout Creator or Mac at hand, and none of their documentation. So the formats,
the ways that the two systems type, and the menus in the Install tab's steps are all from memory.

The tests have a reader for each format, which shares no code with the writer, and types by a file's
bytes as its system should. They read the file for every keyboard, language and method, and for
generated letters and moves, and compare it with the chart and the practice box. Others press the
download button, and read what comes. But a reader and a writer could share a wrong belief.

By hand, a Mac's numbers for the drawn keys were compared with xkeyboard-config's. That has the two
keys before 1 and Z the other way round on an ISO keyboard, where macOS is known to swap them, and it
lacks Brazil's extra key. One `.keylayout` was also parsed by expat, with its control characters
replaced. Windows's virtual keys for the signs, the control characters on them, the locales and the
decimal signs have no second source.

## Working on the code

    stet test           # runs the tests
    stet prove          # proves the claims
    stet release        # writes the site to site/dist

The code is in site/src, and the styles are in site/styles.

- `rules/` has letters, keymaps, typing, layouts and the chart, with their claims.
- `methods/` has the four ways to place letters, the moves that they follow, the proof that they find
  room, and what each key then shows.
- `install/` has the keyboard as each system runs it, the two file formats, and the tests' readers.
- `catalog/` has the keyboards, the languages, and each system's numbers for the keys.
  scripts/x11_keyboards.py writes the table of Linux's keyboards that the tests compare with.
- `state/` has the choices and the page's vars, and `views/` draws them.
- `testing/` has what the tests share. Use `fixtures` for alphabets, moves and designs, `student` to
  work the page, and `downloads` to type by a downloaded file. A test writes a sequence as the chart
  prints it, such as `Shift + ' then E`, and `sequences` reads that.

Three words are easy to confuse in the code. A `Move` is where the student wants something, and a
`Placement` is where it has ended up. A `Displacement` is an old character that has lost its strokes.

The page uses Stet's look, icons, dialog, tabs, toasts, tooltips and data_table. It leaves out four parts:

- It has no combobox or MultiSelect, since the lists are short, and a student can't type the letters to
  search for.
- It has no diff_view, which compares lines or paragraphs, where an accident is one word.
- It has no shortcuts, which runs commands by named keys, where the practice box needs each key's place.
- It has no undo, since the six steps that discard a student's work each have an Undo on their toast
  (`state/discarding.stet`).
