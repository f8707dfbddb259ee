# Accent Keyboard Chooser

A web page that adds a new language's letters to the keyboard that a student already knows, and
shows which everyday characters each way of doing it would disturb. It has no server. It's written
in Stet, whose pages are experimental, and it has only been tried in Chromium.

    stet run --watch    # serves it at http://127.0.0.1:8080 (needs Node 22.15 or later)
    stet test           # runs the tests
    stet prove          # proves the claims
    stet release        # writes the site to site/dist

## Using it

1. Pick one of 11 keyboards and one of 15 languages. Click a letter to leave it out, or paste in more.
2. Compare four methods: a held modifier, dead keys, a compose key, and keys of their own. Each
   shows what it disturbs, and its extra presses and accidents in the sample text, which you can edit.
3. If you'd like a letter or a dead key somewhere else, move it. Pointing at a key shows the cost.
4. Try it in the practice box, with your real keys or the drawn ones, and then print the chart.

Your choices are kept in the browser. "Copy a link" puts them all in a link, with the sample text,
for a tutor to send out. The page installs nothing, so the new keys work only in the practice box,
from which you can copy what you write.

## The rules that it keeps

These are proved, for any starting keyboard, letters, method and moved keys:

- **No key sequence gives two different characters, and no finished sequence is the start of a
  longer one** (`rules/keymap.stet`).
- **Every original character stays typeable** (`rules/layout.stet` and `methods/design.stet`).
- **Following the chart reproduces a text exactly, or lists the missing letters**
  (`rules/chart.stet`). What comes out is the text, in order, less only the listed characters, and a
  character is listed only if no sequence types it. The proof is about the same code that takes the
  practice box's strokes.
- **The chart's list of changes is complete and true** (`rules/chart.stet`). Any original sequence
  that isn't on it still types what it did.

The methods only propose changes, and a layout refuses any that would break a rule. So the proofs
would also hold for a method that added nothing. These are only tested:

- that each method finds room for each language on each keyboard, and where it puts the letters
- the counts of extra presses and accidents, and the coach's hints
- all that's drawn and printed, reading the real keys, saving and links. One test reads the chart off
  the page, and types the French sample by it, for each method.

The keyboards were entered by hand, after Windows's layouts, and are only spot-checked. A Mac's or
Linux's differ, mostly behind AltGr.

## What the brief left open

- A dead key, followed by a key that it can't mark, gives its own sign and then that key, as on
  Windows. That counts as a sequence given up and a new one begun, and is never on the chart.
- An **accident** is a word that comes out wrong when old characters are typed the old way, and new
  ones by the chart.
- **Extra presses** count Shift and AltGr. An old character is compared with what it used to take,
  and a new one with a plain letter of the same case.
- Either Alt key acts as AltGr in the practice box, and Caps Lock does nothing there. On a US
  keyboard, losing the right Alt key to AltGr isn't counted as a disturbance.
- A sample has at most 2,000 characters, and there can be 60 other letters. An accent that's pasted
  as a separate mark is first joined to its letter. Characters that can't be seen, such as a no-break
  space, are listed as missing by their numbers, and can't be added.

## The code

It's in site/src, with the styles in site/styles.

- `rules/` has keymaps, typing, layouts and the chart, with their claims.
- `methods/` has the four ways to place letters, and what each key then shows.
- `catalog/` has the keyboards and the languages.
- `state/` has the choices and the page's vars, and `views/` draws them.

The page uses Stet's look, icons, tabs, toasts, tooltips and data_table. It leaves out these parts:

- combobox and MultiSelect, since the lists are short, and a student can't type the letters to search for
- diff_view, which compares lines or paragraphs, where an accident is one word
- shortcuts, which runs commands by named keys, where the practice box needs each key's physical place
- undo, since the three steps that discard something each have an Undo on their toast
