"""Prints Linux's layouts, which the catalog's are tested against. It needs libxkbcommon.

    python3 scripts/x11_keyboards.py > site/src/catalog/x11_keyboards.tsv

There's a row for each key, by the browser's name for it, and a column for each keyboard. A cell has
what the key types alone, with Shift, with AltGr and with both. ◌ marks a dead key, and ∅ is nothing.
"""
import ctypes

LAYOUTS = {
    "us": "us", "uk": "gb", "dvorak": "us(dvorak)", "brazilian": "br", "french": "fr",
    "german": "de", "italian": "it", "latin_american": "latam", "spanish": "es", "swedish": "se",
    "turkish": "tr",
}
ROWS = {
    "AE": [f"Digit{digit}" for digit in "1234567890"] + ["Minus", "Equal"],
    "AD": [f"Key{letter}" for letter in "QWERTYUIOP"] + ["BracketLeft", "BracketRight"],
    "AC": [f"Key{letter}" for letter in "ASDFGHJKL"] + ["Semicolon", "Quote"],
    "AB": [f"Key{letter}" for letter in "ZXCVBNM"] + ["Comma", "Period", "Slash", "IntlRo"],
}
KEYS = {"Backquote": "TLDE", "Backslash": "BKSL", "IntlBackslash": "LSGT"} | {
    code: f"{row}{place:02}" for row, codes in ROWS.items() for place, code in enumerate(codes, 1)
}
DEAD_KEYSYMS = {0xFE50: "◌`", 0xFE51: "◌´", 0xFE52: "◌^", 0xFE53: "◌~", 0xFE57: "◌¨"}

xkb = ctypes.CDLL("libxkbcommon.so.0")
xkb.xkb_context_new.restype = xkb.xkb_keymap_new_from_names.restype = ctypes.c_void_p
context = ctypes.c_void_p(xkb.xkb_context_new(0))


def load(layout):
    names = (ctypes.c_char_p * 5)(b"evdev", b"pc105", layout.encode(), b"", b"")
    return ctypes.c_void_p(xkb.xkb_keymap_new_from_names(context, names, 0))


def legend(keymap, key, level):
    keysyms = ctypes.POINTER(ctypes.c_uint32)()
    keycode = xkb.xkb_keymap_key_by_name(keymap, key.encode())
    if not xkb.xkb_keymap_key_get_syms_by_level(keymap, keycode, 0, level, ctypes.byref(keysyms)):
        return "∅"
    character = xkb.xkb_keysym_to_utf32(keysyms[0])
    return chr(character) if character else DEAD_KEYSYMS.get(keysyms[0], "∅")


keymaps = [load(layout) for layout in LAYOUTS.values()]
print("code", *LAYOUTS, sep="\t")
for code, key in KEYS.items():
    cells = [" ".join(legend(keymap, key, level) for level in range(4)) for keymap in keymaps]
    print(code, *cells, sep="\t")
