fn all_names() -> List<Name> {
  Keyboard.all.flat_map(keyboard => Language.all.flat_map(language => {
    Method.all.map(method => Name { keyboard, language, method })
  }))
}

test "a layout is named for its language, keyboard and method" {
  name = Name { keyboard: :us, language: :french, method: :dead_keys }
  expect name.title() == "French on US (QWERTY), dead keys"
  expect name.stem() == "french-on-us-dead-keys"
  expect name.windows_id() == "akc10041" and name.mac_id() == -10041

  last = Name { keyboard: :turkish, language: :turkish, method: :own_keys }
  expect last.title() == "Turkish on Turkish (Q), keys of their own"
  expect last.windows_id() == "akc20143"
}

test "no two layouts share a title, a file name or an identifier" {
  names = all_names()
  expect names.size == 11 * 15 * 4
  expect Set.of(names.map(name => name.title())).size == names.size
  expect Set.of(names.map(name => name.stem().lower_ascii())).size == names.size
  expect Set.of(names.map(name => name.windows_id().lower_ascii())).size == names.size
  expect Set.of(names.map(name => name.mac_id())).size == names.size
}

test "every identifier is one that its system allows" {
  for name in all_names() {
    expect name.windows_id().size <= 8
    expect name.windows_id().bytes.all(byte => byte is 'a'..='z' | '0'..='9')
    expect -32768 <= name.mac_id() <= -2
    expect name.stem().bytes.all(byte => byte is 'a'..='z' | '-')
  }
}
