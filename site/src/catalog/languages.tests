import ../rules/letters { letters_in }

test "a sample uses all of its language's letters, and needs no others" {
  language = each(Language.all)
  used = letters_in(language.sample()).map(letter => letter.small).filter(small => small > '~')
  expect used.sorted() == language.letters.char_list().sorted()
}
