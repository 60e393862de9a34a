expect parse(standard) == [:each_word([:harvest, :protect1, :protect2]), :copy_pages]

test "spaces around a name are ignored" {
  expect parse(" read, clear + protect2 , copy ")
    == [:each_word([:read]), :each_word([:clear, :protect2]), :copy_pages]
}

test "a plan that makes no sense is refused" {
  expect parse(
    each("", "harvest,,copy", "harvest+,copy", "harvest,flush,copy")
  ) fails Problem.unknown_action
  expect parse(each("harvest+copy", "harvest,copy+copy")) fails Problem.copy_is_joined
  expect parse(each("copy,harvest", "clear+read,copy")) fails Problem.does_not_read
  expect parse("harvest+protect1+protect2") fails Problem.does_not_copy
}
