expect parse(default_text) == [:each_word([:harvest, :protect1, :protect2]), :copy_pages]

test "spaces around a name are ignored" {
  expect parse(" read, clear + protect2 , copy ")
    == [:each_word([:read]), :each_word([:clear, :protect2]), :copy_pages]
}

test "a plan that makes no sense is refused" {
  expect parse(
    each("", "harvest,,copy", "harvest+,copy", "harvest,flush,copy")
  ) fails Problem.unknown_action
  expect parse(each("harvest+copy", "harvest,copy+copy")) fails Problem.copy_is_joined
  expect parse(
    each("copy,harvest", "clear+read,copy", "protect1,harvest,copy")
  ) fails Problem.does_not_read
  expect parse("harvest+protect1+protect2") fails Problem.does_not_copy
}

test "a plan is read as it's written, or refused for the rule that it breaks" (steps: List<Step>) {
  text = steps.map(step => step.written()).join(",")
  if steps.is_empty() or steps.has(:each_word([])) {
    expect parse(text) fails Problem.unknown_action
  } else if not (text.starts_with("harvest") or text.starts_with("read")) {
    expect parse(text) fails Problem.does_not_read
  } else if not text.contains("copy") {
    expect parse(text) fails Problem.does_not_copy
  } else {
    expect parse(text) == steps
  }
}

test "a plan may repeat an action or a step, and needn't end with its copy" {
  expect parse("read+read,copy,copy,clear,clear") == [
    :each_word([:read, :read]),
    :copy_pages,
    :copy_pages,
    :each_word([:clear]),
    :each_word([:clear]),
  ]
}
