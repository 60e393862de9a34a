import random

const to_page_3 = Address { writer: 0, virtual_page: 0 }
const to_page_64 = Address { writer: 0, virtual_page: 1 }

fn Machine.harvest_and_protect(edit self, word: Size) {
  bits = @harvest(word)
  @protect_stage_1(word, bits)
  @protect_stage_2(word, bits)
}

fn Machine.copy_waiting(edit self) {
  for word in 0..@word_count() {
    for page in @waiting_pages(word) { @copy_page(page) }
  }
}

fn Machine.stale_pages(self) -> List<Size> {
  List.filled_by(@page_count(), page => Size(page)).filter(page => @is_stale(page))
}

// A guest of 66 pages, so that the bitmap's second word is only partly used.
fn fresh() -> Machine {
  var rng = random.new(1)
  Machine.new(Layout.new(66, [[3, 64]], edit rng))
}

fn after_first_round() -> Machine {
  var machine = fresh()
  for word in 0..2 { machine.harvest_and_protect(word) }
  machine.copy_waiting()
  machine
}

test "every page starts out dirty" {
  var machine = fresh()
  expect machine.dirty.words == [u64.max_value(), 3]
  expect machine.stale_pages().size == 66 and machine.marked_count() == 66
  expect machine.finish() == 66
  expect machine.stale_pages().is_empty()
}

test "the final copy sends just the pages that were written since their last copy" {
  var machine = after_first_round()
  expect machine.stale_pages().is_empty() and machine.marked_count() == 0

  machine.write(to_page_64)
  machine.write(to_page_64)
  expect machine.dirty.words == [0, 1] and machine.stale_pages() == [64]

  expect machine.finish() == 1
  expect machine.destination[64]
    == :written(Write { number: 2, address: to_page_64, page: 64, route: :cached })
}

test "a page that's both dirty and waiting counts once" {
  var machine = after_first_round()
  machine.write(to_page_3)
  machine.harvest_and_protect(0)
  machine.write(to_page_3)

  expect machine.dirty.has(3) and machine.waiting_pages(0) == [3]
  expect machine.marked_count() == 1
  expect machine.finish() == 1
}
