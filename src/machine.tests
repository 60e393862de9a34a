import random
import ./migration { harvest_in_one_step }
import ./sample_machines { after_first_round, copy_waiting }

const to_page_3 = Address { writer: 0, virtual_page: 0 }
const to_page_64 = Address { writer: 0, virtual_page: 1 }
const to_page_5 = Address { writer: 0, virtual_page: 2 }

fn Machine.stale_pages(self) -> List<Size> {
  List.filled_by(@page_count(), page => Size(page)).filter(page => @is_stale(page))
}

// A guest of 66 pages, so that the bitmap's second word is only partly used.
fn fresh(preloaded: Size) -> Machine {
  var rng = random.new(1)
  Machine.new(Layout.new(66, [[3, 64, 5]], edit rng), preloaded)
}

test "every page starts out dirty" {
  var machine = fresh(preloaded: 0)
  expect machine.dirty.words == [u64.max_value(), 3]
  expect machine.stale_pages().size == 66 and machine.remaining_count() == 66
  expect machine.finish() == 66
  expect machine.stale_pages().is_empty()
}

test "preloaded pages start out clean, and the destination has them" {
  (preloaded, words) =
    each((4, [u64.max_value() - 15, 3]), (64, [0, 3]), (65, [0, 2]), (66, [0, 0]))

  var machine = fresh(preloaded)
  expect machine.dirty.words == words
  expect machine.stale_pages() == List.filled_by(66 - preloaded, at => Size(preloaded + at))
  expect machine.finish() == 66 - preloaded
  expect machine.audit().is_clean()
}

test "the first write to a preloaded page traps, and one to the next page doesn't" {
  var machine = fresh(preloaded: 5)
  machine.write(to_page_3)
  machine.write(to_page_5)
  expect machine.contents(3) is :written(write) and write.route == :trapped
  expect machine.contents(5) is :written(write) and write.route == :cached

  expect machine.finish() == 62
  expect machine.audit().is_clean()
}

test "the final copy sends just the pages that were written since their last copy" {
  var machine = after_first_round(fresh(preloaded: 0))
  expect machine.stale_pages().is_empty() and machine.remaining_count() == 0

  machine.write(to_page_64)
  machine.write(to_page_64)
  expect machine.dirty.words == [0, 1] and machine.stale_pages() == [64]

  expect machine.finish() == 1
  expect machine.destination[64]
    == :written(Write { number: 2, round: 1, address: to_page_64, page: 64, route: :cached })
}

test "a page that's both dirty and waiting counts once" {
  var machine = after_first_round(fresh(preloaded: 0))
  machine.write(to_page_3)
  harvest_in_one_step(edit machine, 0)
  machine.write(to_page_3)

  expect machine.dirty.has(3) and machine.waiting_pages(0) == [3]
  expect machine.remaining_count() == 1
  expect machine.finish() == 1
}

// Page 3 has been harvested and copied in round 2, but not protected.
fn with_page_3_left_writable() -> Machine {
  var machine = after_first_round(fresh(preloaded: 0))
  machine.write(to_page_3)
  machine.begin_round()
  _ = machine.harvest(0)
  copy_waiting(edit machine)
  machine
}

test "a write to a clean page that's still writable is named" {
  var machine = with_page_3_left_writable()
  machine.write(to_page_3)
  expect machine.finish() == 0

  write = Write { number: 2, round: 2, address: to_page_3, page: 3, route: :cached }
  expect machine.audit() == Audit {
    write_count: 2,
    first_escape: Escape { write, cause: :not_trapped },
    stale_count: 1,
    first_lost: write,
  }
}

test "an escape still counts if a later write gets its page copied" {
  var machine = with_page_3_left_writable()
  machine.write(to_page_3)
  machine.protect_stage_1(0, 1 << 3)
  machine.protect_stage_2(0, 1 << 3)
  machine.write(to_page_3)
  expect machine.finish() == 1

  audit = machine.audit()
  expect audit.first_escape?.write.number == 2
  expect audit.stale_count == 0 and audit.first_lost is none and not audit.is_clean()
}

test "a write that doesn't trap doesn't escape while its page is waiting" {
  var machine = after_first_round(fresh(preloaded: 0))
  machine.write(to_page_3)
  _ = machine.harvest(0)
  machine.write(to_page_3)
  expect machine.finish() == 1
  expect machine.audit().is_clean()
}

test "a write between reading a word and clearing it is named" {
  var machine = after_first_round(fresh(preloaded: 0))
  machine.write(to_page_3)
  expect machine.read(0) == 1 << 3
  machine.write(to_page_5)
  machine.clear(0)
  expect machine.finish() == 1

  write = Write { number: 2, round: 1, address: to_page_5, page: 5, route: :trapped }
  expect machine.first_escape == Escape { write, cause: :bit_wiped }
  expect machine.stale_pages() == [5]
}

test "of several lost writes, the audit names the earliest" {
  var machine = after_first_round(fresh(preloaded: 0))
  for address in [to_page_5, to_page_64, to_page_3] { machine.write(address) }
  for word in 0..2 { machine.clear(word) }
  expect machine.finish() == 0

  audit = machine.audit()
  expect audit.stale_count == 3 and audit.first_lost?.page == 5
}
