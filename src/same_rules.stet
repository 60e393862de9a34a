// Proves that each page of a guest of any size follows Page's rules, whatever the others are doing.
// So a replay or a search is about an ordinary run. Nothing calls these functions.
part of one_page

import ./bitmap
import ./layout { Address, Layout }
import ./machine { Machine }

// One of a machine's pages. `seen` is the bits that the round has read from its word.
spec fn page_of(guest: Machine, at: Size, seen: u64) -> Page {
  require at < guest.page_count()

  Page {
    is_dirty: guest.dirty.has(at),
    is_waiting: guest.waiting.has(at),
    is_writable_in_stage_1: guest.tables.is_writable_in_stage_1(at),
    is_writable_in_stage_2: guest.tables.writable_pages[at],
    was_read: bitmap.covers(at / bitmap.pages_per_word, seen, at),
    has_uncopied_write: guest.contents(at) is :written(_) and guest.is_stale(at),
  }
}

// How a preloaded page starts out. A search never starts from this, and src/preloaded.tests checks
// that it doesn't need to.
pub const preloaded_page = Page {
  is_dirty: false,
  is_writable_in_stage_1: false,
  is_writable_in_stage_2: false,
}

pub fn starts_alike(take layout: Layout, preloaded: Size, address: Address) -> Machine {
  require layout.maps(address), preloaded <= layout.page_count()
  claim {
    at = (old layout).page_at(address)
    page_of(result, at, 0) == if at < preloaded { preloaded_page } else { Page {} }
  }

  Machine.new(layout, preloaded)
}

// A write only looks at the stage 1 entry of its own address. src/addresses.tests checks that a
// page's other addresses make no difference to the verdict on a plan.
pub fn writes_alike(edit guest: Machine, address: Address, at: Size, seen: u64) {
  require guest.tables.layout.maps(address), guest.is_running(), at < guest.page_count()
  claim if at == guest.tables.layout.page_at(address) {
    is_writable_in_stage_1 =
      (old guest).tables.writable_addresses[address.writer][address.virtual_page]
    before = Page { ..page_of(old guest, at, seen), is_writable_in_stage_1 }
    page_of(guest, at, seen) == before.after_write()
      and guest.contents(at) is :written(write)
      and write.route == before.route()
  } else {
    page_of(guest, at, seen) == page_of(old guest, at, seen)
  }

  guest.write(address)
}

pub fn acts_alike(edit guest: Machine, action: Action, word: Size, seen: u64, at: Size) -> u64 {
  require word < guest.word_count(), at < guest.page_count()
  claim if at / bitmap.pages_per_word == word {
    page_of(guest, at, result) == page_of(old guest, at, seen).after_action(action)
  } else {
    page_of(guest, at, 0) == page_of(old guest, at, 0)
  }

  guest.act(action, word, seen)
}

// A round only copies the pages that are waiting.
pub fn copies_alike(edit guest: Machine, copied: Size, at: Size, seen: u64) {
  require guest.waiting.has(copied), at < guest.page_count()
  claim page_of(guest, at, seen)
    == if at == copied {
      page_of(old guest, at, seen).after_copy()
    } else {
      page_of(old guest, at, seen)
    }

  guest.copy_page(copied)
}

// The machine's own claims say that it records an escape just when `has_escaped` is true of one.
pub proof fn escapes_alike(guest: Machine, at: Size, seen: u64) {
  require at < guest.page_count()
  claim page_of(guest, at, seen).has_escape()
    == (guest.contents(at) is :written(write) and guest.has_escaped(write))
}
