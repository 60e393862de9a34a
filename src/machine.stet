// The guest, its dirty log and the destination.
//
// In this file, each method that changes the machine is a whole step of a writer or of the
// migration, and other tasks may run between any two of them. Those in actions.stet are the parts
// that a plan joins into its own steps.
part actions, audit, machine_specs

import ./bitmap { Bitmap }
import ./layout { Address, Layout }
import ./plan { Action }
import ./tables { Route, Tables }

// Writes are numbered from 1, in the order that they land.
pub data Write { number: Size, round: Size, address: Address, page: Size, route: Route }

// A page holds its latest write in place of bytes, so two versions of it never look alike.
pub type Contents = absent | original | written(Write)

// A write that the destination lacks, in a page that's neither dirty nor waiting. It's lost unless
// some later write happens to mark that page.
pub data Escape { write: Write, cause: Cause }

pub type Cause =
  | not_trapped  // It landed on a clean page that was still writable.
  | bit_wiped    // Its page's bit was cleared, and the page wasn't waiting.

pub type Machine {
  pub readonly tables: Tables,
  pub readonly memory: List<Contents>,       // By host frame
  pub readonly destination: List<Contents>,  // By page
  pub readonly dirty: Bitmap,
  pub readonly waiting: Bitmap,  // The pages whose bits have been read, and that aren't copied yet
  pub readonly write_count: Size = 0,
  pub readonly round: Size = 0,
  pub readonly first_escape: Escape? = none,
  pub readonly is_paused: Bool = false,
}
  claim @memory.size == @tables.layout.page_count() and @destination.size == @memory.size
  claim @dirty.words.size == bitmap.word_count(@memory.size)
  claim @waiting.words.size == @dirty.words.size
  claim every page: Size {
    if @dirty.has(page) or @waiting.has(page) { page < @memory.size }
  }

  // No escape goes unnoticed, whatever the order of steps.
  claim if @first_escape is none {
    every page in 0..@memory.size {
      contents = @memory[@tables.layout.frames[page]]
      if contents is :written(_) and contents != @destination[page] {
        @dirty.has(page) or @waiting.has(page)
      }
    }
  }

  // An escape is real when it's recorded, and the record is never changed.
  claim every method {
    if old @first_escape is none {
      if @first_escape is some(escape) { @has_escaped(escape.write) }
    } else {
      @first_escape == old @first_escape
    }
  }

  // Only a plan's actions can make a machine lose track of a write.
  claim every method except [act, harvest, clear] {
    if (old self).tracks_every_write() { @tracks_every_write() }
  }

  // Only a write can get a page sent that wasn't going to be.
  claim every method except [write] {
    every page: Size {
      if @is_remaining(page) { (old self).is_remaining(page) }
    }
  }

  // Only a write changes the guest, and only a copy changes the destination.
  claim every method except [write] { @memory == old @memory and @write_count == old @write_count }
  claim every method except [copy_page, finish] { @destination == old @destination }
  claim every method { @tables.layout == old @tables.layout }

  // A guest that's paused stays paused, and its memory never changes again.
  claim every method {
    if old @is_paused { @is_paused and @memory == old @memory }
  }

  // A write is only ever found in its own page, and the next one's number is new.
  claim every page in 0..@memory.size {
    is_past(@memory[@tables.layout.frames[page]], page, @write_count)
      and is_past(@destination[page], page, @write_count)
  }

// The destination begins with the first `preloaded` pages. The rest start out dirty, so that the
// first round sends them.
pub fn Machine.new(take layout: Layout, preloaded: Size) -> Machine {
  require preloaded <= layout.page_count()
  claim result.tracks_every_write()
  claim every page in 0..result.page_count() {
    result.is_stale(page) == (page >= preloaded)
      and result.is_remaining(page) == (page >= preloaded)
  }

  page_count = layout.page_count()
  var dirty = Bitmap.empty(page_count)
  for page in preloaded..page_count {
    invariant every other: Size { dirty.has(other) == (preloaded <= other < page) }

    dirty.add(page)
  }

  var destination = List.filled(page_count, Contents.absent)
  for page in 0..preloaded { destination[page] = :original }

  Machine {
    // No round protects a page until it's dirty, so a clean one has to start out protected.
    tables: Tables.new(layout, protected_count: preloaded),
    memory: List.filled(page_count, Contents.original),
    destination,
    dirty,
    waiting: Bitmap.empty(page_count),
  }
}

pub fn Machine.page_count(self) -> Size { @memory.size }

pub fn Machine.word_count(self) -> Size { @dirty.words.size }

pub fn Machine.is_running(self) -> Bool { not @is_paused }

// What the guest has in a page.
pub fn Machine.contents(self, page: Size) -> Contents {
  require page < @page_count()

  @memory[@tables.layout.frames[page]]
}

// Whether the destination lacks something that the guest has in a page.
pub fn Machine.is_stale(self, page: Size) -> Bool {
  require page < @page_count()

  @destination[page] != @contents(page)
}

// Whether a page remains to be copied, because it's dirty or waiting.
pub fn Machine.is_remaining(self, page: Size) -> Bool { @dirty.has(page) or @waiting.has(page) }

// How many pages the final copy would send if the guest were paused now.
pub fn Machine.remaining_count(self) -> Int {
  var count = 0
  for word, bits in @dirty.words { count += (bits | @waiting.words[word]).count_ones() }
  count
}

pub fn Machine.waiting_pages(self, word: Size) -> List<Size> {
  require word < @word_count()

  bitmap.pages_of(word, @waiting.words[word])
}

pub fn Machine.begin_round(edit self) {
  claim @round == old @round + 1

  @round += 1
}

// A trap, its mark in the log and the write itself are one step.
pub fn Machine.write(edit self, address: Address) {
  require @tables.layout.maps(address), not @is_paused
  claim @is_stale(@tables.layout.page_at(address))

  // It lands in the page that its address leads to, and in no other.
  claim @write_count == old @write_count + 1
  claim every page in 0..@page_count() {
    if page == @tables.layout.page_at(address) {
      @contents(page) is :written(write)
        and write.number == @write_count
        and write.round == @round
        and write.address == address
    } else {
      @contents(page) == (old self).contents(page)
    }
  }

  // It marks its page just if both stages refused it, so a flawed plan gets no help.
  claim every page: Size {
    is_refused = page == @tables.layout.page_at(address)
      and not (old @tables.writable_addresses)[address.writer][address.virtual_page]
      and not (old @tables.writable_pages)[page]
    @dirty.has(page) == (is_refused or (old @dirty).has(page))
  }

  page = @tables.layout.page_at(address)
  route = @tables.walk(address)
  if route is :trapped { @dirty.add(page) }
  is_remaining = @is_remaining(page)

  @write_count += 1
  write = Write { number: @write_count, round: @round, address, page, route }
  @memory[@tables.layout.frames[page]] = :written(write)

  if @first_escape is none and not is_remaining {
    @first_escape = Escape { write, cause: :not_trapped }
  }
}

pub fn Machine.copy_page(edit self, page: Size) {
  require page < @page_count()
  claim not @is_stale(page) and not @waiting.has(page) and @dirty == old @dirty
  claim every other in 0..@page_count() {
    if other != page {
      @destination[other] == (old @destination)[other]
        and @waiting.has(other) == (old @waiting).has(other)
    }
  }

  @destination[page] = @contents(page)
  @waiting.remove(page)
}

// Pauses the guest for good, and makes the final copy. Returns how many pages that sent.
pub fn Machine.finish(edit self) -> Size {
  claim @is_paused and @first_escape == old @first_escape

  // It sends the remaining pages and no others, so it can't hide a write that was lost.
  claim result == range_list(0, @page_count()).count(page => (old self).is_remaining(page))
  claim every page in 0..@page_count() {
    @is_stale(page) == ((old self).is_stale(page) and not (old self).is_remaining(page))
  }

  claim if (old self).tracks_every_write() { @has_arrived() }

  @is_paused = true
  var sent: Size = 0
  for page in 0..@page_count() {
    invariant sent == range_list(0, page).count(done => (old self).is_remaining(done))
    invariant every other in 0..@page_count() {
      if other < page {
        @is_stale(other) == ((old self).is_stale(other) and not (old self).is_remaining(other))
      } else {
        @is_stale(other) == (old self).is_stale(other)
          and @is_remaining(other) == (old self).is_remaining(other)
      }
    }

    if @is_remaining(page) {
      @copy_page(page)
      sent += 1
    }
  }

  sent
}
