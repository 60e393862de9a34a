// The guest, its dirty log and the destination. Each method is one step of a writer or of the
// migration, and other tasks may run between any two of them.
import ./bitmap { Bitmap }
import ./layout { Address, Layout }
import ./plan { Action }
import ./tables { Route, Tables }

// Writes are numbered from 1, in the order that they land.
pub data Write { number: Size, round: Size, address: Address, page: Size, route: Route }

// A page holds its latest write in place of bytes, so two versions of it never look alike.
pub type Contents = absent | original | written(Write)

// A write that the destination lacks, in a page that's neither dirty nor waiting. It's lost unless
// some later write happens to mark that page.
pub data Escape { write: Write, cause: Cause }

pub type Cause =
  | not_trapped  // It landed on a clean page that was still writable.
  | bit_wiped    // Its page's bit was cleared, and the page wasn't waiting.

// What a run did to the guest's writes.
pub data Audit {
  write_count: Size,
  first_escape: Escape?,
  stale_count: Size,   // Pages in which the destination differs from the guest
  first_lost: Write?,  // The earliest of the writes that those pages hold
}

pub fn Audit.is_clean(self) -> Bool { @first_escape is none and @stale_count == 0 }

pub type Machine {
  pub readonly tables: Tables,
  pub readonly memory: List<Contents>,       // By host frame
  pub readonly destination: List<Contents>,  // By page
  pub readonly dirty: Bitmap,
  pub readonly waiting: Bitmap,  // The pages whose bits have been read, and that aren't copied yet
  pub readonly write_count: Size = 0,
  pub readonly round: Size = 0,
  pub readonly first_escape: Escape? = none,
  pub readonly is_paused: Bool = false,
}
  claim @memory.size == @tables.layout.page_count() and @destination.size == @memory.size
  claim @dirty.words.size == bitmap.word_count(@memory.size)
  claim @waiting.words.size == @dirty.words.size
  claim every page: Size {
    if @dirty.has(page) or @waiting.has(page) { page < @memory.size }
  }

  // No escape goes unnoticed, whatever the order of steps.
  claim if @first_escape is none {
    every page in 0..@memory.size {
      contents = @memory[@tables.layout.frames[page]]
      if contents is :written(_) and contents != @destination[page] {
        @dirty.has(page) or @waiting.has(page)
      }
    }
  }

  // An escape is real when it's recorded, and the record is never changed.
  claim every method {
    if old @first_escape is none {
      if @first_escape is some(escape) { @has_escaped(escape.write) }
    } else {
      @first_escape == old @first_escape
    }
  }

  // Only a plan's actions can make a machine lose track of a write.
  claim every method except [act, harvest, clear] {
    if (old self).tracks_every_write() { @tracks_every_write() }
  }

  // Only a write can get a page sent that wasn't going to be.
  claim every method except [write] {
    every page: Size {
      if @is_remaining(page) { (old self).is_remaining(page) }
    }
  }

  // Only a write changes the guest, and only a copy changes the destination.
  claim every method except [write] { @memory == old @memory and @write_count == old @write_count }
  claim every method except [copy_page, finish] { @destination == old @destination }
  claim every method { @tables.layout == old @tables.layout }

  // A guest that's paused stays paused, and its memory never changes again.
  claim every method {
    if old @is_paused { @is_paused and @memory == old @memory }
  }

  // A write is only ever found in its own page, and the next one's number is new.
  claim every page in 0..@memory.size {
    is_past(@memory[@tables.layout.frames[page]], page, @write_count)
      and is_past(@destination[page], page, @write_count)
  }

spec fn is_past(contents: Contents, page: Int, write_count: Int) -> Bool {
  if contents is :written(write) {
    write.page == page and write.number <= write_count
  } else {
    true
  }
}

// What the default plan keeps true between its steps: nothing has escaped, every page that the
// destination lacks is going to be copied, and a write to any clean page would trap.
pub spec fn Machine.tracks_every_write(self) -> Bool {
  @first_escape is none
    and (every page in 0..@page_count() {
      if @is_stale(page) { @is_remaining(page) }
    })
    and (every page in 0..@page_count() {
      if @tables.is_writable(page) { @dirty.has(page) }
    })
}

// Whether the destination equals the guest. It doesn't ask `is_stale`, as the audit does, so that a
// slip there can't change both.
spec fn Machine.has_arrived(self) -> Bool {
  every page, frame in @tables.layout.frames { @destination[page] == @memory[frame] }
}

// Whether the guest holds this write, the destination doesn't, and nothing is going to copy it.
pub spec fn Machine.has_escaped(self, write: Write) -> Bool {
  write.page < @page_count()
    and @contents(write.page) == :written(write)
    and @is_stale(write.page)
    and not @is_remaining(write.page)
}

// The destination begins with the first `preloaded` pages. The rest start out dirty, so that the
// first round sends them.
pub fn Machine.new(take layout: Layout, preloaded: Size) -> Machine {
  require preloaded <= layout.page_count()
  claim result.tracks_every_write()
  claim every page in 0..result.page_count() {
    result.is_stale(page) == (page >= preloaded)
      and result.is_remaining(page) == (page >= preloaded)
  }

  page_count = layout.page_count()
  var dirty = Bitmap.empty(page_count)
  for page in preloaded..page_count {
    invariant every other: Size { dirty.has(other) == (preloaded <= other < page) }

    dirty.add(page)
  }

  var destination = List.filled(page_count, Contents.absent)
  for page in 0..preloaded { destination[page] = :original }

  Machine {
    // No round protects a page until it's dirty, so a clean one has to start out protected.
    tables: Tables.new(layout, protected_count: preloaded),
    memory: List.filled(page_count, Contents.original),
    destination,
    dirty,
    waiting: Bitmap.empty(page_count),
  }
}

pub fn Machine.page_count(self) -> Size { @memory.size }

pub fn Machine.word_count(self) -> Size { @dirty.words.size }

pub fn Machine.is_running(self) -> Bool { not @is_paused }

// What the guest has in a page.
pub fn Machine.contents(self, page: Size) -> Contents {
  require page < @page_count()

  @memory[@tables.layout.frames[page]]
}

// Whether the destination lacks something that the guest has in a page.
pub fn Machine.is_stale(self, page: Size) -> Bool {
  require page < @page_count()

  @destination[page] != @contents(page)
}

// Whether a page remains to be copied, because it's dirty or waiting.
pub fn Machine.is_remaining(self, page: Size) -> Bool { @dirty.has(page) or @waiting.has(page) }

// How many pages the final copy would send if the guest were paused now.
pub fn Machine.remaining_count(self) -> Int {
  var count = 0
  for word, bits in @dirty.words { count += (bits | @waiting.words[word]).count_ones() }
  count
}

pub fn Machine.begin_round(edit self) {
  claim @round == old @round + 1

  @round += 1
}

// A trap, its mark in the log and the write itself are one step.
pub fn Machine.write(edit self, address: Address) {
  require @tables.layout.maps(address), not @is_paused
  claim @is_stale(@tables.layout.page_at(address))

  // It lands in the page that its address leads to, and in no other.
  claim @write_count == old @write_count + 1
  claim every page in 0..@page_count() {
    if page == @tables.layout.page_at(address) {
      @contents(page) is :written(write)
        and write.number == @write_count
        and write.round == @round
        and write.address == address
    } else {
      @contents(page) == (old self).contents(page)
    }
  }

  // It marks its page just if both stages refused it, so a flawed plan gets no help.
  claim every page: Size {
    is_refused = page == @tables.layout.page_at(address)
      and not (old @tables.writable_addresses)[address.writer][address.virtual_page]
      and not (old @tables.writable_pages)[page]
    @dirty.has(page) == (is_refused or (old @dirty).has(page))
  }

  page = @tables.layout.page_at(address)
  route = @tables.walk(address)
  if route is :trapped { @dirty.add(page) }
  is_remaining = @is_remaining(page)

  @write_count += 1
  write = Write { number: @write_count, round: @round, address, page, route }
  @memory[@tables.layout.frames[page]] = :written(write)

  if @first_escape is none and not is_remaining {
    @first_escape = Escape { write, cause: :not_trapped }
  }
}

// Reads and clears a word of the dirty bitmap. Its pages now wait to be copied.
pub fn Machine.harvest(edit self, word: Size) -> u64 {
  require word < @word_count()
  claim result == old @dirty.words[word] and @dirty.words[word] == 0
  claim every page: Size { @is_remaining(page) == (old self).is_remaining(page) }

  bits = @dirty.harvest(word)
  @waiting.add_word(word, bits)
  bits
}

// The first half of a harvest, for a hypervisor that has no atomic exchange.
pub fn Machine.read(edit self, word: Size) -> u64 {
  require word < @word_count()

  bits = @dirty.words[word]
  @waiting.add_word(word, bits)
  bits
}

// The second half. It also clears any bit that was set after the word was read.
pub fn Machine.clear(edit self, word: Size) {
  require word < @word_count()

  if @first_escape is none and @unread_write(word) is some(write) {
    @first_escape = Escape { write, cause: :bit_wiped }
  }

  _ = @dirty.harvest(word)
}

// Finds a write that nothing but its bit in this word would get copied.
fn Machine.unread_write(self, word: Size) -> Write? {
  require word < @word_count()

  for page in bitmap.pages_of(word, @dirty.words[word]) {
    if @contents(page) is :written(write) and @is_stale(page) and not @waiting.has(page) {
      return write
    }
  }

  none
}

// Protects the pages that `bits` stands for, as the value of the word at `word`.
pub fn Machine.protect_stage_1(edit self, word: Size, bits: u64) {
  claim identical(self, Machine { ..old self, tables: @tables })
  claim @tables.layout == old @tables.layout
    and @tables.writable_pages == old @tables.writable_pages
  claim every page: Size {
    @tables.is_writable_in_stage_1(page)
      == (not bitmap.covers(word, bits, page) and (old @tables).is_writable_in_stage_1(page))
  }

  pages = bitmap.pages_of(word, bits)
  for index, page in pages {
    invariant every other: Size {
      @tables.is_writable_in_stage_1(other)
        == (not pages[..index].has(other) and (old @tables).is_writable_in_stage_1(other))
    }

    @tables.protect_stage_1(page)
  }
}

pub fn Machine.protect_stage_2(edit self, word: Size, bits: u64) {
  claim identical(self, Machine { ..old self, tables: @tables })
  claim @tables.layout == old @tables.layout
    and @tables.writable_addresses == old @tables.writable_addresses
  claim every page, is_writable in @tables.writable_pages {
    is_writable == (not bitmap.covers(word, bits, page) and (old @tables.writable_pages)[page])
  }

  pages = bitmap.pages_of(word, bits)
  for index, page in pages {
    invariant every other, is_writable in @tables.writable_pages {
      is_writable == (not pages[..index].has(other) and (old @tables.writable_pages)[other])
    }

    @tables.protect_stage_2(page)
  }
}

// Takes one of a plan's actions on a word. `seen` is the bits that the round has read from it,
// which are the pages to protect. Returns those, along with any bits that this action read.
pub fn Machine.act(edit self, action: Action, word: Size, seen: u64) -> u64 {
  require word < @word_count()
  claim result == if action is :harvest | :read { seen | old @dirty.words[word] } else { seen }

  match action {
    :harvest => return seen | @harvest(word)
    :read => return seen | @read(word)
    :clear => @clear(word)
    :protect1 => @protect_stage_1(word, seen)
    :protect2 => @protect_stage_2(word, seen)
  }

  seen
}

pub fn Machine.waiting_pages(self, word: Size) -> List<Size> {
  require word < @word_count()

  bitmap.pages_of(word, @waiting.words[word])
}

pub fn Machine.copy_page(edit self, page: Size) {
  require page < @page_count()
  claim not @is_stale(page) and not @waiting.has(page) and @dirty == old @dirty
  claim every other in 0..@page_count() {
    if other != page {
      @destination[other] == (old @destination)[other]
        and @waiting.has(other) == (old @waiting).has(other)
    }
  }

  @destination[page] = @contents(page)
  @waiting.remove(page)
}

// Pauses the guest for good, and makes the final copy. Returns how many pages that sent.
pub fn Machine.finish(edit self) -> Size {
  claim @is_paused and @first_escape == old @first_escape

  // It sends the remaining pages and no others, so it can't hide a write that was lost.
  claim result == range_list(0, @page_count()).count(page => (old self).is_remaining(page))
  claim every page in 0..@page_count() {
    @is_stale(page) == ((old self).is_stale(page) and not (old self).is_remaining(page))
  }

  claim if (old self).tracks_every_write() { @has_arrived() }

  @is_paused = true
  var sent: Size = 0
  for page in 0..@page_count() {
    invariant sent == range_list(0, page).count(done => (old self).is_remaining(done))
    invariant every other in 0..@page_count() {
      if other < page {
        @is_stale(other) == ((old self).is_stale(other) and not (old self).is_remaining(other))
      } else {
        @is_stale(other) == (old self).is_stale(other)
          and @is_remaining(other) == (old self).is_remaining(other)
      }
    }

    if @is_remaining(page) {
      @copy_page(page)
      sent += 1
    }
  }

  sent
}

// Compares the destination with the guest, page by page.
pub fn Machine.audit(self) -> Audit {
  claim result.first_escape == @first_escape and result.write_count == @write_count
  claim result.stale_count == range_list(0, @page_count()).count(page => @is_stale(page))
  claim result.is_clean() == (@first_escape is none and @has_arrived())
  claim if result.first_lost is some(write) {
    write.page < @page_count()
      and @contents(write.page) == :written(write)
      and @is_stale(write.page)
  }

  // If any write is lost then one is named, and no page that differs holds an earlier one.
  claim every page in 0..@page_count() {
    if @is_stale(page) and @contents(page) is :written(write) {
      result.first_lost is some(named) and named.number <= write.number
    }
  }

  var stale_count: Size = 0, first_lost: Write? = none
  for page in 0..@page_count() {
    if not @is_stale(page) { continue }
    stale_count += 1

    :written(write) = @contents(page) else continue
    if first_lost is some(earlier) and earlier.number < write.number { continue }
    first_lost = write
  }

  Audit { write_count: @write_count, first_escape: @first_escape, stale_count, first_lost }
}
