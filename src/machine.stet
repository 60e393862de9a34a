// The guest, its dirty log and the destination. Each method is one step of a writer or of the
// migration, and other tasks may run between any two of them.
import ./bitmap { Bitmap }
import ./layout { Address, Layout }
import ./tables { Route, Tables }

// Writes are numbered from 1, in the order that they land.
pub data Write { number: Size, round: Size, address: Address, page: Size, route: Route }

// A page holds its latest write in place of bytes, so two versions of it never look alike.
pub type Contents = absent | original | written(Write)

// A write that the destination lacks, in a page that's neither dirty nor waiting. It's lost unless
// some later write happens to mark that page.
pub data Escape { write: Write, cause: Cause }

pub type Cause =
  | not_trapped  // It landed on a clean page that was still writable.
  | bit_wiped    // Its page's bit was cleared, and the page wasn't waiting.

// What a run did to the guest's writes.
pub data Audit {
  write_count: Size,
  first_escape: Escape?,
  stale_count: Size,   // Pages in which the destination differs from the guest
  first_lost: Write?,  // The earliest of the writes that those pages hold
}

pub fn Audit.is_clean(self) -> Bool { @first_escape is none and @stale_count == 0 }

pub type Machine {
  pub readonly tables: Tables,
  pub readonly memory: List<Contents>,       // By host frame
  pub readonly destination: List<Contents>,  // By page
  pub readonly dirty: Bitmap,
  pub readonly waiting: Bitmap,  // The pages whose bits have been read, and that aren't copied yet
  pub readonly write_count: Size = 0,
  pub readonly round: Size = 0,
  pub readonly first_escape: Escape? = none,
  pub readonly is_paused: Bool = false,
}
  claim @memory.size == @tables.layout.page_count() and @destination.size == @memory.size
  claim @dirty.words.size == bitmap.word_count(@memory.size)
  claim @waiting.words.size == @dirty.words.size
  claim every page: Size {
    if @dirty.has(page) or @waiting.has(page) { page < @memory.size }
  }

// Every page starts out dirty, so that the first round sends them all.
pub fn Machine.new(take layout: Layout) -> Machine {
  page_count = layout.page_count()
  var dirty = Bitmap.empty(page_count)
  for page in 0..page_count { dirty.add(page) }

  Machine {
    tables: Tables.new(layout),
    memory: List.filled(page_count, Contents.original),
    destination: List.filled(page_count, Contents.absent),
    dirty,
    waiting: Bitmap.empty(page_count),
  }
}

pub fn Machine.page_count(self) -> Size { @memory.size }

pub fn Machine.word_count(self) -> Size { @dirty.words.size }

pub fn Machine.is_running(self) -> Bool { not @is_paused }

// What the guest has in a page.
pub fn Machine.contents(self, page: Size) -> Contents {
  require page < @page_count()

  @memory[@tables.layout.frames[page]]
}

// Whether the destination lacks something that the guest has in a page.
pub fn Machine.is_stale(self, page: Size) -> Bool {
  require page < @page_count()

  @destination[page] != @contents(page)
}

// Whether a page is going to be copied.
pub fn Machine.is_marked(self, page: Size) -> Bool { @dirty.has(page) or @waiting.has(page) }

// How many pages the final copy would send if the guest were paused now.
pub fn Machine.marked_count(self) -> Int {
  var count = 0
  for word, bits in @dirty.words { count += (bits | @waiting.words[word]).count_ones() }
  count
}

pub fn Machine.begin_round(edit self) { @round += 1 }

// A trap, its mark in the log and the write itself are one step.
pub fn Machine.write(edit self, address: Address) {
  require @tables.layout.maps(address), not @is_paused

  page = @tables.layout.page_at(address)
  route = @tables.walk(address)
  if route is :trapped { @dirty.add(page) }

  @write_count += 1
  write = Write { number: @write_count, round: @round, address, page, route }
  @memory[@tables.layout.frames[page]] = :written(write)

  if @first_escape is none and not @is_marked(page) {
    @first_escape = Escape { write, cause: :not_trapped }
  }
}

// Reads and clears a word of the dirty bitmap. Its pages now wait to be copied.
pub fn Machine.harvest(edit self, word: Size) -> u64 {
  require word < @word_count()

  bits = @dirty.harvest(word)
  for page in bitmap.pages_of(word, bits) { @waiting.add(page) }
  bits
}

// The first half of a harvest, for a hypervisor that has no atomic exchange.
pub fn Machine.read(edit self, word: Size) -> u64 {
  require word < @word_count()

  bits = @dirty.words[word]
  for page in bitmap.pages_of(word, bits) { @waiting.add(page) }
  bits
}

// The second half. It also clears any bit that was set after the word was read.
pub fn Machine.clear(edit self, word: Size) {
  require word < @word_count()

  for page in bitmap.pages_of(word, @dirty.harvest(word)) {
    if @first_escape is none and @is_stale(page) and not @waiting.has(page) {
      if @contents(page) is :written(write) { @first_escape = Escape { write, cause: :bit_wiped } }
    }
  }
}

// Protects the pages that `bits` stands for, as the value of the word at `word`.
pub fn Machine.protect_stage_1(edit self, word: Size, bits: u64) {
  for page in bitmap.pages_of(word, bits) { @tables.protect_stage_1(page) }
}

pub fn Machine.protect_stage_2(edit self, word: Size, bits: u64) {
  for page in bitmap.pages_of(word, bits) { @tables.protect_stage_2(page) }
}

pub fn Machine.waiting_pages(self, word: Size) -> List<Size> {
  require word < @word_count()

  bitmap.pages_of(word, @waiting.words[word])
}

pub fn Machine.copy_page(edit self, page: Size) {
  require page < @page_count()

  @destination[page] = @contents(page)
  @waiting.remove(page)
}

// Pauses the guest for good, and makes the final copy. Returns how many pages that sent.
pub fn Machine.finish(edit self) -> Size {
  @is_paused = true
  for word in 0..@word_count() { _ = @harvest(word) }

  var sent: Size = 0
  for page in 0..@page_count() {
    if @waiting.has(page) {
      @copy_page(page)
      sent += 1
    }
  }

  sent
}

// Compares the destination with the guest, page by page.
pub fn Machine.audit(self) -> Audit {
  var stale_count: Size = 0, first_lost: Write? = none
  for page in 0..@page_count() {
    if not @is_stale(page) { continue }
    stale_count += 1

    :written(write) = @contents(page) else continue
    if first_lost is some(earlier) and earlier.number < write.number { continue }
    first_lost = write
  }

  Audit { write_count: @write_count, first_escape: @first_escape, stale_count, first_lost }
}
