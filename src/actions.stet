// What a plan's actions do to one word of the dirty bitmap.
//
// Each is only a part of a step. `migration.act_as_one` takes all of a step's actions on a word
// before any writer runs.
part of machine

// Takes one of a plan's actions on a word. `seen` is the bits that the round has read from it,
// which are the pages to protect. Returns those, along with any bits that this action read.
pub fn Machine.act(edit self, action: Action, word: Size, seen: u64) -> u64 {
  require word < @word_count()
  claim result == if action is :harvest | :read { seen | old @dirty.words[word] } else { seen }

  match action {
    :harvest => return seen | @harvest(word)
    :read => return seen | @read(word)
    :clear => @clear(word)
    :protect1 => @protect_stage_1(word, seen)
    :protect2 => @protect_stage_2(word, seen)
  }

  seen
}

// Reads and clears a word of the dirty bitmap. Its pages now wait to be copied.
pub fn Machine.harvest(edit self, word: Size) -> u64 {
  require word < @word_count()
  claim result == old @dirty.words[word] and @dirty.words[word] == 0
  claim every page: Size { @is_remaining(page) == (old self).is_remaining(page) }

  bits = @dirty.harvest(word)
  @waiting.add_word(word, bits)
  bits
}

// The first half of a harvest, for a hypervisor that has no atomic exchange.
pub fn Machine.read(edit self, word: Size) -> u64 {
  require word < @word_count()

  bits = @dirty.words[word]
  @waiting.add_word(word, bits)
  bits
}

// The second half. It also clears any bit that was set after the word was read.
pub fn Machine.clear(edit self, word: Size) {
  require word < @word_count()

  if @first_escape is none and @unread_write(word) is some(write) {
    @first_escape = Escape { write, cause: :bit_wiped }
  }

  _ = @dirty.harvest(word)
}

// Finds a write that nothing but its bit in this word would get copied.
fn Machine.unread_write(self, word: Size) -> Write? {
  require word < @word_count()

  for page in bitmap.pages_of(word, @dirty.words[word]) {
    if @contents(page) is :written(write) and @is_stale(page) and not @waiting.has(page) {
      return write
    }
  }

  none
}

// Protects the pages that `bits` stands for, as the value of the word at `word`.
pub fn Machine.protect_stage_1(edit self, word: Size, bits: u64) {
  claim identical(self, Machine { ..old self, tables: @tables })
  claim @tables.writable_pages == old @tables.writable_pages
  claim every page: Size {
    @tables.is_writable_in_stage_1(page)
      == (not bitmap.covers(word, bits, page) and (old @tables).is_writable_in_stage_1(page))
  }

  pages = bitmap.pages_of(word, bits)
  for index, page in pages {
    invariant every other: Size {
      @tables.is_writable_in_stage_1(other)
        == (not pages[..index].has(other) and (old @tables).is_writable_in_stage_1(other))
    }

    @tables.protect_stage_1(page)
  }
}

pub fn Machine.protect_stage_2(edit self, word: Size, bits: u64) {
  claim identical(self, Machine { ..old self, tables: @tables })
  claim @tables.writable_addresses == old @tables.writable_addresses
  claim every page, is_writable in @tables.writable_pages {
    is_writable == (not bitmap.covers(word, bits, page) and (old @tables.writable_pages)[page])
  }

  pages = bitmap.pages_of(word, bits)
  for index, page in pages {
    invariant every other, is_writable in @tables.writable_pages {
      is_writable == (not pages[..index].has(other) and (old @tables.writable_pages)[other])
    }

    @tables.protect_stage_2(page)
  }
}
