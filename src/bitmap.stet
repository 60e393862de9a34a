// A set of pages, kept as one bit for each page in 64-bit words, as a hypervisor's dirty log is.

pub const pages_per_word = 64

pub type Bitmap { pub readonly words: List<u64> }

// The number of words that it takes to cover this many pages.
pub fn word_count(page_count: Size) -> Size { page_count.ceil_div(pages_per_word) }

// Whether `page` is one of those that `bits` stands for, as the value of the word at `word`.
pub fn covers(word: Size, bits: u64, page: Size) -> Bool {
  page / pages_per_word == word and ((bits >> (page % pages_per_word)) & 1) == 1
}

// Lists the pages that `bits` stands for, as the value of the word at `word`.
pub fn pages_of(word: Size, bits: u64) -> List<Size> {
  claim every page: Size { result.has(page) == covers(word, bits, page) }

  var pages = List<Size>()
  for page in word * pages_per_word..(word + 1) * pages_per_word {
    if covers(word, bits, page) { pages.push(page) }
  }

  pages
}

pub fn Bitmap.empty(page_count: Size) -> Bitmap {
  claim result.words.size == word_count(page_count)
  claim every page: Size { not result.has(page) }

  Bitmap { words: List.filled(word_count(page_count), u64(0)) }
}

pub fn Bitmap.has(self, page: Size) -> Bool {
  word = page / pages_per_word
  word < @words.size and covers(word, @words[word], page)
}

pub fn Bitmap.add(edit self, page: Size) {
  require page / pages_per_word < @words.size
  claim @words.size == old @words.size
  claim every other: Size { @has(other) == (other == page or (old self).has(other)) }

  @words[page / pages_per_word] |= u64(1) << (page % pages_per_word)
}

// Adds the pages that `bits` stands for, as the value of the word at `word`.
pub fn Bitmap.add_word(edit self, word: Size, bits: u64) {
  require word < @words.size
  claim @words.size == old @words.size
  claim every page: Size {
    @has(page) == (covers(word, bits, page) or (old self).has(page))
  }

  @words[word] |= bits
}

pub fn Bitmap.remove(edit self, page: Size) {
  require page / pages_per_word < @words.size
  claim @words.size == old @words.size
  claim every other: Size { @has(other) == (other != page and (old self).has(other)) }

  @words[page / pages_per_word] &= ~(u64(1) << (page % pages_per_word))
}

// Returns a word and leaves it zero, as an atomic exchange does.
pub fn Bitmap.harvest(edit self, word: Size) -> u64 {
  require word < @words.size
  claim result == old @words[word] and @words[word] == 0
  claim @words.size == old @words.size

  // Each page that was in the set is now either in the result or still in the set, and not both.
  claim every page: Size {
    covers(word, result, page) == ((old self).has(page) and page / pages_per_word == word)
  }

  claim every page: Size {
    @has(page) == ((old self).has(page) and page / pages_per_word != word)
  }

  replace(edit @words[word], 0)
}
