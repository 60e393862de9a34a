test word_count {
  1  => 1
  64 => 1
  65 => 2
}

test "a harvest returns one word's bits, and leaves the other words alone" {
  var dirty = Bitmap.empty(130)
  for page in [0, 63, 64, 66, 127, 129] { dirty.add(page) }

  expect dirty.harvest(1) == 0x8000_0000_0000_0005
  expect dirty.words == [0x8000_0000_0000_0001, 0, 2]
  expect dirty.harvest(1) == 0
}

type Change = add(u8) | remove(u8) | harvest(Word)
type Word = Int where 0 <= it <= 3

test "a bitmap agrees with a plain set" (changes: List<Change>) {
  var bitmap = Bitmap.empty(256), model = Set<Int>()
  for change in changes {
    match change {
      :add(page) => {
        bitmap.add(page)
        _ = model.add(page)
      }
      :remove(page) => {
        bitmap.remove(page)
        model.retain(other => other != page)
      }
      :harvest(word) => {
        expected = model.keys().filter(page => page / 64 == word).sorted()
        expect pages_of(word, bitmap.harvest(word)).map(page => Int(page)) == expected
        model.retain(page => page / 64 != word)
      }
    }

    for page in 0..256 { expect bitmap.has(page) == model.has(page) }
  }
}
