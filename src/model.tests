// Compares the machine with a plain model, which keeps sets of pages, under steps in any order.
import random
import ./layout { Address, Layout }
import ./machine { Machine }
import ./sample_machines { after_first_round }

// Pages 0 and 63 share the bitmap's first word, and two writers share page 63.
table Target   | writer: Size | virtual_page: Size | page: Size {
  low          | 0            | 0                  | 0
  shared_first | 0            | 1                  | 63
  shared_again | 1            | 0                  | 63
  high         | 1            | 1                  | 64
}

type Word = Int where 0 <= it <= 1

type Move =
  | write(Target)
  | harvest(Word)
  | read(Word)
  | clear(Word)
  | protect1(Word)
  | protect2(Word)
  | copy_page(Target)

// It starts as things stand after a first round: everything is clean and protected.
type Model {
  dirty: Set<Size> = Set(),
  waiting: Set<Size> = Set(),
  writable_in_stage_1: Set<Target> = Set(),
  writable_in_stage_2: Set<Size> = Set(),
  uncopied: Map<Size, Size> = Map(),  // A page's latest write, if it came after its last copy
  write_count: Size = 0,
}

fn Model.apply(edit self, move: Move) {
  match move {
    :write(target) => {
      if not @writable_in_stage_1.has(target) {
        if not @writable_in_stage_2.has(target.page) { _ = @dirty.add(target.page) }
        _ = @writable_in_stage_1.add(target)
        _ = @writable_in_stage_2.add(target.page)
      }

      @write_count += 1
      @uncopied[target.page] = @write_count
    }
    :harvest(word) => {
      @apply(:read(word))
      @apply(:clear(word))
    }
    :read(word) => @waiting.add_all(@dirty.filter(page => page / 64 == word))
    :clear(word) => @dirty.retain(page => page / 64 != word)
    :protect1(word) => @writable_in_stage_1.retain(target => target.page / 64 != word)
    :protect2(word) => @writable_in_stage_2.retain(page => page / 64 != word)
    :copy_page(target) => {
      @waiting.retain(page => page != target.page)
      @uncopied.retain((page, _) => page != target.page)
    }
  }
}

// The writes that nothing is going to copy, by page.
fn Model.escaped(self) -> Map<Size, Size> {
  @uncopied.filter((page, _) => not @dirty.has(page) and not @waiting.has(page))
}

// Here a protection covers every page of its word. The second word has only one.
const whole_word = [u64.max_value(), 1]

fn apply(edit guest: Machine, move: Move) {
  match move {
    :write(target) =>
      guest.write(Address { writer: target.writer, virtual_page: target.virtual_page })
    :harvest(word) => _ = guest.harvest(word)
    :read(word) => _ = guest.read(word)
    :clear(word) => guest.clear(word)
    :protect1(word) => guest.protect_stage_1(word, whole_word[word])
    :protect2(word) => guest.protect_stage_2(word, whole_word[word])
    :copy_page(target) => guest.copy_page(target.page)
  }
}

test "the machine notices just the escapes that the model does, at the same step" (
  moves: List<Move>,
) {
  var rng = random.new(1)
  layout = Layout.new(65, [[0, 63], [63, 64]], edit rng)
  var guest = after_first_round(Machine.new(layout, preloaded: 0))
  var model = Model {}, has_escaped = false
  for move in moves {
    apply(edit guest, move)
    model.apply(move)

    for target in Target.all {
      expect guest.dirty.has(target.page) == model.dirty.has(target.page)
      expect guest.is_stale(target.page) == model.uncopied.has(target.page)
    }

    if not has_escaped and guest.first_escape is some(escape) {
      expect model.escaped().get(escape.write.page) == escape.write.number
    }

    has_escaped = has_escaped or not model.escaped().is_empty()
    expect (guest.first_escape is not none) == has_escaped
  }

  remaining = model.dirty.union(model.waiting).size
  expect guest.remaining_count() == remaining
  expect guest.finish() == remaining

  audit = guest.audit()
  expect audit.stale_count == model.escaped().size
  expect audit.first_lost?.number == model.escaped().values().min()
}
