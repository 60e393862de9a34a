// Real machines, set up as the tests of several modules need them.
import random
import ./layout { Address, Layout }
import ./machine { Machine }
import ./migration
import ./plan { Step }

pub fn copy_waiting(edit guest: Machine) {
  for word in 0..guest.word_count() {
    for page in guest.waiting_pages(word) { guest.copy_page(page) }
  }
}

// Takes a round of the default plan with no writes, which leaves every page clean and protected.
pub fn after_first_round(take guest: Machine) -> Machine {
  guest.begin_round()
  for word in 0..guest.word_count() { migration.harvest_in_one_step(edit guest, word) }
  copy_waiting(edit guest)
  guest
}

// A machine of one page with one address. `seen` is the bits that the round has read.
pub data OnePageMachine { guest: Machine, seen: u64 = 0 }

pub fn OnePageMachine.new() -> OnePageMachine {
  var rng = random.new(1)
  OnePageMachine { guest: Machine.new(Layout.new(1, [[0]], edit rng), preloaded: 0) }
}

pub fn OnePageMachine.write(edit self) { @guest.write(Address { writer: 0, virtual_page: 0 }) }

pub fn OnePageMachine.begin_round(edit self) { @seen = 0 }

pub fn OnePageMachine.take_step(edit self, step: Step) {
  match step {
    :each_word(actions) => for action in actions { @seen = @guest.act(action, 0, @seen) }
    :copy_pages => copy_waiting(edit @guest)
  }
}
