// Where the guest's addresses lead. This never changes during a run.
//
// Stage 1 is a table for each writer, from its virtual pages to the guest's pages. Stage 2 is one
// table, from the guest's pages to the host's frames.
import random

// A virtual page in one writer's address space.
pub data Address { writer: Size, virtual_page: Size }

pub type Layout {
  pub readonly stage_1: List<List<Size>>,  // By writer and virtual page
  pub readonly frames: List<Size>,         // Stage 2, by page
  // The reverse of stage 1. Several addresses may lead to one page, even from the same writer.
  pub readonly addresses: List<List<Address>>,
}
  claim @addresses.size == @frames.size
  claim every frame in @frames { frame < @frames.size }

  // No two pages share a frame.
  claim every a in 0..@frames.size {
    every b in 0..@frames.size {
      if a != b { @frames[a] != @frames[b] }
    }
  }

  // The reverse map has every address, and nothing else.
  claim every writer, row in @stage_1 {
    every virtual_page, page in row {
      page < @addresses.size and @addresses[page].has(Address { writer, virtual_page })
    }
  }
  claim every page, addresses in @addresses {
    every address in addresses { leads_to(@stage_1, address, page) }
  }

spec fn leads_to(stage_1: [List<Size>], address: Address, page: Int) -> Bool {
  address.writer < stage_1.size
    and address.virtual_page < stage_1[address.writer].size
    and stage_1[address.writer][address.virtual_page] == page
}

// Builds a layout from its stage 1, and scatters the pages over as many frames.
pub fn Layout.new(
  page_count: Size,
  take stage_1: List<List<Size>>,
  edit rng: random.Rng,
) -> Layout {
  require stage_1.all(row => row.all(page => page < page_count))

  var frames = List.filled_by(page_count, frame => Size(frame))
  rng.shuffle(edit frames)

  var addresses = List.filled(page_count, List<Address>())
  for writer, row in stage_1 {
    for virtual_page, page in row { addresses[page].push(Address { writer, virtual_page }) }
  }

  Layout { stage_1, frames, addresses }
}

// Gives each writer `working_set` virtual pages, which lead to pages chosen at random.
pub fn Layout.random(
  page_count: Size,
  writers: Size,
  working_set: Size,
  edit rng: random.Rng,
) -> Layout {
  require page_count > 0

  stage_1 =
    List.filled_by(writers, _ => List.filled_by(working_set, _ => Size(rng.below(page_count))))
  Layout.new(page_count, stage_1, edit rng)
}

pub fn Layout.page_count(self) -> Size { @frames.size }

pub fn Layout.maps(self, address: Address) -> Bool {
  address.writer < @stage_1.size and address.virtual_page < @stage_1[address.writer].size
}

pub fn Layout.page_at(self, address: Address) -> Size {
  require @maps(address)

  @stage_1[address.writer][address.virtual_page]
}
