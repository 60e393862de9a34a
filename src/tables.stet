// The write permissions in both stages of page tables.
//
// Stage 2 decides whether a write traps. Stage 1 caches that decision for each address, as a shadow
// table or a TLB does. So a write is only sure to trap if its page is protected in both.
import ./layout { Address, Layout }

// How a write got its permission.
pub type Route =
  | cached    // Stage 1 allowed it.
  | refilled  // Stage 1 didn't, but stage 2 did.
  | trapped   // Neither did, so the hypervisor saw it.

pub type Tables {
  pub readonly layout: Layout,
  pub readonly writable_addresses: List<List<Bool>>,  // Stage 1, by writer and virtual page
  pub readonly writable_pages: List<Bool>,            // Stage 2
}
  claim @writable_pages.size == @layout.page_count()
  claim @writable_addresses.size == @layout.stage_1.size
  claim every writer, row in @writable_addresses { row.size == @layout.stage_1[writer].size }

// The first `protected_count` pages start out protected in both stages. The rest are writable in
// both, since the guest was running before the migration began.
pub fn Tables.new(take layout: Layout, protected_count: Size) -> Tables {
  require protected_count <= layout.page_count()
  claim result.layout == old layout
  claim every page in 0..protected_count { not result.is_writable(page) }

  var tables = Tables {
    writable_addresses: layout.stage_1.map(row => List.filled(row.size, true)),
    writable_pages: List.filled_by(layout.page_count(), page => page >= protected_count),
    layout,
  }

  // This goes by the reverse map, which is quicker than looking up the page of every address.
  spec before = tables
  for page in 0..protected_count {
    invariant every other: Size {
      tables.is_writable_in_stage_1(other)
        == (other >= page and before.is_writable_in_stage_1(other))
    }

    tables.protect_stage_1(page)
  }

  tables
}

// Whether stage 1 allows a write to the page through any address at all.
pub spec fn Tables.is_writable_in_stage_1(self, page: Size) -> Bool {
  any writer in 0..@writable_addresses.size {
    any virtual_page in 0..@writable_addresses[writer].size {
      @writable_addresses[writer][virtual_page] and @layout.stage_1[writer][virtual_page] == page
    }
  }
}

pub spec fn Tables.is_writable(self, page: Size) -> Bool {
  @is_writable_in_stage_1(page) or page < @writable_pages.size and @writable_pages[page]
}

// Walks both stages for a write, and makes writable whichever entries stand in its way.
pub fn Tables.walk(edit self, address: Address) -> Route {
  require @layout.maps(address)
  claim @layout == old @layout

  // It traps just if both stages refuse the write. If one were enough, every plan that protects one
  // would pass.
  claim (result is :cached) == (old @writable_addresses)[address.writer][address.virtual_page]
  claim if result is not :cached {
    (result is :refilled) == (old @writable_pages)[@layout.page_at(address)]
      and @writable_pages[@layout.page_at(address)]
  }

  claim @writable_addresses[address.writer][address.virtual_page]
  claim every page: Size {
    if page != @layout.page_at(address) and @is_writable(page) { (old self).is_writable(page) }
  }

  if @writable_addresses[address.writer][address.virtual_page] { return :cached }
  @writable_addresses[address.writer][address.virtual_page] = true

  page = @layout.page_at(address)
  if @writable_pages[page] { return :refilled }
  @writable_pages[page] = true

  :trapped
}

pub fn Tables.protect_stage_1(edit self, page: Size) {
  require page < @layout.page_count()
  claim @layout == old @layout and @writable_pages == old @writable_pages
  claim every other: Size {
    @is_writable_in_stage_1(other) == (other != page and (old self).is_writable_in_stage_1(other))
  }

  for index, address in @layout.addresses[page] {
    invariant every done in @layout.addresses[page][..index] {
      not @writable_addresses[done.writer][done.virtual_page]
    }

    @writable_addresses[address.writer][address.virtual_page] = false
  }
}

pub fn Tables.protect_stage_2(edit self, page: Size) {
  require page < @layout.page_count()
  claim @layout == old @layout and @writable_addresses == old @writable_addresses
  claim every other, is_writable in @writable_pages {
    is_writable == (other != page and (old @writable_pages)[other])
  }

  @writable_pages[page] = false
}
