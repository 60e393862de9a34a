// The terms that the claims about a machine use. None of this runs.
part of machine

spec fn is_past(contents: Contents, page: Int, write_count: Int) -> Bool {
  if contents is :written(write) {
    write.page == page and write.number <= write_count
  } else {
    true
  }
}

// What the default plan keeps true between its steps: nothing has escaped, every page that the
// destination lacks is going to be copied, and a write to any clean page would trap.
pub spec fn Machine.tracks_every_write(self) -> Bool {
  @first_escape is none
    and (every page in 0..@page_count() {
      if @is_stale(page) { @is_remaining(page) }
    })
    and (every page in 0..@page_count() {
      if @tables.is_writable(page) { @dirty.has(page) }
    })
}

// Whether the destination equals the guest. It doesn't ask `is_stale`, as the audit does, so that a
// slip there can't change both.
spec fn Machine.has_arrived(self) -> Bool {
  every page, frame in @tables.layout.frames { @destination[page] == @memory[frame] }
}

// Whether the guest holds this write, the destination doesn't, and nothing is going to copy it.
pub spec fn Machine.has_escaped(self, write: Write) -> Bool {
  write.page < @page_count()
    and @contents(write.page) == :written(write)
    and @is_stale(write.page)
    and not @is_remaining(write.page)
}
