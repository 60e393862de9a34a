// The last check of a run, which is made after the final copy.
part of machine

// What a run did to the guest's writes.
pub data Audit {
  write_count: Size,
  first_escape: Escape?,
  stale_count: Size,   // Pages in which the destination differs from the guest
  first_lost: Write?,  // The earliest of the writes that those pages hold
}

pub fn Audit.is_clean(self) -> Bool { @first_escape is none and @stale_count == 0 }

// Compares the destination with the guest, page by page.
pub fn Machine.audit(self) -> Audit {
  claim result.first_escape == @first_escape and result.write_count == @write_count
  claim result.stale_count == range_list(0, @page_count()).count(page => @is_stale(page))
  claim result.is_clean() == (@first_escape is none and @has_arrived())
  claim if result.first_lost is some(write) {
    write.page < @page_count()
      and @contents(write.page) == :written(write)
      and @is_stale(write.page)
  }

  // If any write is lost then one is named, and no page that differs holds an earlier one.
  claim every page in 0..@page_count() {
    if @is_stale(page) and @contents(page) is :written(write) {
      result.first_lost is some(named) and named.number <= write.number
    }
  }

  var stale_count: Size = 0, first_lost: Write? = none
  for page in 0..@page_count() {
    if not @is_stale(page) { continue }
    stale_count += 1

    :written(write) = @contents(page) else continue
    if first_lost is some(earlier) and earlier.number < write.number { continue }
    first_lost = write
  }

  Audit { write_count: @write_count, first_escape: @first_escape, stale_count, first_lost }
}
