// The states of one page, and what a plan can do to them, for the tests that cover every plan.
import ./one_page { Page }
import ./plan { Action }

fn page_numbered(number: Int) -> Page {
  bits = List.filled_by(6, at => ((number >> at) & 1) == 1)
  Page {
    is_dirty: bits[0],
    is_waiting: bits[1],
    is_writable_in_stage_1: bits[2],
    is_writable_in_stage_2: bits[3],
    was_read: bits[4],
    has_uncopied_write: bits[5],
  }
}

pub const every_page_state = List.filled_by(64, page_numbered)

// The parts that plans are made of. Writers run between two steps, and not within one.
pub type Part = action(Action) | end_of_step | copy_step | end_of_round

pub const parts =
  Action.all.map(action => Part.action(action)) + [:end_of_step, :copy_step, :end_of_round]

// A plan has to begin with `read` or `harvest`, which is a `read` and then a `clear`.
pub const first_part = Part.action(:read)

pub fn after_part(page: Page, part: Part) -> Page {
  match part {
    :action(action) => page.after_step(:each_word([action]))
    :end_of_step => page
    :copy_step => page.after_step(:copy_pages)
    :end_of_round => page.in_new_round()
  }
}

// A page with many addresses counts as writable in stage 1 if any of them is. So a write may still
// come through a spare one that's protected.
pub fn after_spare_write(page: Page) -> Page {
  Page { ..page, is_writable_in_stage_1: false }.after_write()
}
