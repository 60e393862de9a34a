// The machine's rules, as they apply to one page that has one address. A page has few enough states
// for a search to visit them all.
part same_rules

import ./plan { Action, Step }
import ./tables { Route }

// In a replay or a search, the page starts out dirty and writable.
pub data Page {
  is_dirty: Bool = true,
  is_waiting: Bool = false,
  is_writable_in_stage_1: Bool = true,
  is_writable_in_stage_2: Bool = true,
  was_read: Bool = false,  // Whether this round has read its bit, and so protects it
  has_uncopied_write: Bool = false,
}

// Whether it holds a write that nothing is going to copy.
pub fn Page.has_escape(self) -> Bool { @has_uncopied_write and not @is_dirty and not @is_waiting }

// How a write would get its permission now.
pub fn Page.route(self) -> Route {
  if @is_writable_in_stage_1 {
    :cached
  } else if @is_writable_in_stage_2 {
    :refilled
  } else {
    :trapped
  }
}

pub fn Page.after_write(self) -> Page {
  is_trapped = @route() is :trapped
  Page {
    ..self,
    is_dirty: @is_dirty or is_trapped,
    is_writable_in_stage_1: true,
    is_writable_in_stage_2: @is_writable_in_stage_2 or is_trapped,
    has_uncopied_write: true,
  }
}

pub fn Page.in_new_round(self) -> Page { Page { ..self, was_read: false } }

pub fn Page.after_step(self, step: Step) -> Page {
  :each_word(actions) = step else return @after_copy()

  var page = self
  for action in actions { page = page.after_action(action) }
  page
}

fn Page.after_action(self, action: Action) -> Page {
  match action {
    :harvest => Page { ..@after_read(), is_dirty: false }
    :read => @after_read()
    :clear => Page { ..self, is_dirty: false }
    :protect1 => Page { ..self, is_writable_in_stage_1: @is_writable_in_stage_1 and not @was_read }
    :protect2 => Page { ..self, is_writable_in_stage_2: @is_writable_in_stage_2 and not @was_read }
  }
}

fn Page.after_read(self) -> Page {
  if @is_dirty { Page { ..self, is_waiting: true, was_read: true } } else { self }
}

fn Page.after_copy(self) -> Page {
  if @is_waiting {
    Page { ..self, is_waiting: false, has_uncopied_write: false }
  } else {
    self
  }
}
