// The order in which a round does its work, written as in `harvest+protect1+protect2,copy`.
//
// Commas separate the steps, and writers may run between them. The actions that are joined by `+`
// happen as one.

// The default plan loses nothing, since a page's bit is cleared as it's protected in both stages.
pub const default_text = "harvest+protect1+protect2,copy"

// What a step can do to one word of the dirty bitmap.
pub type Action = harvest | read | clear | protect1 | protect2

pub type Step = each_word(List<Action>) | copy_pages

// A step as it's written in a plan, without spaces.
pub fn Step.written(self) -> Text {
  match self {
    :each_word(actions) => actions.map(action => action.name).join("+")
    :copy_pages => "copy"
  }
}

// What the parser makes of the default plan, and the actions that its harvest is proved for.
pub const default_steps = parse(default_text)
pub const default_actions: [Action; 3] = [:harvest, :protect1, :protect2]

pub proof fn default_plan_harvests_and_copies() {
  claim default_steps is [:each_word(actions), :copy_pages] and actions == default_actions
}

pub table Problem | message: LogLine {
  unknown_action  | "may only name harvest, read, clear, protect1, protect2 and copy"
  copy_is_joined  | "can't join copy to another action"
  does_not_read   | "must begin with harvest or read"
  does_not_copy   | "must have a copy"
}

pub fn parse(text: Str) -> List<Step> {
  var steps = List<Step>()
  for step in text.split(',') { steps.push(parse_step(step)) }

  if steps is not [:each_word([:harvest | :read, ..]), ..] { fail Problem.does_not_read }
  if not steps.has(:copy_pages) { fail Problem.does_not_copy }

  steps
}

fn parse_step(text: Str) -> Step {
  names = text.split('+').map(name => name.trim())
  if names is ["copy"] { return :copy_pages }
  if names.has("copy") { fail Problem.copy_is_joined }

  :each_word(names.map(name => Action.from_name(name) else fail Problem.unknown_action))
}
