// Lays a test's lines against its layout by their widths alone, as if each count could be anything
// each time that it came up. That's quick, and rules out most ways of fitting them.
import ./layout { Count, Item, Layout, Part }

// A layout's parts, each with the position of the step that follows it. The last step of a repeat's
// body leads back to the repeat.
pub type Step =
  | end
  | line(items: List<Item>, next: Size)
  | repeat(count: Count, body: Size, next: Size)

pub type Outline {
  pub readonly steps: List<Step>,
  pub readonly first: Size,
  // How many words each line has. Blank lines aren't counted, here or in any line's number.
  pub readonly widths: List<Size>,
  // The answers of `can_finish`, a line at a time.
  finishes: List<Bool>,
}

pub fn Outline.new(layout: Layout, take widths: List<Size>) -> Outline {
  var steps: List<Step> = [:end]
  first = add_steps(edit steps, layout.parts, 0)
  finishes = List.filled((widths.size + 1) * steps.size, false)
  var outline = Outline { steps, first, widths, finishes }
  for line in reverse 0..=outline.widths.size { outline.work_out(line) }
  outline
}

// Returns the position of the first part's step.
fn add_steps(edit steps: List<Step>, parts: [Part], after: Size) -> Size {
  var next = after
  for part in reverse parts {
    here = steps.size
    steps.push(:end)
    step: Step = match part {
      :line(items) => :line(items, next)
      :repeat(count, body) => :repeat(count, add_steps(edit steps, body, here), next)
    }

    steps[here] = step
    next = here
  }

  next
}

// Whether the layout from this step on could take the test from this line on.
pub fn Outline.can_finish(self, step: Size, line: Size) -> Bool {
  @finishes[line * @steps.size + step]
}

// A line's steps depend on each other in a circle, so this goes round until nothing changes.
fn Outline.work_out(edit self, line: Size) {
  var has_changed = true
  while has_changed {
    has_changed = false
    for step in 0..@steps.size {
      if @can_finish(step, line) or not @leads_on(step, line) { continue }
      @finishes[line * @steps.size + step] = true
      has_changed = true
    }
  }
}

fn Outline.leads_on(self, step: Size, line: Size) -> Bool {
  match @steps[step] {
    :end => line == @widths.size
    :repeat(_, body, next) => @can_finish(body, line) or @can_finish(next, line)
    :line(items, next) => (can_hold(items, 0) and @can_finish(next, line))
      or (@widths.get(line) is some(width)
        and can_hold(items, width)
        and @can_finish(next, line + 1))
  }
}

// A line that has only lists is blank when they're empty, and then its width is 0.
pub fn can_hold(items: [Item], width: Int) -> Bool {
  singles = items.count(item => item.count is none)
  width == singles or (width > singles and singles < items.size)
}
