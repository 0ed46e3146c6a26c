// Lays a test's lines against its layout by their widths alone, as if each count could be anything
// each time that it came up. That's quick, and rules out most ways of fitting them.
import ./layout { Count, Item, Layout, Part }

// A layout's parts, each with the position of the step that follows it. The last step of a repeat's
// body leads back to the repeat.
pub type Step =
  | end
  | line(items: List<Item>, next: Size)
  | repeat(count: Count, body: Size, next: Size)

pub type Outline {
  pub readonly steps: List<Step>,
  pub readonly first: Size,
  // How many words each line has. Blank lines aren't counted, here or in any line's number.
  pub readonly widths: List<Size>,
  // For each line, the next one that has another width.
  pub readonly even_until: List<Size>,
  // The answers of `next_finish`, a line at a time.
  finishes: List<Size?>,
}

pub fn Outline.new(layout: Layout, take widths: List<Size>) -> Outline {
  var steps: List<Step> = [:end]
  first = add_steps(edit steps, layout.parts, 0)
  var even_until = List.filled(widths.size, Size(widths.size))
  for line in reverse 1..widths.size {
    even_until[line - 1] = if widths[line - 1] == widths[line] { even_until[line] } else { line }
  }

  finishes = List<Size?>.filled((widths.size + 2) * steps.size, none)
  var outline = Outline { steps, first, widths, even_until, finishes }
  for line in reverse 0..=outline.widths.size { outline.work_out(line) }
  outline
}

// Returns the position of the first part's step.
fn add_steps(edit steps: List<Step>, parts: [Part], after: Size) -> Size {
  var next = after
  for part in reverse parts {
    here = steps.size
    steps.push(:end)
    step: Step = match part {
      :line(items) => :line(items, next)
      :repeat(count, body) => :repeat(count, add_steps(edit steps, body, here), next)
    }

    steps[here] = step
    next = here
  }

  next
}

// Whether the layout from this step on could take the test from this line on.
pub fn Outline.can_finish(self, step: Size, line: Size) -> Bool { @next_finish(step, line) == line }

// The first line, from this one on, at which the step can finish.
pub fn Outline.next_finish(self, step: Size, line: Size) -> Size? {
  @finishes[line * @steps.size + step]
}

// A line's steps depend on each other in a circle, so this goes round until nothing changes.
fn Outline.work_out(edit self, line: Size) {
  for step in 0..@steps.size {
    @finishes[line * @steps.size + step] = @next_finish(step, line + 1)
  }

  var has_changed = true
  while has_changed {
    has_changed = false
    for step in 0..@steps.size {
      if @can_finish(step, line) or not @leads_on(step, line) { continue }
      @finishes[line * @steps.size + step] = line
      has_changed = true
    }
  }
}

fn Outline.leads_on(self, step: Size, line: Size) -> Bool {
  match @steps[step] {
    :end => line == @widths.size
    :repeat(_, body, next) => @can_finish(body, line) or @can_finish(next, line)
    :line(items, next) => (can_hold(items, 0) and @can_finish(next, line))
      or (@widths.get(line) is some(width)
        and can_hold(items, width)
        and @can_finish(next, line + 1))
  }
}

// A line that has only lists is blank when they're empty, and then its width is 0.
pub fn can_hold(items: [Item], width: Int) -> Bool {
  singles = items.count(item => item.count is none)
  width == singles or (width > singles and singles < items.size)
}
