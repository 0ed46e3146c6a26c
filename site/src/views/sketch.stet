// Draws a test's picture.
import ../rules/graph { Edge }
import ../rules/picture { Bar, Dot, Picture, height, width }

const margin = 10.0
const max_labeled = 26

pub view Sketch(picture: Picture, is_large: Bool = false) {
  <svg
    class="sketch"
    class.large={is_large}
    role="img"
    aria-label={picture.caption}
    viewBox="{-margin} {-margin} {width + 2.0 * margin} {height + 2.0 * margin}"
  >
    match picture.figure {
      :graph(dots, edges) => <Network
        dots={dots}
        edges={edges}
        has_labels={is_large and dots.size <= max_labeled}
      />
      :bars(bars) => <Bars bars={bars}/>
      :grid(rows) => <Grid rows={rows}/>
    }
  </svg>
}

view Network(dots: List<Dot>, edges: List<Edge>, has_labels: Bool) {
  live radius = if has_labels { 6.0 } else if dots.size > 16 { 2.6 } else { 4.5 }

  for index, edge in edges key index {
    (from, to) = (dots[edge.0].at, dots[edge.1].at)
    if edge.0 == edge.1 {
      <circle class="loop" cx={from.x} cy={from.y - @radius} r={@radius * 0.7}/>
    } else {
      <line x1={from.x} y1={from.y} x2={to.x} y2={to.y}/>
    }
  }
  for index, dot in dots key index {
    <circle class="dot" class.stray={dot.is_stray} cx={dot.at.x} cy={dot.at.y} r={@radius}/>
    if has_labels and dot.label.size <= 3 { <text x={dot.at.x} y={dot.at.y}>{dot.label}</text> }
  }
}

view Bars(bars: List<Bar>) {
  live step = min(width / F64(max(bars.size, 1)), 24.0)
  live left = (width - @step * F64(bars.size)) / 2.0

  for index, bar in bars key index {
    <rect
      x={@left + @step * (F64(index) + 0.1)}
      width={@step * 0.8}
      y={height * F64(100 - bar.high) / 100.0}
      height={max(height * F64(bar.high - bar.low) / 100.0, 1.5)}
    />
  }
}

// A dot or a zero is taken for an empty square, and any other letter gets one of six colors.
view Grid(rows: List<List<Char>>) {
  live columns = F64(rows.map(row => Int(row.size)).max() else 1)
  live side = min(width / @columns, height / F64(max(rows.size, 1)))
  live left = (width - @side * @columns) / 2.0
  live top = (height - @side * F64(rows.size)) / 2.0

  for y, row in rows key y {
    for x, letter in row key x {
      <rect
        class="letter-{Int(letter) % 6}"
        class.empty-square={letter is '.' | '0'}
        x={@left + @side * F64(x)}
        y={@top + @side * F64(y)}
        width={@side * 0.9}
        height={@side * 0.9}
      />
    }
  }
}
