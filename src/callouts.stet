// Finds room for labels on the plot. The curves can come in any order and at any distance, so each
// label goes to the nearest place that covers the least of what's already drawn.
import markup
import ./svg { Area, Color, Font, Spot }

const cell_size = 6.0
const label_height = 22.0

// What it costs to cover one cell, in pixels of distance from the thing that's labeled.
const line_penalty = 25.0
const label_penalty = 400.0

// The area as a grid of cells, row by row, with the penalty for covering each.
pub type Board { area: Area, columns: Int, rows: Int, penalties: List<F64> }

pub fn Board.new(area: Area) -> Board {
  (columns, rows) = (cells_in(area.right - area.left), cells_in(area.bottom - area.top))
  Board { area, columns, rows, penalties: List.filled(columns * rows, 0.0) }
}

fn cells_in(length: F64) -> Int {
  (length / cell_size).floor().to_int() else panic("lengths on the plot are finite")
}

pub fn Board.avoid(edit self, line: [Spot]) {
  for at in 1..line.size {
    (from, to) = (line[at - 1], line[at])
    steps = 2 * cells_in(distance(from, to)) + 1
    for step in 0..=steps {
      part = F64(step) / F64(steps)
      column = cells_in(from.x + (to.x - from.x) * part - @area.left)
      row = cells_in(from.y + (to.y - from.y) * part - @area.top)
      @mark(column, row, line_penalty)
    }
  }
}

// A line may run along the edge or out into the margin, where no label goes anyway.
fn Board.mark(edit self, column: Int, row: Int, penalty: F64) {
  if not (0 <= column < @columns and 0 <= row < @rows) { return }
  edit cell = @penalties[row * @columns + column]
  cell = max(cell, penalty)
}

// Draws a label, with a thin line to `target`.
pub fn Board.label(edit self, target: Spot, words: Str, color: Color) -> List<Html> {
  font =
    Font { color, is_bold: true, anchor: :middle }.fitting(words, (@area.right - @area.left) / 2.0)
  box = @reserve(target, font.width_of(words) + 8.0)
  leader = [target, handle_of(box, target)]
  @avoid(leader)
  [
    svg.line(leader, color, 1.0, "2 2"),
    svg.outlined_box(box, color),
    svg.text((box.left + box.right) / 2.0, box.bottom - 6.5, words, font),
  ]
}

// Returns the best place for a label this wide, and keeps later ones off it and a cell around it.
fn Board.reserve(edit self, target: Spot, width: F64) -> Area {
  (across, down) = (cells_in(width) + 3, cells_in(label_height) + 3)
  var best = (0, 0), best_score = F64.infinity()
  for row in 0..=@rows - down {
    for column in 0..=@columns - across {
      var score = distance(target, handle_of(@box_at(column, row, width), target))
      for y in row..row + down {
        if score >= best_score { break }
        for x in column..column + across { score += @penalties[y * @columns + x] }
      }

      if score < best_score { (best, best_score) = ((column, row), score) }
    }
  }

  (column, row) = best
  for y in row..row + down {
    for x in column..column + across { @mark(x, y, label_penalty) }
  }

  @box_at(column, row, width)
}

fn Board.box_at(self, column: Int, row: Int, width: F64) -> Area {
  left = @area.left + F64(column + 1) * cell_size
  top = @area.top + F64(row + 1) * cell_size
  Area { left, top, right: left + width, bottom: top + label_height }
}

// Returns the middle of the nearest side. A line to a corner could run on from an upright bracket,
// and make it look longer than it is.
fn handle_of(box: Area, target: Spot) -> Spot {
  (x, y) = ((box.left + box.right) / 2.0, (box.top + box.bottom) / 2.0)
  sides = [(box.left, y), (box.right, y), (x, box.top), (x, box.bottom)]
  spots = sides.map(side => Spot { x: side.0, y: side.1 })
  spots.min_by(spot => distance(spot, target)) else never
}

fn distance(a: Spot, b: Spot) -> F64 { (a.x - b.x).hypot(a.y - b.y) }
