// Decides how each kind of block looks at a given width.
import ./manual { Manual }
import ./page { Line, Page, flow }
import ./wrap { Width }

pub fn lay_out(manual: Manual, width: Width) -> Page {
  var lines = List<Line>()
  for index, block in manual.blocks {
    if index > 0 { lines.push(Line {}) }
    lines.append(flow(manual, block.words, width))
  }

  Page { lines }
}
