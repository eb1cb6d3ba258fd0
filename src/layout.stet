// Decides how each kind of block looks at a given width.
import ./manual { Manual }
import ./page { Line, Page, flow }
import ./wrap { Width }

pub fn lay_out(manual: Manual, width: Width) -> Page {
  var page = Page {}
  for index, block in manual.blocks {
    if index > 0 { page.lines.push(Line {}) }
    page.block_starts.push(page.lines.size)
    page.lines.append(flow(manual, block.words, width))
  }

  page
}
