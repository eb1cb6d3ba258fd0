// Decides how each kind of block looks at a given width.
import ./manual { Block, Level, Manual }
import ./page { Line, Page, flow, ornament }
import ./wrap { Width }

pub fn lay_out(manual: Manual, width: Width) -> Page {
  var page = Page {}
  for index, block in manual.blocks {
    if index > 0 { page.lines.push(Line {}) }
    page.block_starts.push(page.lines.size)
    page.lines.append(block_lines(manual, block, width))
  }

  page
}

fn block_lines(manual: Manual, block: Block, width: Width) -> List<Line> {
  match block.shape {
    :heading(level) => heading_lines(manual, block, level, width)
    :paragraph => flow(manual, block.words, width, :body)
  }
}

table underline(level: Level) -> Str? {
  1    => "━"
  2    => "─"
  else => none
}

fn heading_lines(manual: Manual, block: Block, level: Level, width: Width) -> List<Line> {
  var lines = flow(manual, block.words, width, :heading)
  if underline(level) is some(stroke) {
    length = min(wrap.text_width(manual.text_of(block.words)), width)
    lines.push(Line { pieces: [ornament(0, stroke.repeat(length), :rule)] })
  }

  lines
}
