// The few SVG shapes that the pages need. How each class looks is in style.html.
import markup

const style: Html = embed "style.html"

pub data Rect { x: F64, y: F64, width: F64, height: F64 }

pub fn Rect.right(self) -> F64 { @x + @width }
pub fn Rect.bottom(self) -> F64 { @y + @height }

pub type Canvas { shapes: List<Html> }

pub fn Canvas.new() -> Canvas { Canvas { shapes: [] } }

pub fn Canvas.rect(edit self, class: Str, box: Rect) {
  (x, y, width, height) = (px(box.x), px(box.y), px(box.width), px(box.height))
  @shapes.push("<rect class='{class}' x='{x}' y='{y}' width='{width}' height='{height}'/>\n")
}

pub fn Canvas.line(edit self, class: Str, x1: F64, y1: F64, x2: F64, y2: F64) {
  @shapes.push("<line class='{class}' x1='{px(x1)}' y1='{px(y1)}' x2='{px(x2)}' y2='{px(y2)}'/>\n")
}

pub fn Canvas.circle(edit self, class: Str, x: F64, y: F64, radius: F64) {
  @shapes.push("<circle class='{class}' cx='{px(x)}' cy='{px(y)}' r='{px(radius)}'/>\n")
}

pub fn Canvas.text(edit self, class: Str, x: F64, y: F64, words: Str) {
  @shapes.push("<text class='{class}' x='{px(x)}' y='{px(y)}'>{words}</text>\n")
}

pub fn Canvas.path(edit self, class: Str, take pen: Pen) {
  @shapes.push("<path class='{class}' d='{pen.finish()}'/>\n")
}

pub fn Canvas.document(self, title: Str, width: F64, height: F64) -> Text {
  (w, h) = (px(width), px(height))
  page: Html = """
    <svg xmlns='http://www.w3.org/2000/svg' width='{w}' height='{h}' viewBox='0 0 {w} {h}'>
    <title>{title}</title>
    {style}<rect class='paper' width='{w}' height='{h}'/>
    {@shapes}</svg>

    """
  page.xml()
}

fn px(number: F64) -> Text { number.to_fixed(1).without_trailing_zeros() }

pub data Dot { x: F64, y: F64 }

// Builds a path from strokes that go from left to right. Of the joined points in one column of
// pixels it keeps only the first, the last and the extremes, so a long log makes a small page that
// still shows every spike.
pub type Pen { path: Text = "", column: List<Dot> = [], is_down: Bool = false }

pub fn Pen.new() -> Pen { Pen {} }

pub fn Pen.stroke(edit self, start: Dot, end: Dot) {
  if @column.last() != start {
    @draw_column()
    @is_down = false
    @column.push(start)
  }

  if end.x.floor() != start.x.floor() { @draw_column() }
  @column.push(end)
}

fn Pen.draw_column(edit self) {
  (top, bottom) = (@column.find_min_by(dot => dot.y), @column.find_max_by(dot => dot.y))
  for at, dot in @column {
    if at == 0 or at == @column.size - 1 or at == top or at == bottom {
      @path.add("{if @is_down { "L" } else { "M" }}{px(dot.x)},{px(dot.y)} ")
      @is_down = true
    }
  }

  @column.clear()
}

fn Pen.finish(take self) -> Text {
  @draw_column()
  @path.trim_end()
}

test "a crowded column keeps its extremes, and strokes that don't meet aren't joined" {
  var pen = Pen()
  heights = [5.0, 6.0, 9.0, 4.0, 1.0, 3.0, 5.0]
  for at in 1..heights.size {
    pen.stroke(
      Dot { x: F64(at - 1) / 10.0, y: heights[at - 1] },
      Dot { x: F64(at) / 10.0, y: heights[at] },
    )
  }

  pen.stroke(Dot { x: 0.6, y: 90.0 }, Dot { x: 2.0, y: 80.0 })
  expect pen.finish() == "M0,5 L0.2,9 L0.4,1 L0.6,5 M0.6,90 L2,80"
}

test "text from a log can't become markup" {
  var canvas = Canvas()
  canvas.text("name", 1.0, 2.5, "<script>&")
  expect canvas.document("", 9.0, 9.0).contains(">&lt;script&gt;&amp;</text>")
}
