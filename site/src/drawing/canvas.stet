import browser
import math { tau }
import ./shape { Color, Shape, picture_size, scale_to_fit }
import ./vector { Spot, spot }

// A canvas that shows a picture, and is painted again only when that or its own size changes.
pub view Canvas(shapes: List<Shape>, width: F64 = picture_size, ...canvas) {
  var surface: HTMLCanvasElement? = none
  var resizes = 0

  fn attach(element: HTMLCanvasElement) {
    @surface = element
    ResizeObserver(_ => @resizes += 1).observe(element)
  }

  task repaint {
    restart on shapes, @surface, @resizes

    if @surface is some(element) { paint(element, shapes, width) }
  }

  <canvas ... on.mount={attach(element)}></canvas>
}

// Where a pointer is, in the picture's own units.
pub fn spot_of(event: PointerEvent, picture_width: F64) -> Spot {
  from_middle = spot(event.x - event.width / 2.0, event.y - event.height / 2.0)
  from_middle / scale_to_fit(max(event.width, 1.0), max(event.height, 1.0), picture_width)
}

fn paint(canvas: HTMLCanvasElement, shapes: [Shape], picture_width: F64) {
  pen = canvas.get_context("2d") else return
  width = (F64(canvas.client_width) * window.device_pixel_ratio).round()
  height = (F64(canvas.client_height) * window.device_pixel_ratio).round()

  // Setting the size also wipes the canvas.
  canvas.width = width.to_int_clamped(1, 8192)
  canvas.height = height.to_int_clamped(1, 8192)
  scale = scale_to_fit(width, height, picture_width)
  pen.set_transform(scale, 0, 0, scale, width / 2.0, height / 2.0)
  pen.line_cap = :round
  pen.line_join = :round
  for shape in shapes { paint_shape(pen, shape) }
}

fn paint_shape(pen: CanvasRenderingContext2D, shape: Shape) {
  pen.begin_path()
  match shape {
    :polygon(corners, color) => {
      add_outline(pen, corners)
      fill(pen, color)

      // A hairline of the same color hides the gap that shows between two smoothed edges.
      if color.alpha == 1.0 { stroke(pen, color, 0.7) }
    }
    :line(from, to, color, width) => {
      pen.move_to(from.x, from.y)
      pen.line_to(to.x, to.y)
      stroke(pen, color, width)
    }
    :disc(center, radius, color) => {
      pen.arc(center.x, center.y, radius, 0, tau)
      fill(pen, color)
    }
    :clipped(outlines, shapes) => {
      for outline in outlines { add_outline(pen, outline) }
      pen.save()
      pen.clip()
      for inner in shapes { paint_shape(pen, inner) }
      pen.restore()
    }
  }
}

fn add_outline(pen: CanvasRenderingContext2D, corners: [Spot]) {
  pen.move_to(corners[0].x, corners[0].y)
  for corner in corners[1..] { pen.line_to(corner.x, corner.y) }
  pen.close_path()
}

fn fill(pen: CanvasRenderingContext2D, color: Color) {
  pen.fill_style = css(color)
  pen.fill()
}

fn stroke(pen: CanvasRenderingContext2D, color: Color, width: F64) {
  pen.stroke_style = css(color)
  pen.line_width = width
  pen.stroke()
}

fn css(color: Color) -> Text {
  "rgb({color.red.round()} {color.green.round()} {color.blue.round()} / {color.alpha})"
}
