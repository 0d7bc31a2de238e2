import extra/gestures
import ../drawing/canvas { Canvas, spot_of }
import ../drawing/shape { Shape, picture_size }
import ../drawing/vector { Spot }

// Where the pointer has got to, and how many pixels it has just moved.
pub data Drag { spot: Spot, dx: F64, dy: F64 }

// A picture that tells a tap from a drag. `on.hover` gets none once a mouse has left, or is
// dragging.
pub view Stage(
  shapes: List<Shape>,
  label: Str,
  width: F64 = picture_size,
  on.hover: Spot?,
  on.press: Spot,
  on.drag: Drag,
  on.tap: Spot,
  ...div,
) {
  var pointers = gestures.Pointers.new()

  fn press(event: PointerEvent) {
    if event.button != 0 { return }
    @pointers.press(event)
    on.press(spot_of(event, width))
  }

  fn move(event: PointerEvent) {
    if @pointers.move(event) is some(motion) {
      on.hover(none)
      on.drag(Drag { spot: spot_of(event, width), dx: motion.dx, dy: motion.dy })
    } else if not event.touch {
      on.hover(spot_of(event, width))
    }
  }

  <div
    ...
    class="stage"
    on.pointerdown={press(event)}
    on.pointermove={move(event)}
    on.pointerup={if @pointers.lift(event) { on.tap(spot_of(event, width)) }}
    on.pointercancel={@pointers.cancel(event)}
    on.pointerleave={if not event.touch { on.hover(none) }}
  >
    <Canvas shapes={shapes} width={width} role="img" aria-label={label}/>
  </div>
}
