// The canvas that the town is painted on.
import browser
import ./art/brush { Pen }
import ./art/geometry { Shape }
import ./art/scenery
import ./signs { Signs }

// The style sheet decides the stage's size and shape, and these follow it.
var shape = Shape.wide
var pixel_width = 960

live pixel_height = (F64(@pixel_width) * @shape.height / @shape.width).round().to_int_clamped()

fn measure(stage: HTMLElement) {
  @shape = if stage.client_height > stage.client_width { :tall } else { :wide }
  @pixel_width = (F64(stage.client_width) * window.device_pixel_ratio).to_int_clamped(low: 1)
}

// Wipes a canvas, and returns a pen that works in the picture's units.
fn fresh_pen(canvas: HTMLCanvasElement) -> Pen? {
  pen = try canvas.get_context("2d")
  scale = F64(canvas.width) / @shape.width
  pen.set_transform(scale, 0, 0, scale, 0, 0)
  pen.clear_rect(0, 0, @shape.width, @shape.height)
  pen
}

pub view Stage() {
  task paint_backdrop {
    restart on @shape, @pixel_width

    await next_draw()
    pen = fresh_pen(document.element("canvas#backdrop")) else return
    scenery.paint_town(pen, @shape)
  }

  <div class="stage" on.mount={ResizeObserver(_ => measure(element)).observe(element)}>
    <canvas id="backdrop" width={@pixel_width} height={@pixel_height} aria-hidden="true"></canvas>
    <Signs/>
  </div>
}
