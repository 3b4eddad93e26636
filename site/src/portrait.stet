// One bird, drawn large enough for its bands to be read.
import browser
import ./art/figure { Figure }
import ./art/geometry { Point }
import ./art/pigeon
import ./rules/birds { Band, Plumage }

pub view Portrait(plumage: Plumage, bands: List<Band>) {
  fn paint(canvas: HTMLCanvasElement) {
    pen = canvas.get_context("2d") else return
    pigeon.paint(pen, Figure { id: 0, place: Point { x: 115, y: 210 }, size: 5.2, plumage, bands })
  }

  // A browser that resets its graphics wipes the canvas.
  fn keep_painted(canvas: HTMLCanvasElement) {
    paint(canvas)
    canvas.on_contextrestored(_ => paint(canvas))
  }

  <canvas
    class="portrait"
    width="220"
    height="220"
    aria-hidden="true"
    key={(plumage, copy bands)}
    on.mount={keep_painted(element)}
  ></canvas>
}
