// The picture, on two canvases: a backdrop that seldom changes, and the action in front of it.
import browser
import ./address
import ./art/brush { Pen }
import ./art/geometry { Point, Shape }
import ./art/parade
import ./art/scenery
import ./art/trapping
import ./close_up { CloseUp }
import ./draft
import ./parade_order
import ./session
import ./signs { Signs }
import ./timeline

// The style sheet decides the stage's size and shape, and these follow it.
var shape = Shape.wide
var pixel_width = 960

// A browser that resets its graphics wipes each canvas, which then has to be painted again.
var wipes = 0

live pixel_height = (F64(@pixel_width) * @shape.height / @shape.width).round().to_int_clamped()

fn measure(stage: HTMLElement) {
  @shape = if stage.client_height > stage.client_width { :tall } else { :wide }
  @pixel_width = (F64(stage.client_width) * window.device_pixel_ratio).to_int_clamped(low: 1)
}

fn count_wipes(canvas: HTMLCanvasElement) { canvas.on_contextrestored(_ => @wipes += 1) }

// Wipes a canvas, and returns a pen that works in the picture's units.
fn fresh_pen(canvas: HTMLCanvasElement) -> Pen? {
  pen = try canvas.get_context("2d")
  scale = F64(canvas.width) / @shape.width
  pen.set_transform(scale, 0, 0, scale, 0, 0)
  pen.clear_rect(0, 0, @shape.width, @shape.height)
  pen
}

fn paint_scene(pen: Pen) {
  game = session.game
  match timeline.scene {
    :morning(_) => {
      trapping.paint_set_traps(pen, @shape, draft.baited, draft.band)
      trapping.paint_posted_spotters(pen, @shape, draft.watched)
      trapping.paint_morning_birds(pen, @shape, game.busy_squares, game.days, timeline.seconds)
    }
    :evening(day) => trapping.paint_evening(pen, @shape, game.days[day], timeline.seconds)
    :parade => parade.paint(pen, @shape, game, parade_order.sorting, timeline.seconds)
  }
}

pub view Stage() {
  var pointer: Point? = none
  live is_parade = timeline.scene == :parade

  fn follow(event: PointerEvent) {
    scale = @shape.width / event.width
    @pointer = Point { x: event.x * scale, y: event.y * scale }
  }

  // On a phone the buttons are below the stage, so a new scene would otherwise play out of sight.
  task begin_scene {
    restart on address.number, timeline.scene

    @pointer = none
    await next_draw()
    Window.scroll_into_view("stage")
  }

  task paint_backdrop {
    restart on @shape, @pixel_width, @wipes, @is_parade

    await next_draw()
    pen = fresh_pen(document.element("canvas#backdrop")) else return
    if @is_parade {
      scenery.paint_parade_ground(pen, @shape)
    } else {
      scenery.paint_town(pen, @shape)
    }
  }

  task paint_action {
    restart on @shape,
      @pixel_width,
      @wipes,
      timeline.seconds,
      session.game,
      timeline.scene,
      draft.baited,
      draft.watched,
      draft.band,
      parade_order.sorting

    await next_draw()
    paint_scene(fresh_pen(document.element("canvas#action")) else return)
  }

  <div
    id="stage"
    class="stage"
    role="presentation"
    on.mount={ResizeObserver(_ => measure(element)).observe(element)}
    on.click={follow(event)}
    on.pointermove={follow(event)}
    on.pointerleave={if not event.touch { @pointer = none }}
  >
    <canvas
      id="backdrop"
      width={@pixel_width}
      height={@pixel_height}
      aria-hidden="true"
      on.mount={count_wipes(element)}
    ></canvas>
    <canvas
      id="action"
      width={@pixel_width}
      height={@pixel_height}
      aria-hidden="true"
      on.mount={count_wipes(element)}
    ></canvas>
    if not @is_parade { <Signs/> }
    <CloseUp shape={@shape} pointer={edit @pointer}/>
  </div>
}
