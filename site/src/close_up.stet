// A card about the bird that's being pointed at. The arrow keys can point too.
import widgets/list_keys
import ./art/crowd
import ./art/figure { Figure }
import ./art/geometry { Point, Shape }
import ./art/parade
import ./parade_order
import ./portrait { Portrait }
import ./session
import ./timeline { settled_time }
import ./words

// The birds that are standing still enough to be looked at.
fn on_show(shape: Shape, is_caged: Bool) -> List<Figure> {
  game = session.game
  match timeline.scene {
    :evening(day) if is_caged => crowd.arriving(game.days[day], shape, settled_time)
    :parade if timeline.is_counted =>
      parade.layout_for(game, shape).figures(game.town.birds, parade_order.sorting, settled_time)
    else => []
  }
}

pub view CloseUp(shape: Shape, edit pointer: Point?) {
  live is_caged = timeline.seconds >= crowd.drop_time
  live birds = on_show(shape, @is_caged)
  live chosen: Figure? = if @pointer is some(point) { figure.nearest(@birds, point) } else { none }

  fn follow_key(event: KeyEvent) {
    // The browser has its own uses for these, such as going back.
    if event.alt or event.ctrl or event.meta { return }

    move =
      (list_keys.move_for(event.key, :row) else list_keys.move_for(event.key, :column)) else return
    event.prevent_default()
    current = @birds.find_where(bird => @chosen?.id == bird.id)
    next = list_keys.item_after(move, current, @birds.size, :wrap, _ => true) else return
    @pointer = @birds[next].body()
  }

  if @birds.is_empty() { return }

  <div
    class="lookout"
    role="application"
    aria-label="Look at the birds, with the arrow keys"
    aria-live="polite"
    tabindex="0"
    on.keydown={follow_key(event)}
    on.keydown.escape={@pointer = none}
    on.blur={@pointer = none}
  >
    <p class="prompt">"The arrow keys go from bird to bird."</p>
    if @chosen is some(bird) { <Card shape={shape} bird={bird}/> }
  </div>
}

view Card(shape: Shape, bird: Figure) {
  <div
    class="marker"
    class.flipped={bird.place.x > shape.width / 2.0}
    style.--x="{100.0 * bird.place.x / shape.width}cqw"
    style.--y="{100.0 * bird.place.y / shape.height}cqh"
  >
    <div class="close-up">
      <Portrait plumage={bird.plumage} bands={bird.bands}/>
      // Until the parade, only a band tells one bird from another.
      <b>
        if bird.bands.is_empty() and not timeline.is_counted {
          "No name"
        } else {
          {words.bird_name(bird.id)}
        }
      </b>
      <span>
        if bird.bands.is_empty() {
          "Never caught"
        } else {
          {bird.bands.map(band => band.name).join(", ")}
        }
      </span>
      // A bird's temper is a secret until the parade.
      if timeline.is_counted { <i>{session.game.town.birds[bird.id].temper.name}</i> }
    </div>
  </div>
}
