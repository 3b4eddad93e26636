// A card about the bird that's being pointed at.
import ./art/crowd
import ./art/figure { Figure }
import ./art/geometry { Point, Shape }
import ./art/parade
import ./portrait { Portrait }
import ./session
import ./timeline { settled_time }
import ./words

// The birds that are standing still enough to be looked at.
fn on_show(shape: Shape, is_caged: Bool) -> List<Figure> {
  game = session.game
  match session.scene {
    :evening(day) if is_caged => crowd.arriving(game.days[day], shape, settled_time)
    :parade if timeline.is_counted =>
      parade.layout_for(game, shape).figures(game.town.birds, session.sorting, settled_time)
    else => []
  }
}

pub view CloseUp(shape: Shape, pointer: Point) {
  live is_caged = timeline.seconds >= crowd.drop_time
  live birds = on_show(shape, @is_caged)

  bird = figure.nearest(@birds, pointer) else return

  <div
    class="marker"
    class.flipped={bird.place.x > shape.width / 2.0}
    style.--x="{100.0 * bird.place.x / shape.width}cqw"
    style.--y="{100.0 * bird.place.y / shape.height}cqh"
  >
    <div class="close-up">
      <Portrait plumage={bird.plumage} bands={bird.bands}/>
      <b>{words.bird_name(bird.id)}</b>
      <span>
        if bird.bands.is_empty() {
          "Never caught"
        } else {
          {bird.bands.map(band => band.name).join(", ")}
        }
      </span>
      // A bird's temper is a secret until the parade.
      if timeline.is_counted { <i>{session.game.town.birds[bird.id].temper.name}</i> }
    </div>
  </div>
}
