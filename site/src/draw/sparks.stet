// The motes, as short streaks of light.
import shading { Quad, Rgba, Vec2, smoothstep }
import ../lines { distance_to_line }
import ../world { World }
import ./stage { Stage, water_color, wobble }

pub data Spark { head: Vec2, tail: Vec2, acidity: F32 }

pub fn of(world: World) -> List<Spark> {
  world.motes.all.map(mote => Spark {
    head: mote.at,
    tail: mote.at - mote.velocity * 0.035 - 0.001,
    acidity: mote.acidity,
  })
}

fn radius(stage: Stage) -> F32 { 0.05 + stage.pixel * 1.1 }

// The rock is drawn wobbled, so a spark has to be moved the other way to stay in its crack.
pub fn Spark.quad(self, stage: Stage) -> Quad {
  shift = wobble(@head - wobble(@head))
  Quad.stroke(@tail - shift, @head - shift, radius(stage) * 1.6)
}

pub fn Spark.color_at(self, at: Vec2, stage: Stage) -> Rgba {
  distance = distance_to_line(at + wobble(at), @tail, @head)
  (water_color(@acidity) * 0.85 + 0.15).with_alpha(smoothstep(radius(stage), 0, distance) * 0.55)
}
