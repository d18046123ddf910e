import shading { Camera2d, Vec2 }
import test_tabs { BrowserTab, css, open_tab, role, wait }
import ./draw/bedrock { Spot }
import ./draw/hollows
import ./draw/stage { Sinkhole, Stage }
import ./draw/tunnels
import ./draw/waterfalls
import ./lamp { Lamp }
import ./land/strata { Strata, depth_in_shale, in_lens }
import ./looking {
  best_near, brightness, click_at, color_at, drag, draw, greenness, middle, open_world, point_at,
  resize, totals, wateriness, zoom_in_on, zoomed,
}
import ./playing { run_for_seconds }
import ./streams { Stream }

with test_tabs

// The same world as the page's, which says where to look. It's run in one long frame, which only
// gives the page's cave while the river is still.
fn twin_after(seconds: F64) -> World {
  var twin = World.new(requests.first_seed)
  twin.advance(seconds)
  twin
}

fn middle_of(twin: World, joint: Size) -> Vec2 {
  network = twin.cave.network
  network.junctions[network.joints[joint].a].mix(network.junctions[network.joints[joint].b], 0.5)
}

// The joint that scores highest.
fn joint_with_most(twin: World, score: fn(Size) -> F64) -> Size {
  List.filled_by(twin.streams.size, k => k).max_by(k => score(k)) else panic("there are joints")
}

fn main_canyon(twin: World) -> Size {
  joint_with_most(twin, k => {
    is_along = twin.cave.network.joints[k].course == :along
    if is_along {
      twin.cave.channels.joints[k].shape.slot_depth * twin.streams[k].water
    } else {
      0.0
    }
  })
}

test "the first screen has sky, soil, limestone, shale, gravel and a river" {
  set_time_limit(5m)
  tab = open_world()

  // A moment later, motes run along the top lens and cast a green glow on it.
  wait(250ms)
  draw(tab)
  layers = Strata.new(requests.first_seed)

  sky = color_at(tab, vec2(60, 135))
  expect sky.b > sky.r + 10
  expect brightness(color_at(tab, vec2(226, 124))) > 170
  soil = color_at(tab, vec2(150, layers.ground_height(150) - 3))
  expect soil.r > soil.g > soil.b and brightness(soil) < 60

  for lens in layers.lenses {
    center = in_lens(layers, lens, 0.5)
    (shale, limestone) = (color_at(tab, center), color_at(tab, center - vec2(0, 6)))
    expect shale.r > shale.g + 10 and shale.g < limestone.g - 15
  }

  expect wateriness(color_at(tab, vec2(230, 78))) > 60
  expect wateriness(color_at(tab, vec2(230, 72))) < 0
}

test "rain falls on the plateau, where trees stand dark against the sky" {
  set_time_limit(5m)
  tab = open_world()
  wait(1s)
  draw(tab)
  layers = Strata.new(requests.first_seed)
  crowns = List.filled_by(30, k => vec2(F32(k) + 40, layers.ground_height(F32(k) + 40) + 4))
  expect crowns.count(
    place => greenness(color_at(tab, place)) > 0 and brightness(color_at(tab, place)) < 50
  ) > 5

  air = List.filled_by(60, k => vec2(F32(k) * 0.5 + 60, 122))
  before = air.map(place => color_at(tab, place).g)
  draw(tab)
  var drops = 0
  for k, place in air {
    if (color_at(tab, place).g - before[k]).abs() > 8 { drops += 1 }
  }

  expect drops > 2
}

test "the crack that's winning the race glows, and those far from it don't" {
  set_time_limit(5m)
  tab = open_world()
  wait(5s)
  draw(tab)
  twin = twin_after(5.0)
  leader =
    joint_with_most(twin, k => if middle_of(twin, k).y < 85 { twin.streams[k].water } else { 0.0 })
  expect best_near(tab, middle_of(twin, leader), color => max(color.g, color.b)) > 120
  expect best_near(tab, vec2(20, 15), color => max(color.g, color.b)) < 90
}

test "a flooded tube is full of water, and a canyon is dark with a stream on its floor" {
  set_time_limit(5m)
  tab = open_world()
  wait(35s)
  draw(tab)
  twin = twin_after(35.0)
  shapes = twin.cave.channels.joints.map(channel => channel.shape)
  is_along = twin.cave.network.joints.map(joint => joint.course == :along)

  tube = joint_with_most(twin, k => if is_along[k] and middle_of(twin, k).y < 77 {
    shapes[k].radius
  } else {
    0.0
  })

  expect wateriness(color_at(tab, middle_of(twin, tube))) > 60
  near_floor = middle_of(twin, tube) - vec2(0, F32(shapes[tube].radius) * 0.75)
  expect best_near(tab, near_floor - vec2(0, 0.5), color => color.g) > 110
  expect wateriness(color_at(tab, middle_of(twin, tube) - vec2(0, 1))) > 60
  expect wateriness(color_at(tab, middle_of(twin, tube) - vec2(0, 9))) < 25

  canyon = main_canyon(twin)
  floor = middle_of(twin, canyon) + vec2(0, F32(shapes[canyon].floor()))
  expect brightness(color_at(tab, middle_of(twin, canyon) - vec2(0, 1))) < 55
  expect best_near(tab, floor + vec2(0, 0.3), wateriness) > 50

  falls = waterfalls.of(twin)
  tallest =
    falls.max_by(fall => (fall.top.y - fall.foot.y) * fall.stream) else panic("no waterfall")
  expect best_near(tab, tallest.top.mix(tallest.foot, 0.5), wateriness) > 40
}

test "motes go on moving through the busy cracks while the rock is paused" {
  set_time_limit(5m)
  tab = open_world()
  wait(8s)
  tab.click("Pause")
  twin = twin_after(8.0)
  joints = List.filled_by(twin.streams.size, k => k).sorted_by(k => -twin.streams[k].water)
  places = joints[..40].map(k => middle_of(twin, k))
  draw(tab)
  before = places.map(place => color_at(tab, place).g)
  draw(tab)
  var changed = 0
  for k, place in places {
    if (color_at(tab, place).g - before[k]).abs() > 10 { changed += 1 }
  }

  expect changed >= 5
}

test "the water table stands high in tight rock, and falls once a route breaks through" {
  set_time_limit(5m)
  tab = open_world()
  wait(3s)
  draw(tab)
  (high, low) = (vec2(5, 88), vec2(120, 62))
  expect wateriness(color_at(tab, high)) > 0
  wait(32s)
  draw(tab)
  expect wateriness(color_at(tab, high)) < -10
  expect wateriness(color_at(tab, low)) > 0
}

// In the usual window for these tests, the caption leaves the hint no room.
fn has_ground_hint(tab: BrowserTab) -> Bool {
  resize(tab, 544, 600)
  is_shown = tab.is_visible("Click the ground for a sinkhole")
  resize(tab, 544, 320)
  is_shown
}

test "a click on the ground opens a sinkhole that fills with rain, and another plugs it" {
  set_time_limit(5m)
  tab = open_world()
  wait(1s)
  cave = twin_after(0.0).cave
  in_soil = cave.network.junctions[cave.junction_under(150)] + vec2(0, 3)

  expect has_ground_hint(tab)
  click_at(tab, in_soil)
  wait(2s)
  draw(tab)
  expect wateriness(color_at(tab, in_soil)) > 40
  expect not has_ground_hint(tab)

  click_at(tab, in_soil)
  wait(2s)
  draw(tab)
  expect wateriness(color_at(tab, in_soil)) < 0
}

test "dragging the river down drains the tube, and leaves a terrace and a waterfall" {
  set_time_limit(5m)
  tab = open_world()
  wait(40s)
  expect tab.texts(css(".level")).is_empty()
  drag(tab, vec2(230, 70), vec2(230, 45))
  wait(3s)
  draw(tab)

  expect wateriness(color_at(tab, vec2(225, 53))) > 60
  expect wateriness(color_at(tab, vec2(225, 78))) < 10
  expect best_near(tab, vec2(254, 75.7), greenness) > 15
  expect best_near(tab, vec2(243, 75.7), greenness) < 0
  expect tab.texts(css(".level")) == ["Level 1"]
  expect tab.is_visible("Drag the river down") and not tab.is_checked("Let it cut down")
  expect tab.has_text(role(:status), "The spring has been left hanging.")

  var twin = twin_after(40.0)
  twin.obey(:drag_river(55.0))
  run_for_seconds(edit twin, 3, :held, fps: 4)
  spring = waterfalls.of(twin).max_by(fall => fall.foot.x + fall.stream) else panic("no waterfall")
  expect spring.foot.y == 55 and best_near(tab, spring.foot + vec2(-0.3, 2), wateriness) > 30
  tube = joint_with_most(twin, k => twin.cave.channels.joints[k].shape.radius)
  radius = F32(twin.cave.channels.joints[tube].shape.radius)
  roof = color_at(tab, middle_of(twin, tube) + vec2(0, radius * 0.7))

  // The stream on its floor casts a faint glow, but nothing like the color of water.
  expect brightness(roof) < 45 and wateriness(roof) < 40
}

test "the lamp lights the passage that it's in, and not one far away" {
  set_time_limit(5m)
  tab = open_world()
  wait(35s)
  tab.click("Pause")
  twin = twin_after(35.0)
  canyon = middle_of(twin, main_canyon(twin)) - vec2(0, 1)
  draw(tab)
  (unlit, far_away) = (color_at(tab, canyon), color_at(tab, vec2(180, 30)))

  point_at(tab, canyon + vec2(3, 0))
  wait(1s)
  draw(tab)
  lit = color_at(tab, canyon)
  expect lit.r > unlit.r + 70 and lit.r > lit.b + 30
  expect color_at(tab, vec2(180, 30)) == far_away

  point_at(tab, vec2(100, 140))
  wait(1s)
  draw(tab)

  // The glow of the passing motes comes and goes, but has hardly any red.
  expect (color_at(tab, canyon).r - unlit.r).abs() < 10
}

test "the lamp is lit in the limestone at the cliff's top, and not in the sky beside it" {
  set_time_limit(5m)
  tab = open_world()
  wait(1s)
  place = each(vec2(194, 102), vec2(240, 108))
  point_at(tab, place)
  wait(250ms)
  expect tab.attribute(css("canvas"), "class") == if place.x < 200 { "rock" } else { "sky" }
}

test "the notebook describes the passage at the lamp, until the water leaves it for good" {
  set_time_limit(5m)
  tab = open_world()
  tab.click("3×")
  wait(13s)
  twin = twin_after(39.0)
  point_at(tab, middle_of(twin, main_canyon(twin)) - vec2(0, 1.5))
  wait(250ms)
  expect tab.texts(css(".notebook h2")) == ["Canyon"]
  expect tab.has_text(css(".condition"), "A stream of")

  tube = joint_with_most(twin, k => twin.cave.channels.joints[k].shape.radius)
  point_at(tab, middle_of(twin, tube))
  wait(250ms)
  expect tab.texts(css(".notebook h2")) == ["Tube"]
  drawn_radius = tab.attribute(css("#passage circle"), "r")?.to_float() else 0.0
  expect (drawn_radius - twin.cave.channels.joints[tube].shape.radius).abs() < 0.2
  expect not tab.has_text(css(".condition"), "Abandoned")

  wait(12s)
  expect tab.texts(css(".condition")) == ["Abandoned, so it keeps its shape."]
  size = tab.texts(css(".size"))
  wait(5s)
  expect tab.texts(css(".size")) == size

  point_at(tab, vec2(185, 96))
  wait(250ms)
  expect tab.count(css(".notebook")) == 0
}

test "a caver's lamp shines in a level that has drained" {
  set_time_limit(5m)
  tab = open_world()
  tab.click("3×")
  wait(32s)
  draw(tab)

  // The lamp is by far the reddest thing in the dark of the first level.
  twin = twin_after(45.0)
  var reddest = 0
  for k, channel in twin.cave.channels.joints {
    if channel.shape.radius > 1.2 and 150 < middle_of(twin, k).x < 198 {
      color = color_at(tab, middle_of(twin, k) - vec2(0, 0.5))
      reddest = max(reddest, color.r)
    }
  }

  expect reddest > 110
}

test "the wheel zooms in on the pointer, and a drag moves the view" {
  set_time_limit(5m)
  tab = open_world()
  wait(1s)
  handle = tab.bounding_box(css(".handle"))
  point_at(tab, middle)
  tab.scroll_by(css("canvas"), 0.0, -300.0)
  wait(1s)
  enlarged = tab.bounding_box(css(".handle"))
  expect enlarged.x > handle.x + 50.0

  drag(tab, middle, middle - vec2(20, 0))
  wait(1s)
  expect (tab.bounding_box(css(".handle")).x - (enlarged.x - 40.0)).abs() < 1.0

  tab.press_in(css("canvas"), "0")
  wait(1s)
  expect tab.bounding_box(css(".handle")) == handle
}

test "the heading and its key have a backing while the view is zoomed in" {
  set_time_limit(5m)
  tab = open_world()
  wait(250ms)
  expect tab.count(css("header.backed")) == 0
  point_at(tab, middle)
  tab.scroll_by(css("canvas"), 0.0, -300.0)
  expect tab.has_text(css("header.backed"), "Caves Along the Joints")
}

test "the totals count the years, the passage, the rock and the acid" {
  set_time_limit(5m)
  tab = open_world()
  wait(30s)
  [years, passage, rock, acid] = totals(tab) else panic("there are four figures")
  expect years is "17,500" | "18,000"
  expect 200 < figure(passage) < 600
  expect acid == "{rock} worth"
  expect (figure(rock) - twin_after(30.0).cave.rock.acid_spent / 8_000_000).abs() < 60
}

test "left alone, the river cuts down and the cave gains a level" {
  set_time_limit(5m)
  tab = open_world()
  tab.click("3×")
  wait(14s)
  expect tab.texts(css(".level")).is_empty()
  wait(20s)
  expect tab.texts(css(".level")) == ["Level 1", "Level 2"]
  expect tab.is_visible("Point the lamp into a passage, and scroll to zoom")

  // Passages now run right along the shale, and haven't taken any of it.
  draw(tab)
  layers = Strata.new(requests.first_seed)
  for lens in layers.lenses {
    for k in 1..8 {
      shale = color_at(tab, in_lens(layers, lens, F32(k) / 8))
      expect brightness(shale) > 30 and shale.r > shale.b
    }
  }
}

// A `place` where a tube's ragged edge is `depth` meters over the shale, and the tube's middle.
data Stray { place: Vec2, depth: F32, tube: Vec2 }

fn furthest_stray(twin: World) -> Stray {
  scenery = Stage {
    view: Camera2d { top_left: Vec2.zero(), size: vec2(1, 1) },
    pixel: 1,
    time: 0,
    strata: twin.cave.network.strata,
    lamp: Lamp {},
    river: 0,
    springs: Stream {},
    stands: twin.stands(),
    sinkholes: [Sinkhole {}; 8],
  }

  var furthest = Stray { place: Vec2.zero(), depth: 0, tube: Vec2.zero() }
  for tunnel in tunnels.of(twin) {
    tube = tunnel.from.mix(tunnel.to, 0.5)
    if tunnel.radius < 0.8 or depth_in_shale(scenery.strata, tube) < -2.5 { continue }
    for k in 0..2500 {
      place = tube + vec2(F32(k % 50 - 25), F32(k / 50 - 25)) * 0.1
      in_shale = Spot.new(place, scenery).inside_shale(scenery)
      if in_shale <= furthest.depth { continue }
      depth = min(in_shale, tunnel.map_at(place).r - hollows.margin)
      if depth > furthest.depth { furthest = Stray { place, depth, tube } }
    }
  }

  furthest
}

test "where a flooded tube's ragged edge strays over shale, the shale is drawn in front" {
  set_time_limit(5m)
  tab = open_world()
  wait(250ms)
  drag(tab, vec2(230, 70), vec2(230, 56))
  wait(40s)
  var twin = twin_after(0.25)
  twin.obey(:drag_river(66.0))
  run_for_seconds(edit twin, 40, :held, fps: 4)
  stray = furthest_stray(twin)
  expect stray.depth > 0.07

  // At the most zoom, a pixel is 6 cm wide.
  zoom_in_on(tab, stray.place)
  tab.hover("Pause")
  wait(1s)
  draw(tab)
  expect wateriness(color_at(tab, middle)) < 0
  in_tube = stray.place + (stray.tube - stray.place).normalize_or_zero() * 0.4
  expect wateriness(color_at(tab, zoomed(in_tube, stray.place))) > 40
}

test "a river that's been held back waits to be lowered" {
  set_time_limit(5m)
  tab = open_world()
  tab.click("3×")
  tab.click("Let it cut down")
  wait(22s)
  expect tab.has_text(role(:status), "Drag the river down to start another.")
  for _ in 0..3 {
    expect tab.is_enabled("Lower the river")
    tab.click("Lower the river")
    wait(3s)
  }

  expect tab.is_disabled("Lower the river") and not tab.is_visible("Drag the river down")
}

test "Pause stops the years, and New rock starts them again" {
  set_time_limit(5m)
  tab = open_world()
  wait(10s)
  tab.click("Pause")
  paused = totals(tab)
  wait(5s)
  expect totals(tab) == paused and figure(paused[0]) > 5000
  tab.click("New rock")
  wait(1s)
  expect figure(totals(tab)[0]) == 0
}

fn figure(text: Str) -> Int {
  text.cut(' ').0.replace(",", "").to_int() else panic("not a number")
}

test "on a phone, the controls fit, the sky reaches the top, and a finger can drag the river" {
  set_time_limit(5m)
  tab = open_world()
  tab.resize(408, 800)
  wait(1s)
  controls = tab.bounding_box(css(".controls"))
  expect controls.x + controls.width <= 408.0 and controls.y > 520.0

  draw(tab)
  expect tab.color_at(css("canvas"), 200.0, 10.0).b > 40

  // The slice is drawn at one and a half pixels to the meter.
  before = tab.bounding_box(css(".handle")).y
  tab.finger_down(css("canvas"), 360.0, 380.0)
  tab.finger_move(css("canvas"), 360.0, 410.0)
  tab.finger_up()
  wait(2s)
  expect (tab.bounding_box(css(".handle")).y - before - 30.0).abs() < 1.0
}

test "the cave survives the loss of the GPU" {
  set_time_limit(5m)
  tab = open_world()
  wait(5s)
  years = figure(totals(tab)[0])
  tab.lose_gpu()
  wait(10s)
  draw(tab)
  expect figure(totals(tab)[0]) > years + 1000
  expect wateriness(color_at(tab, vec2(230, 78))) > 60
}

test "without a GPU, the page says so" {
  tab = open_tab("/")
  expect tab.is_visible("This page needs WebGPU.") and not tab.is_visible("Pause")
}

test "an upright tube below the river is drawn full, and so is its cross section" {
  set_time_limit(10m)
  tab = open_world()
  wait(110750ms)
  tab.click("Pause")
  tube = vec2(175.5, 34.5)
  zoom_in_on(tab, tube)
  wait(250ms)
  expect totals(tab)[0] == "66,000"
  expect tab.texts(css(".condition")) == ["Flooded, with 6% of a sinkhole’s rain."]
  radius = tab.attribute(css("#passage circle"), "r")?.to_float() else panic("it has a radius")
  expect tab.attribute(css(".notebook .water"), "y")?.to_float() == -radius

  tab.hover("Pause")
  wait(1s)
  draw(tab)
  for (place, is_wet) in [
    (vec2(175.7, 34.7), true), (vec2(175.5, 35.7), true), (vec2(175.2, 37), false),
  ] {
    expect (wateriness(color_at(tab, zoomed(place, tube))) > 30) == is_wet
  }
}
