import test_tabs { BrowserTab, css, wait }
import ../lines { distance_to_line }
import ../looking {
  color_at, draw, middle, open_finished_cave, point_at, point_at_chart, show_chart, zoom_in_on,
  zoomed,
}
import ../playing { left_alone, top_tube }
import ./tunnels { Tunnel }

// What the atlas would say, without its coarseness.
fn sound(at: Vec2, passages: [Tunnel]) -> Sounding {
  var most = Sounding { inside: -1, in_streamway: -1 }
  for tunnel in passages {
    if distance_to_line(at, tunnel.from, tunnel.to) > 7 { continue }
    Sounding { inside, in_streamway } = Sounding.of(tunnel, at)
    most.inside = max(most.inside, inside)
    most.in_streamway = max(most.in_streamway, in_streamway)
  }

  most
}

// The spikes on the roof or the floor of the top tube, from the west.
fn in_top_tube(world: World, outward: F32) -> List<Spike> {
  of(world)
    .filter(
      spike => spike.outward == outward and 171 < spike.near.x < 200 and 70 < spike.near.y < 82
    )
    .sorted_by(spike => spike.near.x)
}

test "they have many lengths and uneven gaps, keep their places, and each has its stalagmite" {
  set_time_limit(3m)
  world = left_alone(3, 100_000, fps: 12)
  (hanging, standing) = (in_top_tube(world, 1), in_top_tube(world, -1))
  lengths = hanging.map(spike => spike.length)
  expect lengths.max() is some(longest) and 1.3 < longest < 1.35
  expect Set.of(lengths.map(length => (length * 10).to_int_clamped())).size >= 8
  expect standing.map(spike => (spike.near.x, spike.length * 2))
    == hanging.map(spike => (spike.near.x, spike.length))

  gaps = List.filled_by(hanging.size - 1, k => hanging[k + 1].near.x - hanging[k].near.x)
  expect gaps.count(gap => gap < 0.2) > 8 and gaps.count(gap => gap > 0.8) > 5

  younger = in_top_tube(world.in_year(50_000), 1)
  expect younger.map(spike => spike.near) == hanging.map(spike => spike.near)
  for k, spike in younger { expect 0 < spike.length < hanging[k].length / 3 }
  expect in_top_tube(world.in_year(20_000), 1).is_empty()
}

// Whether a drip from here would reach a large stream before it reached rock.
fn drips_into_stream(from: Vec2, passages: [Tunnel]) -> Bool {
  streamways = passages.filter(tunnel => tunnel.stream > 0.2)
  var at = from - vec2(0, 0.15)
  while sound(at, passages).inside > 0 {
    if sound(at, streamways).inside > 0.15 { return true }
    at.y -= 0.05
  }

  false
}

test "where passages run together, none hangs from thin air or over the stream of another" {
  set_time_limit(3m)
  world = left_alone(3, each(40_000, 80_000), fps: 12)
  (passages, spikes) = (tunnels.of(world), of(world))
  var rooted = 0, over_streams = 0
  for spike in spikes {
    if drips_into_stream(spike.near, passages) { over_streams += 1 }
    root = spike.root(at => sound(at, passages)) else continue
    rooted += 1
    expect root.x == spike.near.x and root.x < cliff_x(root.y) - 0.55
    expect sound(root, passages).inside.abs() <= 0.05
    expect spike.outward < 0 or not drips_into_stream(root, passages)
  }

  expect over_streams > 10 and rooted > spikes.size / 2
}

// Whether calcite is drawn so many meters along a spike, with the top tube in the middle of the
// view at the most zoom. The lamplit rock has hardly any blue.
fn is_pale(tab: BrowserTab, spike: Spike, root: Vec2, along: F32) -> Bool {
  color = color_at(tab, zoomed(root - vec2(0, along * spike.outward), top_tube))
  color.b > 110 and color.b * 10 > color.r * 7
}

// How many meters from the middle of the notebook's drawing the longest pair's tips are.
fn tips_in_section(tab: BrowserTab) -> (F64, F64) {
  section = tab.bounding_box(css(".notebook svg"))
  (center, meter) = (section.y + section.height / 2.0, section.height / 8.4)
  above = tab.bounding_box(css(".stalactite:nth-last-of-type(2)"))
  below = tab.bounding_box(css(".stalagmite:last-of-type"))
  ((center - above.y - above.height) / meter, (below.y - center) / meter)
}

fn look_back(tab: BrowserTab, year: Int) {
  point_at_chart(tab, F64(year) / 100_000.0)
  tab.pointer_down()
  tab.pointer_up()
  point_at(tab, middle)
  wait(500ms)
  expect tab.is_visible("Looking back at year {year.with_commas()}")
}

test "the lamp finds the top tube hung with calcite, to scale, and less of it in the past"
    with test_tabs {
  set_time_limit(15m)
  tab = open_finished_cave(has_touch: false)
  zoom_in_on(tab, top_tube)
  wait(1s)

  // This pair is the top tube's longest, about 4 m east of the lamp.
  twin = left_alone(3, 100_000, fps: 12)
  passages = tunnels.of(twin)
  [(stalactite, roof), (stalagmite, floor)] = [F32(1), -1].map(outward => {
    spike = in_top_tube(twin, outward).first_where(one => one.near.x > 174 and one.thickness > 0.32)
      else panic("every joint has a longest")
    (spike, spike.root(at => sound(at, passages)) else panic("it has a root"))
  }) else panic("there are two")

  draw(tab)
  expect tab.texts(css(".dripstone")) == ["Stalactites up to 1.3 m long"]
  expect is_pale(tab, stalactite, roof, 0.2) and is_pale(tab, stalactite, roof, 1)
  expect is_pale(tab, stalagmite, floor, 0.45)
  expect not is_pale(tab, stalactite, roof, 1.45) and not is_pale(tab, stalagmite, floor, 0.8)

  // The tube's roof and floor are each 2.08 m from its middle.
  (upper, lower) = tips_in_section(tab)
  expect (upper - (2.08 - 1.33)).abs() < 0.05 and (lower - (2.08 - 0.66)).abs() < 0.05
  expect tab.count(css(".stalactite")) == 5 and tab.count(css(".stalagmite")) == 5

  show_chart(tab)
  look_back(tab, 50_000)
  draw(tab)
  expect tab.texts(css(".dripstone")) == ["Stalactites up to 0.3 m long"]
  expect is_pale(tab, stalactite, roof, 0.1) and not is_pale(tab, stalactite, roof, 0.45)
  expect not is_pale(tab, stalagmite, floor, 0.3)
  expect (tips_in_section(tab).0 - (2.08 - 0.33)).abs() < 0.05

  for year in [20_000, 36_000] {
    look_back(tab, year)
    expect tab.count(css(".notebook")) == 1 and tab.count(css(".dripstone")) == 0
    expect (tab.count(css(".stalactite")) == 0) == (year == 20_000)
  }

  tab.click("Back to now")
  point_at(tab, middle)
  wait(500ms)
  expect tab.texts(css(".dripstone")) == ["Stalactites up to 1.3 m long"]

  // Without the lamp, it's as dark as the rest of the cave.
  tab.hover("Pause")
  wait(1s)
  draw(tab)
  expect not is_pale(tab, stalactite, roof, 0.2)
}
