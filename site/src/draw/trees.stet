// The woods on the plateau, and those that take root on the terraces.
import shading { Quad, Rgba, Vec2, mix, noise, random, rgb, saturate, sin, smoothstep, vec2 }
import ../land/terraces { edge_x, valley_floor }
import ./ground { Surface }
import ./stage { Stage }

// `luck` runs from 0 to 1, and decides a tree's kind and shade.
pub data Tree { root: Vec2, height: F32, luck: F32 }

// Trees stand in clumps. One that's in a sinkhole's way shrinks as the ground gives.
pub fn of(stage: Stage) -> List<Tree> {
  var trees = List<Tree>()
  for k in 0..130 {
    x = mix(-70, 194, random(k))
    if noise(vec2(x * 0.06, stage.strata.grain + 9)) < 0.38 { continue }
    surface = Surface.at(x, stage)
    trees.push(Tree.new(vec2(x, surface.height), smoothstep(0.8, 0, surface.sunk), k))
  }

  for k in 0..14 {
    trees.push(on_bank(261.5 + random(k + 200) * 50, 1, k + 200, stage))
  }

  for k, stand in stage.stands {
    growth = smoothstep(5, 16, stand - stage.river) * 0.8
    for side in 0..2 {
      trees.push(on_bank(edge_x(stand) + 1.2 + F32(side) * 2, growth, k * 2 + side, stage))
    }
  }

  trees.filter(tree => tree.height > 0.1)
}

fn on_bank(x: F32, growth: F32, seed: Int, stage: Stage) -> Tree {
  Tree.new(vec2(x, valley_floor(x, stage.river, stage.stands)), growth, seed)
}

fn Tree.new(root: Vec2, growth: F32, seed: Int) -> Tree {
  Tree { root, height: mix(3.5, 8.5, random(seed + 500)) * growth, luck: random(seed + 1000) }
}

pub fn Tree.quad(self) -> Quad { Quad.square(@root + vec2(0, @height * 0.52), @height * 0.56) }

pub fn Tree.color_at(self, at: Vec2, stage: Stage) -> Rgba {
  // This is measured from the root, in the tree's own heights.
  upright = (at - @root) / @height
  on_tree = upright - vec2(sin(stage.time * 1.3 + @root.x * 0.2) * 0.03 * upright.y.powi(2), 0)
  leaves = noise(on_tree * 9 + @luck * 90)
  crown = if @luck < 0.45 {
    inside_pine(on_tree)
  } else {
    0.3 - (on_tree - vec2(0, 0.64)).length() + (leaves - 0.4) * 0.16
  }

  trunk = min(0.025 - on_tree.x.abs(), 0.5 - on_tree.y)

  sunlit =
    saturate(on_tree.x * 2.2 + on_tree.y * 0.5 + leaves * 0.6 - 0.55) * stage.cover(crown * @height)
  color = rgb(0.006, 0.016, 0.012) * (0.7 + @luck) + rgb(0.075, 0.085, 0.02) * sunlit
  color.with_alpha(stage.cover(max(crown, trunk) * @height))
}

fn inside_pine(on_tree: Vec2) -> F32 {
  boughs = 0.75 + 0.25 * sin(on_tree.y * 42)
  min((1 - on_tree.y) * 0.26 * boughs - on_tree.x.abs(), on_tree.y - 0.14)
}
