// The water table. Rock whose cracks are full of water is drawn darker and bluer.
import gpu
import graphics { Grid }
import shading { Rgb, Vec2, exp, mix, rgb, smoothstep, vec2, white }
import ../cave { Cave }
import ../land/network { column_count, west_edge }
import ../land/strata { bed_count, cliff_x }
import ../surfaces
import ./bedrock { Spot }
import ./stage { Stage }

// How far below the water table each junction is. A dry junction is measured from the water
// beneath it, so that the table is drawn flat between two planes.
pub fn depths_of(cave: Cave) -> Grid<F32> {
  var depths = Grid.filled(column_count, bed_count + 1, F32(0))
  depths.cells = gpu.Buffer.of(List.filled_by(cave.network.junctions.size, junction => {
    height = cave.network.junctions[junction].y
    if surfaces.is_ponded(cave, junction) { return F32(cave.table.heads[junction]) - height }
    min(F32(cave.table.heads[max(junction - column_count, 0)]) - height, -0.3)
  }))

  depths
}

// What to multiply the rock's color by.
pub fn tint(at: Vec2, spot: Spot, depths: Grid<F32>, stage: Stage) -> Rgb {
  column = (at.x - west_edge) / (cliff_x(at.y) - west_edge) * (column_count - 1)
  uv = (vec2(column, spot.bed + spot.rise) + 0.5) / vec2(column_count, bed_count + 1)
  depth = depths.sample(uv, mix)
  wet = rgb(0.3, 0.72, 1.6) + rgb(0.05, 0.3, 0.8) * exp(depth.abs() / -2.5)
  is_limestone = stage.cover(min(spot.flat.y, -spot.inside_shale(stage)))
  white.mix(wet, smoothstep(-0.2 - stage.pixel, 0.5, depth) * is_limestone)
}
