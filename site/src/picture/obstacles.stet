// Paints the roots and the pumice, on the very lumps that the chick has to steer around.
import browser
import math { pi, tau }
import ../rules/chance
import ../rules/course { Course, Lump }
import ./brush { Pen }
import ./camera { Camera }
import ./geometry { Point, at, point_of, toward }

pub fn draw(pen: Pen, laid_out: Course, camera: Camera) {
  for obstacle in laid_out.obstacles {
    if not obstacle.lumps.any(lump => camera.sees(point_of(lump.center), 16.0)) { continue }
    match obstacle.kind {
      :root => draw_root(pen, obstacle.lumps)
      :pumice => draw_pumice(pen, obstacle.lumps)
    }
  }
}

fn draw_root(pen: Pen, lumps: [Lump]) {
  for lump in lumps { draw_root_hair(pen, lump) }
  draw_root_layer(pen, lumps, 0.0, 1.0, 0.9, "#2b1710")
  draw_root_layer(pen, lumps, 0.0, 1.0, 0.4, "#74452a")
  draw_root_layer(pen, lumps, -0.25, 0.65, 0.2, "#96603a")
  draw_root_layer(pen, lumps, -0.55, 0.16, 0.1, "#bd8653")
  for i in 2..lumps.size {
    across = at(0.0, (chance.fraction(lumps[i].center.y, i) - 0.4) * 1.4 * F64(lumps[i].radius))
    furrow = lumps[i - 2..i + 1].map(lump => point_of(lump.center) + across)
    brush.line(pen, furrow, 0.25, "rgb(50 24 12 / 0.45)")
  }
}

// One coat of a root, which is `girth` times as thick as the root, plus `extra`. The lumps' radii
// are whole cells, so the taper is smoothed here.
fn draw_root_layer(pen: Pen, lumps: [Lump], lift: F64, girth: F64, extra: F64, color: Str) {
  for i in 1..lumps.size {
    radius = geometry.mix(F64(lumps[0].radius + 1), 0.8, F64(i) / F64(lumps.size))
    ends = lumps[i - 1..i + 1].map(lump => point_of(lump.center) + at(0.0, lift * radius))
    brush.line(pen, ends, 2.0 * (radius * girth + extra), color)
  }
}

fn draw_root_hair(pen: Pen, lump: Lump) {
  luck = chance.fraction(lump.center.x, lump.center.y)
  if luck > 0.4 { return }
  base = point_of(lump.center)
  tip = base + toward(pi / 2.0 + (luck - 0.2) * 4.0, F64(lump.radius) + 4.0 + 14.0 * luck)
  brush.blade(pen, base, tip, 0.7, 12.0 * luck - 2.4, "#a5744a")
}

fn draw_pumice(pen: Pen, lumps: [Lump]) {
  draw_pumice_layer(pen, lumps, at(0.0, 0.2), 1.3, "#2a2226")
  draw_pumice_layer(pen, lumps, at(0.0, 0.0), 0.7, "#8f8782")
  draw_pumice_layer(pen, lumps, at(-0.4, -0.8), -0.4, "#b8b0a5")
  draw_pumice_layer(pen, lumps, at(-1.2, -2.0), -2.8, "#c9c2b6")
  for lump in lumps {
    for i in 0..lump.radius * lump.radius / 6 {
      seed = lump.center.index() + i
      distance = F64(lump.radius - 1) * chance.fraction(seed, 0).sqrt()
      pore = point_of(lump.center) + toward(tau * chance.fraction(seed, 1), distance)
      size = 0.25 + 0.8 * chance.fraction(seed, 2).powi(3)
      brush.oval(pen, pore + at(0.1, 0.2), size * 1.2, size, 0.0, "#e0dacf")
      brush.oval(pen, pore, size * 1.2, size, 0.0, "#6d6563")
    }
  }
}

fn draw_pumice_layer(pen: Pen, lumps: [Lump], offset: Point, extra: F64, color: Str) {
  for lump in lumps {
    brush.dot(pen, point_of(lump.center) + offset, F64(lump.radius) + extra, color)
  }
}
