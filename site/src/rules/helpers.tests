import ./grid { Spot }
import ./ground { Grain, Ground }

// A ground in which each grain's shade is the column that it started in.
pub fn ground_of(grain_at: fn(Spot) -> Grain) -> Ground {
  cells = grid.width * grid.height
  Ground(
    List.filled_by(cells, i => grain_at(Spot { x: i % grid.width, y: i / grid.width })),
    List.filled_by(cells, i => u8.wrap(i % grid.width)),
  )
}
