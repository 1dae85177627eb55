import browser
import ./picture/camera { Camera }
import ./picture/easel
import ./picture/geometry { point_of }
import ./picture/scene
import ./picture/shot { Shot }
import ./rules/climb { Climb }
import ./rules/grid

fn paint(canvas: HTMLCanvasElement) {
  view_of_egg = Camera(point_of(grid.egg.moved(0, -60)), easel.size_of(canvas), 190.0)
  pen = easel.pen_for(canvas, view_of_egg) else return
  unhatched = Climb(:warm_slope, 1)
  scene.draw(pen, easel.new_sheet(), unhatched, Shot(unhatched, :wide), view_of_egg)
}

view Page() {
  <canvas role="img" aria-label="A cutaway of the ash" on.mount={paint(element)}></canvas>
}
