// Puts the whole picture together, and keeps the parts that seldom change on layers of their own.
import browser
import ../rules/garden { Garden }
import ../rules/grid { Cell }
import ../rules/route { Step }
import ./brush { Brush }
import ./camera { Camera }
import ./gardener
import ./gravel
import ./ground { Ground }
import ./guides { Dot, Hint, SightLine }
import ./handiwork { Handiwork }
import ./planting
import ./rocks
import ./scenery
import ./wild_moss { Growth, WildMoss }

// All that the picture depends on.
pub data Scene {
  // The garden as it is now, for the smooth ground, the planting and the stones.
  garden: Garden,
  // For the handiwork: the garden whose lines he last raked, and how much of each cell is finished.
  worked_on: Garden,
  shares_finished: List<F64>,
  // The steps whose footprints show on the ground.
  trodden: List<Step>,
  growth: Growth,
  pose: gardener.Pose,
  // The rest are for the guides.
  marked: List<Cell>,
  dots_ahead: List<Dot>,
  hint: Hint?,
  sight_lines: List<SightLine>,
}

pub type Painter {
  screen: Brush,
  scenery: Brush,
  ground: Ground,
  wild_moss: WildMoss,
  handiwork: Handiwork,
  planting: Brush,
  grain: HTMLCanvasElement,
  garden: Garden,
}

pub fn Painter.new(canvas: HTMLCanvasElement, camera: Camera, scene: Scene) -> Painter {
  screen = Brush(canvas, camera)
  painter = Painter {
    screen,
    scenery: screen.new_layer(),
    ground: Ground(screen, scene.garden),
    wild_moss: WildMoss(screen),
    handiwork: Handiwork(screen, scene.garden, scene.worked_on),
    planting: screen.new_floor_layer(),
    grain: gravel.grain_tile(),
    garden: scene.garden,
  }

  scenery.paint(painter.scenery)
  painter.plant(planting.everywhere)
  painter
}

// Whether the picture would go on changing, even if the scene stayed the same.
pub fn Painter.is_moving(self) -> Bool { @ground.is_reforming() or @handiwork.is_fading() }

// `seconds` have passed since the last picture.
pub fn Painter.paint(edit self, scene: Scene, seconds: F64) {
  if scene.garden != @garden {
    changed = planting.changed_area(@garden, scene.garden)
    @garden = scene.garden
    @ground.change_to(scene.garden)
    @handiwork.change_to(scene.garden)

    // From a seat, the area could reach behind the viewer, where it can't be projected.
    @plant(if @screen.camera is :overhead { changed } else { planting.everywhere })
  }

  @ground.update(scene.trodden, seconds)
  @handiwork.update_lines(scene.worked_on, seconds)
  @handiwork.update_finished_cells(scene.shares_finished)
  @screen.lay_over(@scenery)
  @screen.lay_over(@ground.layer)
  @wild_moss.paint(@screen, scene.growth)
  @screen.lay_over(@handiwork.layer)
  guides.paint_tint(@screen, scene.marked)
  @screen.lay_over(@planting)
  for dot in scene.dots_ahead { guides.paint_dot(@screen, dot) }
  for line in scene.sight_lines { guides.paint_sight_line(@screen, line) }
  if scene.hint is some(hint) { guides.paint_place(@screen, hint) }
  @paint_standing(scene.pose)
  if scene.hint is some(hint) { guides.paint_ghost(@screen, hint) }
  for line in scene.sight_lines {
    if not line.is_seen { guides.paint_shut_eye(@screen, line) }
  }
}

fn Painter.plant(self, area: planting.Area) {
  @planting.repaint(area.outline(), () => {
    gravel.paint_grain(@planting, @grain)
    planting.paint(@planting, @garden, area)
  })
}

fn Painter.paint_standing(self, pose: gardener.Pose) {
  camera = @screen.camera
  stones = rocks.farthest_first(@garden.stones, camera)
  behind = stones.partition_point(stone => {
    camera.distance_to(grid.center_of(stone.cell)) > camera.distance_to(pose.position)
  })

  for stone in stones[..behind] { rocks.paint(@screen, stone) }
  gardener.paint(@screen, pose)
  for stone in stones[behind..] { rocks.paint(@screen, stone) }
}
