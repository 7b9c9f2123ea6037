// The camera, and where it's gliding to.
import extra/gestures { Motion }
import ../river/point { Point }
import ../search/camera { Camera, closest_scale }
import ./game

const below_the_bridge = Point(520.0, -160.0)

pub var camera = Camera { center: below_the_bridge }
var goal: Camera? = none

// Where the cross in the middle of the glass will come to rest.
pub live aim = @goal?.center else @camera.center

pub live can_zoom_in = @camera.scale < closest_scale
pub live can_zoom_out = @camera.can_zoom_out(game.river.current.length)

pub fn resize(size: Point) { @camera.size = Point(max(size.x, 100.0), max(size.y, 100.0)) }

task change_river {
  restart on game.river.choice

  begin()
}

pub fn begin() {
  @goal = none
  @camera.center = below_the_bridge
  @camera.scale = @camera.working_scale()
  if game.is_finished { zoom(0.0) }
}

// A hand on the map stops any glide.
pub fn drag(motion: Motion) {
  @goal = none
  @camera.follow(motion, game.river.current.length)
}

// Keys and buttons move the goal, so that quick presses add up.
pub fn nudge(motion: Motion) {
  var next = Camera { ..@goal else @camera, size: @camera.size }
  length = game.river.current.length
  next.follow(motion, length)

  // Zooming all the way out shows the whole map.
  if motion.scale < 1.0 and next.scale == next.farthest_scale(length) {
    next.center = Point(length / 2.0, 0.0)
  }

  @goal = next
}

pub fn zoom(scale: F64) {
  nudge(Motion { x: @camera.size.x / 2.0, y: @camera.size.y / 2.0, scale })
}

pub fn look_at(place: Point) {
  @goal = Camera { center: place, scale: max(@camera.scale, @camera.working_scale()) }

  // This moves nothing, but keeps the goal on the map.
  zoom(1.0)
}

pub fn advance(seconds: F64) {
  if @goal is some(goal) and @camera.glide(goal, seconds) { @goal = none }

  // The glass is put away when the finished map is seen whole.
  speed = if game.is_finished and not @can_zoom_out { -3.0 } else { 3.0 }
  @camera.opening = (@camera.opening + speed * seconds).clamp(0.0, 1.0)
}
