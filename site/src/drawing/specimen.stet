// A living beetle on a canvas.
import browser
import math { tau }
import ../beetle { Beetle }
import ../lamps { Lamp, Light }
import ../layers { Shell }
import ./anatomy
import ./body
import ./limbs { Bone }
import ./sheen { Sheen }
import ./space { Axes, Lean, usual_heading }
import ./turns { take_turn }
import ./wipes { wipeable_canvas }

// A canvas is shown at about half of its own size, which smooths its edges.
pub table Scale | pixels: Size {
  small         | 220
  large         | 600
}

live meshes = anatomy.meshes()

fn is_still() -> Bool { Window.matches_media("(prefers-reduced-motion: reduce)") }

pub view Specimen(beetle: Beetle, light: Light, scale: Scale, heading: F64 = usual_heading) {
  var is_on_screen = false
  live surface = wipeable_canvas()
  live shell = beetle.shell()
  live lamp = light.lamp
  live sheen = Sheen(@shell, @lamp)
  live axes = Lean { degrees: F64(light.tilt), heading }.axes()

  // The body is slow to paint, so it's kept until it changes, and only the limbs are drawn afresh.
  fn animate(canvas: HTMLCanvasElement) {
    follow_scrolling(canvas)
    @surface.hold(canvas)
    pen = canvas.get_context("2d") else return
    kept = @surface.offscreen(scale.pixels)
    var painted: (Shell, Lamp, Axes)? = none
    var wipes_mended = 0
    var frame = 0.0
    loop {
      previous_frame = frame
      frame = await Window.next_frame()
      is_wiped = @surface.wipes > wipes_mended
      if is_wiped or painted != (@shell, @lamp, @axes) {
        // The old picture goes at once, so that it's never seen under the wrong lamp.
        if painted.take() is not none { pen.clear_rect(0, 0, scale.pixels, scale.pixels) }
        if not may_paint(frame, previous_frame, is_wiped) { continue }
        paint_body(kept, @sheen, @axes)
        painted = (@shell, @lamp, @axes)
        wipes_mended = @surface.wipes
        draw(pen, kept, frame)
      } else if @is_on_screen and not is_still() {
        draw(pen, kept, frame)
      }
    }
  }

  fn follow_scrolling(canvas: HTMLCanvasElement) {
    IntersectionObserver(entries => for entry in entries { @is_on_screen = entry.is_intersecting })
      .observe(canvas)
  }

  // Frames can be slow after a restart of the graphics, so a wiped picture doesn't queue in view.
  fn may_paint(frame: F64, previous_frame: F64, is_wiped: Bool) -> Bool {
    is_urgent = scale == :large or (is_wiped and @is_on_screen)
    is_urgent or take_turn(frame, previous_frame, @is_on_screen)
  }

  fn draw(pen: CanvasRenderingContext2D, kept_body: OffscreenCanvas, frame: F64) {
    // Each beetle keeps its own time, or they would all march in step.
    seconds = (if is_still() { 0.0 } else { frame / 1000.0 }) + 2.9 * F64(beetle.id)
    pen.clear_rect(0, 0, scale.pixels, scale.pixels)
    draw_limbs(pen, limbs.bones(seconds), @sheen, @axes)
    pen.draw_image(kept_body, 0, 0)
  }

  <canvas
    class="specimen"
    width={scale.pixels}
    height={scale.pixels}
    role="img"
    aria-label="{beetle.name()} {light.phrase()}"
    on.mount={await animate(element)}
  ></canvas>
}

fn paint_body(canvas: OffscreenCanvas, sheen: Sheen, axes: Axes) {
  pen = canvas.get_context("2d") else return
  size = canvas.width
  pen.put_image_data(ImageData(body.paint(@meshes, sheen, axes, size), size, size), 0, 0)
}

fn draw_limbs(pen: CanvasRenderingContext2D, bones: [Bone], sheen: Sheen, axes: Axes) {
  half = F64(pen.canvas.width) / 2.0
  placed = bones.map(bone => Bone { ..bone, from: axes.place(bone.from), to: axes.place(bone.to) })
  pen.set_transform(half / body.reach, 0, 0, -half / body.reach, half, half)

  // A limb is round, so its edges are seen at a slant, and its middle is seen face on.
  for (girth, facing, shade) in [(1.0, 0.8, 0.45), (0.4, 1.0, 0.85)] {
    pen.fill_style = sheen.color(facing, shade).css()
    for bone in placed { fill_bone(pen, bone, girth) }
  }

  pen.reset_transform()
}

fn fill_bone(pen: CanvasRenderingContext2D, bone: Bone, girth: F64) {
  middle = (bone.from + bone.to) / 2.0
  span = bone.to - bone.from
  half_length = span.x.hypot(span.y) * (0.36 + 0.22 * girth)
  half_width = girth * bone.width / 2.0
  pen.begin_path()
  pen.ellipse(middle.x, middle.y, half_length, half_width, span.y.atan2(span.x), 0, tau)
  pen.fill()
}
