// A living beetle on a canvas.
import browser
import math { tau }
import ../beetle { Beetle }
import ../lamps { Light }
import ./body
import ./limbs { Bone }
import ./sheen { Sheen }
import ./space { Axes, Lean, usual_heading }

// `size` is the canvas's own width in pixels. It's shown at about half of that, to smooth the
// edges.
pub view Specimen(beetle: Beetle, light: Light, size: Size, heading: F64 = usual_heading) {
  live shell = beetle.shell()
  live lamp = light.lamp
  live sheen = Sheen(@shell, @lamp)
  live axes = Lean { degrees: F64(light.tilt), heading }.axes()

  // The body is slow to paint, so it's kept until it changes, and only the limbs are drawn afresh.
  fn animate(canvas: HTMLCanvasElement) {
    pen = canvas.get_context("2d") else return
    kept = OffscreenCanvas(size, size)
    kept_pen = kept.get_context("2d") else return
    var painted: (Sheen, Axes)? = none
    var seconds = 0.0
    loop {
      is_lively = not Window.matches_media("(prefers-reduced-motion: reduce)")
      has_changed = painted != (@sheen, @axes)
      if has_changed {
        kept_pen.put_image_data(ImageData(body.paint(@sheen, @axes, size), size, size), 0, 0)
        painted = (@sheen, @axes)
      }

      if has_changed or is_lively {
        pen.clear_rect(0, 0, size, size)

        // Each beetle keeps its own time, or they would all march in step.
        draw_limbs(pen, limbs.bones(seconds + 2.9 * F64(beetle.id)), @sheen, @axes, F64(size))
        pen.draw_image(kept, 0, 0)
      }

      now = await Window.next_frame()
      if is_lively { seconds = now / 1000.0 }
    }
  }

  <canvas
    class="specimen"
    width={size}
    height={size}
    role="img"
    aria-label="{beetle.name()} {light.phrase()}"
    on.mount={await animate(element)}
  ></canvas>
}

fn draw_limbs(pen: CanvasRenderingContext2D, bones: [Bone], sheen: Sheen, axes: Axes, size: F64) {
  scale = size / 2.0 / body.reach
  placed = bones.map(bone => Bone { ..bone, from: axes.place(bone.from), to: axes.place(bone.to) })
  pen.set_transform(scale, 0, 0, -scale, size / 2.0, size / 2.0)

  // A limb is round, so its edges are seen at a slant, and its middle is seen face on.
  for (girth, facing, shade) in [(1.0, 0.8, 0.45), (0.4, 1.0, 0.85)] {
    pen.fill_style = sheen.color(facing, shade).css()
    for bone in placed { fill_bone(pen, bone, girth) }
  }

  pen.reset_transform()
}

fn fill_bone(pen: CanvasRenderingContext2D, bone: Bone, girth: F64) {
  middle = (bone.from + bone.to) / 2.0
  span = bone.to - bone.from
  half_length = span.x.hypot(span.y) * (0.36 + 0.22 * girth)
  pen.begin_path()
  pen.ellipse(
    middle.x,
    middle.y,
    half_length,
    girth * bone.width / 2.0,
    span.y.atan2(span.x),
    0,
    tau,
  )
  pen.fill()
}
