// One side of the bench, where a beetle can be tilted under any lamp.
import icons { Icon }
import extra/gestures
import ../beetle { Beetle }
import ../drawing/plot { Plot }
import ../drawing/space { Vector, usual_heading }
import ../drawing/specimen { Specimen }
import ../lamps { Lamp, Light, Tilt, steepest_tilt }
import ../sight
import ../spectrum
import ../session
import ./swatch { Swatch }

// A drag across the whole stage turns the beetle this far.
const degrees_across = 180.0

pub view Stage(side: Str, beetle: Beetle, requested: Light) {
  var light = requested
  var heading = usual_heading
  var pointers = gestures.Pointers.new()
  var pull = Vector {}  // How far a drag has leaned the beetle each way, in degrees.
  var before_drag: (Tilt, F64) = (requested.tilt, usual_heading)
  live color = sight.color(beetle.shell(), @light)

  fn grab(event: PointerEvent) {
    if event.button != 0 { return }
    if @pointers.count() == 0 { @before_drag = (@light.tilt, @heading) }
    @pointers.press(event)
    @pull = Vector { x: @heading.cos(), y: @heading.sin() } * F64(@light.tilt)
  }

  fn turn(event: PointerEvent) {
    motion = @pointers.move(event) else return
    @pull += Vector { x: motion.dx, y: -motion.dy } * (degrees_across / event.width)
    @heading = @pull.y.atan2(@pull.x)
    @light.tilt = @pull.x.hypot(@pull.y).round().to_int_clamped(0, steepest_tilt)
  }

  // A swipe starts as a drag, and is canceled once the browser sees that it's meant to scroll.
  fn undo_drag(event: PointerEvent) {
    if @pointers.count() > 0 { (@light.tilt, @heading) = @before_drag }
    @pointers.cancel(event)
  }

  <div class="stage" role="group" aria-label="{side} stage">
    <div
      class="lit lit-{@light.lamp.name}"
      on.pointerdown={grab(event)}
      on.pointermove={turn(event)}
      on.pointerup={@pointers.lift(event)}
      on.pointercancel={undo_drag(event)}
    >
      <Specimen beetle={beetle} light={@light} heading={@heading} scale={:large}/>
      <p class="verdict">
        <Swatch color={@color}/>
        <strong>{@color.hue().name}</strong>
        " {@light.phrase()}"
      </p>
    </div>
    <div class="lamps">
      for lamp in Lamp.all {
        <button
          class="plain"
          aria-label="{side} lamp: {lamp.label}"
          aria-pressed={@light.lamp == lamp}
          on.click={@light.lamp = lamp}
        >
          <LampIcon lamp={lamp}/>{lamp.label}
        </button>
      }
    </div>
    <div class="tilt">
      <small>"Tilt"</small>
      <input
        type="range"
        aria-label="{side} tilt"
        min="0"
        max={steepest_tilt}
        value={edit @light.tilt}
      />
      <button
        class="ghost small"
        aria-label="Reset the {side.lower_ascii()} stage to the collector's light"
        disabled={@light == requested}
        on.click={@light = requested}
      >
        "Reset"
      </button>
    </div>
    <figure>
      <Plot name={beetle.name()} shell={beetle.shell()} light={@light} hint={session.hint}/>
      <Ruler/>
      <figcaption><small>{@light.lamp.about}</small></figcaption>
    </figure>
  </div>
}

view LampIcon(lamp: Lamp) {
  match lamp {
    :window => <Icon name={icons.grid_2x2}/>
    :candle => <Icon name={icons.flame}/>
    :dusk => <Icon name={icons.moon_star}/>
    :firefly => <Icon name={icons.sparkles}/>
    :mercury => <Icon name={icons.zap}/>
    :sodium => <Icon name={icons.lamp_ceiling}/>
  }
}

view Ruler() {
  <div class="ruler" aria-hidden="true">
    for nanometers in 400..=700 by 100 {
      share = (F64(nanometers) - spectrum.shortest) / (spectrum.longest - spectrum.shortest)
      <small style.left="{100.0 * share}%">"{nanometers}"</small>
    }
    <small style.left="95%">"nm"</small>
  </div>
}
