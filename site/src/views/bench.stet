// The beetle that's being inspected, under two lamps at once, and the layers that it's made of.
import ../beetle { Beetle, name_of }
import ../layers { GrownStack, Stack }
import ../optics
import ../session
import ./stage { Stage }

pub view Bench() {
  <section id="bench" class="bench" aria-label="Bench">
    if session.inspected is some(shown) {
      <header>
        <h2>{shown.name()}</h2>
        <small class="origin">{history(shown)}</small>
        <small class="end">"Drag to tilt"</small>
      </header>
      // Each letter brings its own lights.
      <div class="stages" key={session.request_number}>
        <Stage side="Left" beetle={shown} requested={session.request.first.light}/>
        <Stage side="Right" beetle={shown} requested={session.request.second.light}/>
      </div>
      <dl class="layers">
        <Layers title="Outer stack" inherited={shown.record.outer} grown={shown.shell().outer}/>
        <Layers title="Inner stack" inherited={shown.record.inner} grown={shown.shell().inner}/>
      </dl>
    } else {
      <p class="empty">"The bench is bare. Catch a wild beetle to look at."</p>
    }
  </section>
}

fn history(shown: Beetle) -> Text {
  origin = match shown.origin {
    :wild => "Caught wild"
    :gift => "A collector's gift"
    :bred(mother, father) => "Child of {name_of(mother)} and {name_of(father)}"
  }

  "{origin}, raised on {shown.diet.name}"
}

view Layers(title: Str, inherited: Stack, grown: GrownStack) {
  <div>
    <dt>{title}</dt>
    <dd class="films" aria-hidden="true">
      for _ in 0..grown.count { <i style.width="{grown.nanometers() / 72.0}%"></i> }
    </dd>
    <dd class="inherited">"Passes on {inherited.count} layers of {inherited.thickness} nm"</dd>
    <dd class="grown">
      <small>
        "Grown to {grown.nanometers().to_fixed(1)} nm, reflecting {optics.peak(grown).to_fixed(0)} nm"
      </small>
    </dd>
  </div>
}
