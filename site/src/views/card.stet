// One beetle under a request's two lights, with its spectrum.
import icons { Icon }
import ../actions
import ../beetle { Beetle }
import ../drawing/plot { Plot }
import ../drawing/specimen { Scale, Specimen }
import ../game { Parent }
import ../lamps { Light }
import ../layers { Record }
import ../requests { Request, shown_number }
import ../save
import ../session
import ../sight

// The children are buttons, to go beside Pair.
pub view Card(beetle: Beetle, children: view()) {
  live met = save.letters.filter(letter => letter.request.is_met_by(beetle.shell()))

  fn inspect() {
    session.inspect(beetle.id)
    Window.scroll_into_view("bench")
  }

  <li class="jewel" aria-label={beetle.name()} class.inspected={session.inspected == beetle}>
    <button class="plain showcase" aria-label="Inspect {beetle.name()}" on.click={inspect()}>
      <TwoLights beetle={beetle} request={session.request} scale={:small}/>
      <Plot
        name={beetle.name()}
        shell={beetle.shell()}
        light={Light { lamp: :window }}
        hint={session.hint}
      />
    </button>
    <div class="label">
      <h3>{beetle.name()}</h3>
      <small class="record">{summary(beetle.record)}</small>
    </div>
    for letter in @met {
      if letter == session.in_hand { continue }
      <small class="also-meets">
        "Meets request {shown_number(letter.number)}: {letter.request.collector}"
      </small>
    }
    <div class="moves">
      <PairButton name={beetle.name()} parent={:own(beetle.id)}/>
      children()
      if @met.has(session.in_hand) {
        <button
          class="primary small"
          aria-label="Offer {beetle.name()} to the collector"
          on.click={actions.offer(beetle.id)}
        >
          "Offer"
        </button>
      }
    </div>
  </li>
}

pub view PairButton(name: Str, parent: Parent) {
  fn toggle_paired() {
    session.toggle_paired(parent)
    if session.pair.size == 2 { Window.scroll_into_view("pairing") }
  }

  <button
    class="ghost small"
    aria-label="Pair {name}"
    aria-pressed={session.parents.has(parent)}
    disabled={save.current.larvae is not none}
    on.click={toggle_paired()}
  >
    <Icon name={icons.heart}/>"Pair"
  </button>
}

pub view TwoLights(beetle: Beetle, request: Request, scale: Scale) {
  <span class="two-lights">
    for i, wish in request.wishes() key i {
      hue = sight.color(beetle.shell(), wish.light).hue()
      <span class="lit lit-{wish.light.lamp.name}">
        <Specimen beetle={beetle} light={wish.light} scale={scale}/>
        <span class="seen-as" class.met={hue == wish.hue}>
          {hue.name}
          if hue == wish.hue { <Icon name={icons.check} aria-label="as requested"/> }
        </span>
      </span>
    }
  </span>
}

pub fn summary(record: Record) -> Text {
  [record.outer, record.inner].map(stack => "{stack.count}×{stack.thickness}").join(" · ")
}
