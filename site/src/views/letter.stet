// The letter that's in hand, and how the beetle on the bench measures up to it.
import ../actions
import ../beetle { Beetle }
import ../collectors
import ../drawing/wheel { Wheel }
import ../requests { Wish, shown_number }
import ../session
import ../sight
import ./card { summary }

pub view Letter() {
  live number = shown_number(session.request_number)
  live is_met = session.inspected is some(beetle) and session.request.is_met_by(beetle.shell())

  <section class="letter light" aria-label="Request">
    <header>
      <h2>{session.request.collector}</h2>
      <small class="end">
        "Request {@number}"
        if @number <= collectors.written.size { " of {collectors.written.size}" }
      </small>
    </header>
    <p class="words">"“{session.request.letter}”"</p>
    <ul class="wishes">
      for i, wish in session.request.wishes() key i {
        <WishRow wish={wish} beetle={session.inspected}/>
      }
    </ul>
    <footer>
      <button
        class="small"
        aria-pressed={session.hint is not none}
        on.click={session.toggle_hint()}
      >
        "Hint"
      </button>
      if @is_met {
        <small>"Just right. The collector will keep it, and send you another."</small>
      } else if session.hint is not none {
        <small class="hint">
          "Breed toward the dashed spectrum, which is {summary(session.request.example)}."
        </small>
      }
      if session.inspected is some(beetle) {
        <button class="small end" class.primary={@is_met} on.click={actions.offer(beetle.id)}>
          "Offer {beetle.name()}"
        </button>
      }
    </footer>
  </section>
}

view WishRow(wish: Wish, beetle: Beetle?) {
  <li>
    <strong>{wish.phrase()}</strong>
    if beetle is some(shown) {
      color = sight.color(shown.shell(), wish.light)
      <Wheel wanted={wish.hue} color={color}/>
      if color.hue() == wish.hue {
        <span class="judgment met">"Yes, {shown.name()} is {wish.hue.name}."</span>
      } else {
        <span class="judgment">"No, {shown.name()} is {color.hue().name}."</span>
      }
    }
  </li>
}
