// The three open letters, of which one is in hand.
import widgets/tabs
import ../session
import ./letter { Letter }

pub view Desk() {
  <section id="desk" class="desk" aria-label="Desk">
    <header>
      <h2>"Desk"</h2>
      <small>"Choose a letter to have in hand."</small>
    </header>
    <tabs.Tabs
      id="letters"
      aria-label="Open letters"
      items={session.letters}
      selected={session.in_hand}
      on.select={session.take_in_hand(value.number)}
    >
      view label(open) {
        <small class="number-line">
          <span class="request-number">"No. {open.number + 1}"</span>
        </small>
        <strong class="collector">{open.request.collector}</strong>
        for i, wish in open.request.wishes() key i { <span class="wish">{wish.phrase()}</span> }
      }
    </tabs.Tabs>
    <tabs.Panel id="letters"><Letter/></tabs.Panel>
  </section>
}
