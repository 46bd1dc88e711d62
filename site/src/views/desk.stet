// The three open letters, of which one is in hand, and the purse.
import icons { Icon }
import widgets/tabs
import ../guineas { fee, in_words }
import ../requests { shown_number }
import ../save
import ../session
import ./letter { Letter }

pub view Desk() {
  <section id="desk" class="desk" aria-label="Desk">
    <header>
      <h2>"Desk"</h2>
      <small>"Choose a letter to have in hand."</small>
      <p class="purse" role="status">
        <Icon name={icons.coins}/>"Purse: {in_words(save.purse)}"
      </p>
    </header>
    <tabs.Tabs
      id="letters"
      aria-label="Open letters"
      items={save.letters}
      selected={session.in_hand}
      on.select={session.take_in_hand(value.number)}
    >
      view label(open) {
        <small class="number-line">
          <span class="request-number">"No. {shown_number(open.number)}"</span>
          <span class="fee">"Pays {in_words(fee(open.number))}"</span>
        </small>
        <strong class="collector">{open.request.collector}</strong>
        for i, wish in open.request.wishes() key i { <span class="wish">{wish.phrase()}</span> }
      }
    </tabs.Tabs>
    <tabs.Panel id="letters"><Letter/></tabs.Panel>
  </section>
}
