// The beetles that collectors have accepted, and the thanks for the latest.
import widgets/dialog
import ../beetle { Beetle }
import ../collectors
import ../drawing/plot { Plot }
import ../guineas { fee, hire_price, in_words }
import ../lamps { Light }
import ../requests { Request, shown_number }
import ../save
import ../session
import ./card { PairButton, TwoLights, summary }

pub view Album() {
  if save.current.album.is_empty() { return }
  <section class="album" aria-label="Album">
    <header>
      <h2>"Album"</h2>
      <small>
        "These live with their collectors now. Hiring one as a parent costs {in_words(hire_price)} a brood."
      </small>
    </header>
    <ul class="jewels">
      for entry in save.current.album { <Entry number={entry.number} beetle={entry.beetle}/> }
    </ul>
  </section>
}

view Entry(number: Size, beetle: Beetle) {
  live request = collectors.request_in_save(number, save.old_letter_count)

  <li class="jewel">
    <TwoLights beetle={beetle} request={@request} scale={:small}/>
    <Plot name={beetle.name()} shell={beetle.shell()} light={Light { lamp: :window }}/>
    <div class="label">
      <span class="request-number">"Request {shown_number(number)}"</span>
      <h3>{@request.collector}</h3>
      <small class="feat">{feat(beetle, @request)}</small>
      <small class="record">{summary(beetle.record)}</small>
    </div>
    <div class="moves"><PairButton name={beetle.name()} parent={:hired(beetle)}/></div>
  </li>
}

fn feat(beetle: Beetle, request: Request) -> Text {
  "{beetle.name()} is {request.first.phrase()}, and {request.second.phrase()}."
}

pub view Thanks() {
  sale = session.sale else return
  request = sale.answered.request
  is_finale = request == collectors.written.last()

  <dialog.AlertDialog class="thanks" aria-label="Accepted" on.close={session.read_next_letter()}>
    <h2>{request.thanks}</h2>
    <TwoLights beetle={sale.beetle} request={request} scale={:large}/>
    <p class="words">{feat(sale.beetle, request)}</p>
    <p>
      "You are paid {in_words(fee(sale.answered.number))}, and sent {sale.gift.name()}, whose inner "
      "layers may suit request {shown_number(sale.arrived.number)}, which has just arrived."
      if is_finale {
        " The letters will keep coming for as long as you answer them."
      }
    </p>
    <button class="primary" on.click={session.read_next_letter()}>"Open the next letter"</button>
  </dialog.AlertDialog>
}
