import widgets/dialog
import widgets/toasts
import ./save
import ./session
import ./views/album { Album, Thanks }
import ./views/bench { Bench }
import ./views/cabinet { Cabinet }
import ./views/desk { Desk }
import ./views/masthead { Masthead }
import ./views/nursery { Nursery }

claim before save.erase() { dialog.confirm returned true }

claim before session.lay_eggs(_, _, given_up) {
  given_up.is_empty() or dialog.confirm returned true
}

// Only the moves and Start over write to the saved game.
claim never uses Storage.set except [
  session.lay_eggs,
  session.buy_loupe,
  session.feed,
  session.take_back,
  session.keep,
  session.release,
  session.recall,
  session.catch_wild,
  session.offer,
  save.erase,
]

view Page() {
  <div class="page dark">
    <Masthead/>
    <main>
      <Desk/>
      <Bench/>
      <div class="room">
        <Nursery/>
        <Cabinet/>
        <Album/>
      </div>
    </main>
    <Thanks/>
    <dialog.ConfirmDialog/>
    <toasts.ToastList/>
  </div>
}
