import widgets/dialog
import widgets/toasts
import ./actions
import ./save
import ./views/album { Album, Thanks }
import ./views/bench { Bench }
import ./views/cabinet { Cabinet }
import ./views/desk { Desk }
import ./views/masthead { Masthead }
import ./views/nursery { Nursery }

claim before save.erase() { dialog.confirm returned true }

claim before actions.lay_eggs(_, _, given_up) {
  given_up.is_empty() or dialog.confirm returned true
}

// Only the moves and Start over write to the saved game.
claim never uses Storage.set except [
  actions.lay_eggs,
  actions.buy_loupe,
  actions.feed,
  actions.take_back,
  actions.keep,
  actions.release,
  actions.recall,
  actions.catch_wild,
  actions.offer,
  save.erase,
]

view Page() {
  <div class="page dark">
    <Masthead/>
    <main>
      <Desk/>
      <Bench/>
      <div class="room">
        <Nursery/>
        <Cabinet/>
        <Album/>
      </div>
    </main>
    <Thanks/>
    <dialog.ConfirmDialog/>
    <toasts.ToastList/>
  </div>
}
