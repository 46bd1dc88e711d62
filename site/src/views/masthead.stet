import icons { Icon }
import ../actions
import ../save
import ./guide { Guide }

pub view Masthead() {
  var is_guide_open = false

  <header class="masthead">
    <hgroup>
      <h1>
        "Beetles of " <span class="by-day">"Two "</span><span class="by-night">"Lights"</span>
      </h1>
      <p>"Breed your way to one that is green at the window and red by candle."</p>
    </hgroup>
    <div class="row">
      <small>"{save.current.broods.with_noun("brood", "broods")} raised"</small>
      <button class="ghost small" on.click={@is_guide_open = true}>
        <Icon name={icons.book_open}/>"Field guide"
      </button>
      <button class="ghost small" on.click={actions.start_over()}>"Start over"</button>
    </div>
  </header>
  if save.is_unreadable {
    <p class="alert warning" role="alert">
      "Your saved game couldn't be read, so this is a new one."
    </p>
  }
  if @is_guide_open { <Guide on.close={@is_guide_open = false}/> }
}
