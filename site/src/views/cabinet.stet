import icons { Icon }
import ../actions
import ../game { Released }
import ../roster { cabinet_places }
import ../save
import ../session
import ./card { Card }

pub view Cabinet() {
  fn release(id: Int) {
    actions.release(id)
    if not session.waiting.is_empty() { Window.scroll_into_view("waiting") }
  }

  <section class="cabinet" aria-label="Cabinet" tabindex="-1">
    <header>
      <h2>"Cabinet"</h2>
      <small>"{save.current.cabinet.size} of {cabinet_places} places"</small>
      <button class="small" on.click={actions.catch_wild()}>
        <Icon name={icons.bug}/>"Catch a wild one"
      </button>
    </header>
    if not session.waiting.is_empty() {
      <div id="waiting" class="waiting">
        for released in session.waiting key released.beetle.id { <Waiting released={released}/> }
      </div>
    }
    <ul class="jewels">
      for beetle in save.current.cabinet {
        <Card beetle={beetle}>
          <button
            class="ghost small"
            aria-label="Release {beetle.name()}"
            on.click={release(beetle.id)}
          >
            "Release"
          </button>
        </Card>
      }
    </ul>
  </section>
}

// This lasts, so it's part of the page. A toast would cover the buttons that make room.
view Waiting(released: Released) {
  live name = released.beetle.name()
  live notice: HtmlName = "waiting-{released.beetle.id}"

  <div class="alert warning">
    <p id={@notice}>
      if save.current.has_room() {
        "There's room in the cabinet now. "
      } else {
        "There isn't room in the cabinet. Release a beetle first. "
      }
      "Closing this notice lets {@name} go for good."
    </p>
    <button class="small" autofocus aria-describedby={@notice} on.click={actions.recall(released)}>
      "Bring back {@name}"
    </button>
    <button
      class="ghost small icon"
      aria-label="Dismiss"
      aria-describedby={@notice}
      on.click={session.stop_waiting(released)}
    >
      <Icon name={icons.x}/>
    </button>
  </div>
}
