import icons { Icon }
import ../game { cabinet_places }
import ../session
import ./card { Card }

pub view Cabinet() {
  <section class="cabinet" aria-label="Cabinet" tabindex="-1">
    <header>
      <h2>"Cabinet"</h2>
      <small>"{session.current.cabinet.size} of {cabinet_places} places"</small>
      <button class="small" on.click={session.catch_wild()}>
        <Icon name={icons.bug}/>"Catch a wild one"
      </button>
    </header>
    <ul class="jewels">
      for beetle in session.current.cabinet {
        <Card beetle={beetle}>
          <button
            class="ghost small"
            aria-label="Release {beetle.name()}"
            on.click={session.release(beetle.id)}
          >
            "Release"
          </button>
        </Card>
      }
    </ul>
  </section>
}
