import ../game { cabinet_places }
import ../session
import ./card { Card }

pub view Cabinet() {
  <section class="cabinet" aria-label="Cabinet" tabindex="-1">
    <header>
      <h2>"Cabinet"</h2>
      <small>"{session.current.cabinet.size} of {cabinet_places} places"</small>
    </header>
    <ul class="jewels">
      for beetle in session.current.cabinet { <Card beetle={beetle}/> }
    </ul>
  </section>
}
