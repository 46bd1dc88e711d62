import widgets/toasts
import ./views/album { Album, Thanks }
import ./views/bench { Bench }
import ./views/cabinet { Cabinet }
import ./views/letter { Letter }
import ./views/nursery { Nursery }

view Page() {
  <div class="page dark">
    <header class="masthead">
      <hgroup>
        <h1>
          "Beetles of " <span class="by-day">"Two"</span> " " <span class="by-night">"Lights"</span>
        </h1>
        <p>"Breed one that is green at the window and red by candle."</p>
      </hgroup>
    </header>
    <main>
      <Bench/>
      <div class="room">
        <Letter/>
        <Nursery/>
        <Cabinet/>
        <Album/>
      </div>
    </main>
    <Thanks/>
    <toasts.ToastList/>
  </div>
}
