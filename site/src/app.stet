import ./drawing/specimen { Specimen }
import ./game { Game }
import ./lamps { Light }

view Page() {
  <main>
    for beetle in Game().cabinet {
      <Specimen beetle={beetle} light={Light { lamp: :window }} size={420}/>
      <Specimen beetle={beetle} light={Light { lamp: :candle }} size={420}/>
      <Specimen beetle={beetle} light={Light { lamp: :window, tilt: 50 }} size={420}/>
    }
  </main>
}
