import widgets/dialog

pub view Guide(on.close) {
  <dialog.Dialog class="guide" aria-label="Field guide" on.close={on.close()}>
    <h2 tabindex="-1" autofocus>"Field guide"</h2>
    <h3>"Color without pigment"</h3>
    <p>
      "A shell has two stacks of clear layers. A label such as 10×172 means ten layers, each 172 "
      "nanometers thick. A stack reflects light about three times as long as its layers are thick: "
      "155 is blue, 175 is green and 215 is red. More layers make a taller, narrower peak."
    </p>
    <h3>"Why the color changes"</h3>
    <p>
      "The curve under a beetle is what its shell can reflect, and the rainbow is lit where the lamp "
      "has light to give. A shell with two peaks shows whichever the lamp favors. Tilting slides "
      "every peak toward blue."
    </p>
    <h3>"Breeding and feeding"</h3>
    <p>
      "A child takes its outer stack from one parent or from a blend of both, with a small drift, and "
      "its inner stack likewise. A larva's diet stretches or shrinks its own layers by up to 4%, "
      "and is never passed on."
    </p>
    <h3>"Collectors"</h3>
    <p>
      "A collector looks at the top of the back, under both of the lights in the letter. On each "
      "color wheel, your beetle is the dot, and has to land in the solid part. They keep what they "
      "accept, so breed from a good beetle before you part with it."
    </p>
    <button class="primary" on.click={on.close()}>"Back to the beetles"</button>
  </dialog.Dialog>
}
