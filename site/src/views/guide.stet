import widgets/dialog
import ../guineas { fee, hire_price, in_words, loupe_price, opening_purse, take_back_price }

pub view Guide(on.close) {
  <dialog.Dialog class="guide" aria-label="Field guide" on.close={on.close()}>
    <h2 tabindex="-1" autofocus>"Field guide"</h2>
    <h3>"Color without pigment"</h3>
    <p>
      "A shell has two stacks of clear layers. A label such as 10×172 means ten layers, each 172 "
      "nanometers thick. A stack reflects light about three times as long as its layers are thick: "
      "155 is blue, 175 is green and 215 is red. More layers make a taller, narrower peak."
    </p>
    <h3>"Why the color changes"</h3>
    <p>
      "The curve under a beetle is what its shell can reflect, and the rainbow is lit where the lamp "
      "has light to give. A shell with two peaks shows whichever the lamp favors. Tilting slides "
      "every peak toward blue."
    </p>
    <h3>"Breeding and feeding"</h3>
    <p>
      "A child takes its outer stack from one parent or from a blend of both, with a small drift, and "
      "its inner stack likewise. A larva's diet stretches or shrinks its own layers by up to 4%, "
      "and is never passed on."
    </p>
    <h3>"Collectors"</h3>
    <p>
      "A collector looks at the top of the back, under both of the lights in the letter. On each "
      "color wheel, your beetle is the dot, and has to land in the solid part. They keep what they "
      "accept, so breed from a good beetle before you part with it."
    </p>
    <h3>"The desk"</h3>
    <p>
      "Three letters are open at once, and you can answer them in any order. The bench, the cards, the "
      "hint and Offer all follow the one in hand. A winner is a beetle that meets any of the three. "
      "Each answer brings a new letter, and a gift that's a start on it."
    </p>
    <h3>"Guineas"</h3>
    <p>
      "You begin with {in_words(opening_purse)}. Requests 1 to 10 pay {fee(0)}, 11 to 20 pay {fee(10)}, "
      "21 to 30 pay {fee(20)}, and later ones {fee(30)}. Only three things cost anything. The loupe costs "
      "{loupe_price} for one brood, and shows the colors that each larva would have on each leaf. Hiring "
      "a beetle from the album as a parent costs {hire_price}, which you pay when the eggs are laid. "
      "Taking back a meal costs {take_back_price}, and lets you feed the same larvae another leaf. You "
      "can do that until the next eggs are laid, unless one of the adults has been delivered or released."
    </p>
    <button class="primary" on.click={on.close()}>"Back to the beetles"</button>
  </dialog.Dialog>
}
