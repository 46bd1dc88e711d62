# Beetles of Two Lights

This is a browser game about breeding beetles that have no pigment. A shell's color comes from stacks of clear layers, so it changes with the lamp and the angle. Collectors write to ask for a beetle that has one color in one light and another in a second. The fourth wants the beetle of the title, which is green at the window and red by candle. After the tenth, the letters go on for ever, and ask for rarer changes.

## Starting a game

The page is written in Stet. With Stet and Node 22.15 or later installed, run this in the project's folder, and open http://127.0.0.1:8080.

    stet run --watch

You begin with four beetles and 5 guineas. The first letter asks for green at the window and gold by candle, and it says "Yes, Beryl is green." and "No, Beryl is orange." Try these presses.

| Press | The page then says |
|-|-|
| **Hint** | Breed toward the dashed spectrum, which is 9×164 · 9×188. |
| **Pair** on Beryl, and then on Amber | Beryl and Amber are paired. |
| **Lay eggs** | The larvae of Beryl and Amber are hungry. |
| **Feed** | Child of Beryl and Amber, raised on oak |

You now have six young adults. The game is saved in the browser after every move.

## How to play

A beetle's **record** is what it passes on to its children. The record 9×164 · 9×188 means an outer stack of 9 layers, each 164 nanometers thick, and an inner stack of 9 layers of 188. A **light** is one of six lamps and a tilt. Each letter makes a **request** for two colors under two lights, and a **winner** is a beetle that meets any open request.

1. Choose one of the three letters on the desk to have in hand. **Hint** shows a record that would meet it.
2. Press **Pair** on two beetles, and then **Lay eggs**. You can also **Catch a wild one** to breed from.
3. Choose a leaf, and **Feed** the larvae. The leaf stretches their own layers: lichen by −4%, fern by −2%, **oak** not at all, clover by 2% and fig by 4%. For 2 guineas, the **loupe** first shows what each leaf would give. If you chose wrongly, **Take back the meal** for 1.
4. Click any adult to put it on the bench, where you can try the lamps and drag to tilt it. With a finger, start the drag sideways, since a swipe up or down scrolls the page and leaves the tilt as it was.
5. **Keep** or pair the promising young, since the rest fly off when the next eggs are laid. The **cabinet** holds 24, and **Release** makes room.
6. **Offer** a winner. The collector keeps it, pays a fee, and sends a **gift**, which is a beetle that gives you a start on the newest letter. The winner goes in your **album**, from which you can hire it as a parent for 3 guineas a brood.

Some smaller rules may surprise you.

- A hint stays with the letter that it was asked for, so it doesn't spoil another.
- You can press something that you can't afford, and the page says why it refuses.
- When a meal is taken back, even the adults that you kept are larvae again. Oak is selected, and the next adults have new names. If a delivered or released adult is in the way, the page names it.
- **Undo** brings back a released beetle for ten seconds, or until the next release or a reload. If the cabinet is full by then, the beetle waits at **Bring back**, at the top of the cabinet, and a release scrolls back to it. Closing that notice, as it warns, or reloading lets the beetle go.

## What is proved, and what is only tested

    stet prove          # proves the claims
    stet test           # runs the tests, of which the page's need Chromium
    stet test --scripts # also checks the focus, mouse buttons, high contrast and a graphics restart
    stet release        # writes the site to site/dist

A proof covers every input, and a test covers only the cases that it tries. The proofs are about what each move does to one game. Start over isn't a move, since it begins another game. They stop at floating point, so they take a shell's computed colors as right.

The page itself is only tested: that each button makes the right move, that the letters, records, prices, forecasts and refusals shown are the game's, and that saving and play in two tabs work.

### Every color of a beetle is computed from its layers, the lamp and the viewing angle

No color is stored. Whatever draws or judges a beetle goes through `sight.shine`, which takes just those three things. Shadows and highlights darken or pale that color, and add no hue.

- Proved: every screen color gets the right one of the collectors' ten words, with every border exact. A color is called red, green or blue only if that's its strongest channel, and by the word for a mix of two only if the third is its weakest.
- Only tested: the optics agree with textbook formulas and with a second, slower method, and the color with the light that's reflected. The window, candle and sodium have their known colors. Dusk, firefly and mercury are held to their descriptions and to fixed values.
- Only tested: at each whole degree from 0° to 70°, a shell is drawn in exactly the color that's judged, before shading. Every part of the body is a shade of the color for its own angle, give or take its grooves and pits. The tests read back the bodies, limbs, swatches, spectra and hints. A color's dot lands in the solid part of the wheel for its word, to within a pixel.

### Diet never changes the records that are passed on

- Proved: with the same luck, two parents have the same larvae whatever they were raised on. Each of a child's stacks is within 2 layers and 8 nm of its mother's, its father's or their average.
- Proved: feeding gives the adults exactly the records that they had as larvae and the leaf that was chosen, and changes no beetle in the cabinet. A leaf adds or removes no layer, and stretches each by exactly its own percentage.
- Only tested: how often a stack comes from each parent.

### A collector accepts a beetle only when it meets the request under both named lights

- Proved: an offer succeeds exactly when the letter that you saw is still open, you have that beetle, and its grown shell has the wanted color under each light. No other move delivers a beetle.
- Proved: the beetle that you offered leaves, one gift arrives, and your other beetles stay as they were, in the same order.
- Proved: after every move, the three lowest-numbered unanswered requests are open, and none has been answered twice. An offer answers only the number that it was made for. This is also checked when a save is read.
- Checked on every call: a gift meets none of the three open letters. That such a gift can be found is only tested.
- Only tested: the page follows the letter in hand, each tab has its own, and the bench's lamps don't sway the collector.

### Every request can be met, and after the tenth they get rarer

A request's share is the part of all possible records that meet it on oak. It's between 1/200 and 1/100 for requests 11 to 20, and between 1/400 and 1/200 for 21 to 30. From the 31st it's at most 1/400, and 121 such requests go round.

- Proved: every request after the tenth is met by its hint on oak. For the first ten, that's only tested.
- Only tested, on letters 11 to 300: the shares hold on 20,000 records, and at most 1 wild beetle in 100 meets a request. Each asks for two different colors, and none for the same colors under the same lamps as any of the 100 before it, in either order, whatever the tilts. Each hint still works if either stack is 1 nm out, and shows each wanted color but black with a channel of at least 100.
- Only tested: in three trial games, a simple player who follows the hints meets each of the first ten requests within 20 broods, and each of the next 30 within 40.

### You pay only the shown price, for what you chose and got

Requests 1 to 10 pay 3 guineas, 11 to 20 pay 5, 21 to 30 pay 7, and later ones 9.

- Proved: the purse begins at 5, and is never negative. An accepted offer adds its fee, the loupe takes 2, taking back a meal takes 1, and laying eggs takes 3 for each hired parent. No other move changes it.
- Proved: a beetle that was paired as your own is never hired, and one in the album is never free. Hiring leaves the album as it was, and takes no place in the cabinet. That the page hires only from the album is only tested.

### The loupe never lies

- Proved: a loupe is sold exactly when the larvae that you saw are still there, it hasn't been bought for them, and you can afford it. It lasts until they're fed.
- Proved: each adult has exactly the two colors that were forecast for its leaf, whichever letter was in hand. Of the letters that are open at the meal, it meets just those that were forecast.

### Larvae eat only when you press Feed for them, and a meal can be taken back

- Proved: a meal is refused unless the larvae that it was chosen for are still there.
- Proved: a meal can be taken back exactly when it's still the latest, no eggs have been laid since, none of its adults has been delivered or is still released, and you can afford it.
- Proved: that restores the same larvae, with the loupe just if they had it, and counts one brood fewer. None of the meal's adults is left anywhere, and no other beetle is lost.
- Proved: the next adults have the same records and grown shells, in the same order, as if the new leaf had come first, whatever was played in between.
- Only tested: taking back asks nothing, is for the meal that you were looking at, and works across reloads and tabs. The adults leave the pair and the bench.
- Only tested: when larvae appear, the keyboard is on the chosen leaf. A repeated or held Enter or Space on Take back the meal feeds nothing, buys nothing and leaves the leaf. Nor does a second Enter feed them after Lay eggs, a toast, a dialog, a release or the loupe. A second click or tap is dropped for half a second.

### No beetle is lost, copied or mixed up

- Proved: no two beetles share an id, and the cabinet never holds more than 24. A save that breaks either rule is reported as unreadable. Within one game, a new beetle never takes the id of one that has gone.
- Proved: a refused move changes nothing. The claims say exactly when breeding, keeping, releasing and catching are allowed, and each adds or removes just the beetles that it's about.
- Proved: a released beetle can come back exactly when it's the same game, the beetle isn't in it already, and there's room. Undo's waiting, and its working just once, are only tested.
- Proved: Lay eggs lets a winner or a gift fly off only if it's on a list of beetles to give up, which is empty unless you answered yes to a question. If any other would go, no eggs are laid, and the refusal lists exactly those, unless something else is in the way too. Paired beetles stay, and the other young fly off without a question.
- Only tested: that list holds just the beetles that the question named. Declining leaves the pair chosen, and the page says why if it lays nothing after you agree.

### No beetle of an erased game comes into a later one, from any tab

Each game has a serial, which is its count of Start overs and a number that's drawn at its first move.

- Proved: Start over erases the game only after you confirm. The compiler checks that nothing else writes to the save, apart from the nine functions in `actions` that make the moves.
- Proved: no move changes the count, and the next game's is higher. A beetle that was released from one game is refused by every game with a higher count.
- Only tested: Start over saves that next game, and a beetle can't join the game that follows a cleared or unreadable save. That rests on the drawn number, which two games share one time in a billion.
- Only tested: a press in a tab that hasn't heard of Start over is refused. Once the tab hears, however late, it drops its Undo, its waiting beetles, and its pair, hint, question and thanks.

### Earlier saves still open, and the album keeps its labels

This is the page's fifth edition. Editions 1 and 2 saved in the browser under the key `beetles`, 3 under `beetle-trade`, and 4 under `beetle-meals`. This one plays the game under the newest key that has one, and writes only `beetle-serials`.

Edition 1 had other requests after the tenth, which are called the old letters. A game from it keeps those that it had been sent. The new ones begin with its next, and may repeat them.

- Proved: no move changes an album entry's beetle, number or place, or which of a game's letters are old ones. An old letter's hint meets it on oak.
- Proved: once a save from edition 1 or 2 has been read, carrying it over keeps its beetles, larvae and album. Its desk has the next three numbers, and its purse is 5 plus its album's fees.
- Only tested: a save from edition 1 or 2 keeps its open letter and hint, and a later one keeps all that it has. A save knows a letter only by its number, so the first 300 of each kind are pinned.
- Only tested: once this edition has saved or started over, no earlier one can change the game or bring its own back. The tests play an earlier edition by writing to its key.

### The page can be seen and reached

All of this is only tested.

- A beetle can be tilted by the left mouse button, a finger or the slider, and the keyboard's focus can be seen.
- No control is out of reach, with up to three beetles at Bring back, in windows from 320×568 and 640×320 to 1280×900.
- In high contrast, dark or light, each swatch keeps its color and has an edge, and the bench's stacks can be seen.
- The cards' beetles are painted one to a frame, and those in view never wait for those that aren't. After the browser's graphics restart, every picture comes back by itself, and those in view are painted together, within 10 seconds.

## Known limits

- Stet's pages are experimental, and this one has been tried only in Chromium.
- A killed browser may lose the last minute of play. If two tabs save within a few milliseconds, one's move may be lost, along with its fee or price, whatever is proved of it.
- A second tap after half a second counts for the button that's there by then, which on a phone may be Feed.
- The hint's dashes are faint in light high contrast.
- The album's labels and spectra are all made as the page loads, so a long album slows that down.
- An earlier edition's Start over gives no serial. Until this edition has saved, that can leave a pair or a hint chosen here.
- Once this edition has saved, play in a tab that still has an earlier one is dropped, with no notice. If this edition's save is cleared, the earlier game comes back.
- A meal that was fed before edition 4 can't be taken back.
- If edition 1 saved over a game from edition 2, the save no longer says where the new letters began. The page guesses the first album beetle that meets its new letter and not its old one, so an earlier beetle that meets both is shown under the old letter. That guess is only tested.

## How the colors are modeled

- A layer is a dense film (refractive index 1.58) on an airy one (1.42), so a stack reflects light about three times as long as its layers are thick. The shell's own surface reflects nothing.
- Light comes from all around, so tilting never loses the reflection. The eye adjusts to a lamp's brightness, but not to its color. Dusk, firefly and mercury are sketches of the real spectra, and not measurements.
- A collector judges the top of the back. The lamps, the eye's table and the borders between the ten words, including 74°, 194° and 339°, must stay as they are, so that no beetle changes color.
- Two things only approximate the optics, and nothing is judged by them. Between whole degrees, a color is a blend of its neighbors. Legs and antennae have the face-on color in the middle and a slanting one at the edge, whatever the tilt.
- The cloth, the color wheels and the rest of the page have ordinary colors, and larvae are drawn in outline.

## The code

The page is in site/src, and starts at app.stet. Its rules have no vars or views.

| Job | Where it's done |
|-|-|
| Breeding | `layers`, `heredity` and `beetle` |
| Color | `spectrum`, `optics`, `lamps`, `observer`, `sight` and `hues` |
| Letters and trade | `requests`, `collectors`, `rarities`, `old_letters`, `gifts`, `guineas` and `loupe` |
| A game and the rules that it keeps | `game`, with `roster` for ids and `serial` for telling games apart |
| The moves and their proofs | game/moves.stet, game/specs.stet and game/stories.stet, which are parts of `game` |
| Saves from editions 1 and 2 | `deskless_game` and game/carrying_over.stet |
| Finding and changing the saved game | `save`, which lists the editions |
| What a tab has chosen | `session` |
| What each press does, and the words for a refusal | `actions` and `wording` |
| Markup and canvases | views/ and drawing/ |

Tests lie beside the code. A test states its game with `game_with`, from game.fakes, and the other shared helpers are in testing/. The scripts in the project's test/ drive Chromium where a page test can't. scout/ is the search that found the table of rare requests, since measuring a share as a letter opens would stall the page.

The page uses Stet's look, icons, dialogs, toasts, tabs and gestures. It leaves extra/data_table, since the cabinet is a tray of pictures with no columns, and widgets/tooltips, since every control is named in words. Bring back isn't a toast, since one that stays would cover the buttons that make room.
