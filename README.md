# Beetles of Two Lights

A game about breeding beetles that have no pigment. Each shell is two stacks of clear layers, and its color is worked out by thin-film optics. Ten collectors ask for ever stranger changes of color, and the fourth wants the beetle of the title: green at the window and red by candle. After the tenth, the page invents more.

1. Read the collector's letter. **Hint** draws a spectrum that would do.
2. Press **Pair** on two beetles, **Lay eggs**, and choose a leaf to **Feed** the larvae.
3. Click any adult to put it on the bench. Drag to tilt it, and try the six lamps. With a finger, start the drag sideways, since a swipe up or down scrolls the page.
4. **Keep** or pair the promising young, since the rest fly off when the next eggs are laid. The cabinet holds 24.
5. **Offer** a beetle that has both colors. The collector keeps it, and sends you another.

The game is saved in the browser. The page is written in Stet, whose pages are experimental, and it has been tried only in Chromium.

    stet run --watch    # serves the page, and needs Node 22.15 or later
    stet test           # runs the tests, of which the page's need Chromium
    test/focus.py       # checks that the focus can be seen, as `stet test --scripts` does too
    stet prove          # proves the claims
    stet release        # writes the site to site/dist

## Questions for the owner

1. **Should requests go on getting stranger after the tenth?** Each invented one is the most startling of a dozen ideas, but they don't build up. The 32nd letter repeats an earlier one, and 38% of wild beetles meet the 16th. Picking rarer ones would relabel saved albums, which keep only a request's number.
2. **Should a beetle be harder to lose?** Undo lasts for ten seconds, or until the next release or a reload. Lay eggs doesn't ask before the young fly off, even if one meets the request, or is a gift that found the cabinet full. The page could ask first.
3. **Should the save outlast a browser that's killed?** That can now lose the last minute of play. Stet has a safer storage area, but saved games would have to be moved there.
4. **Is the drawing near enough to "computed from the viewing angle"?** Limbs ignore the tilt. Between whole degrees a shell is a blend, and on an extreme one under mercury its weak channel was 74 levels off. A finer table would make every beetle slower to draw. Nothing is judged by either.
5. **Should the judged colors be refined?** Dusk, firefly and mercury are sketches, and the CIE table hasn't been checked against a published copy. Sodium is a narrow band, though the bench calls it one wavelength. Three borders (74°, 194° and 339°) are a degree lower than the table in hues.stet suggests. Changing any of these would change which beetles are accepted.

## The rules that it keeps

**Every color of a beetle is computed from its layers, the lamp and the viewing angle.** No color is stored. Whatever draws or judges a beetle goes through `sight.shine`, which takes just those three things. Shadows and highlights darken or pale that color, and add no hue of their own.

- Proved: which of the ten words each screen color gets, with every border exact. A color is called red, green or blue only if that's its strongest channel, and by the word for a mix of two only if the third is its weakest.
- Only tested: working out the color, since the proofs stop at floating point. On generated shells, the optics are compared with a second, slower method, and the color with the light that's reflected. The optics are also compared with textbook formulas.
- Only tested: each lamp's spectrum. The window, candle and sodium are compared with their known colors too. Dusk, firefly and mercury are held to their descriptions and to fixed values, which aren't measurements.
- Only tested: all that's drawn. At each tilt from 0° to 70°, a shell's color before shading is exactly the one that's judged. Between whole degrees it's a blend of two such colors, which only approximates the optics. Every part of the body is a shade of the color for its own angle, give or take its grooves and pits. Page tests read back the body wherever it's shown, the legs and antennae, the swatch, the wheels' dots, the spectra and the hint.

**Diet never changes the layer records that are passed to offspring.**

- Proved: with the same luck, two parents have the same larvae whatever they were raised on. Feeding gives adults exactly the records that they had as larvae and the diet that was chosen, and changes no beetle in the cabinet. A meal is refused unless the larvae that it was chosen for are still there.
- Proved: a diet adds or removes no layer, and changes each thickness by exactly −4%, −2%, 0, 2% or 4%, from lichen to fig. Each of a child's stacks is within 2 layers and 8 nm of its mother's, its father's or their average.
- Only tested: that the page breeds the pair and feeds the leaf that you chose, that it shows those records and stretches, and how often a stack comes from each parent.

**A collector accepts a beetle only when it meets the request under both named lights.**

- Proved: an offer succeeds exactly when you have that beetle and its grown shell has the wanted hue under each of the two lights. A refused offer changes nothing, and no other move delivers a beetle. Working out the hue is only tested, as above.
- Proved: the beetle that's accepted is the one that you offered. It leaves, one gift arrives, and all your other beetles stay as they were, in the same order.
- Checked on every call: a gift doesn't already meet the next request. That such a gift can be found is only tested.
- Proved: for every invented request, there's a record that meets it on oak. That doesn't say how long it takes to breed.
- Only tested: that the letter shows the request that's judged, and that the bench's lamps don't sway it. Each written request has a record that meets it, and the first 30 requests each ask for two different hues. A color's dot lands in the part of the wheel that's solid for its word, to within a pixel. In three trial games a simple player meets each written request within 20 broods.

**No beetle is lost, copied or mixed up.**

- Proved: no two beetles share an id, and the cabinet never holds more than 24. Both are also checked when a save is read, and one that breaks them is reported as unreadable.
- Proved: exactly when breeding, feeding, keeping, releasing, undoing a release and catching are allowed, and that a refused move changes nothing. Each adds to the cabinet, or takes from it, just the beetles that it's about. A new beetle never takes the id of one that has gone.
- Proved: Start over erases the game only after you confirm. The compiler checks that nothing else writes to the save, apart from the six functions in `session` that make the moves.
- Only tested: that those functions make the right move, that an Undo waits for room, saving, playing in two tabs, tilting by mouse, finger and slider, and that the keyboard's focus can be seen.

## What was decided

- A layer is a dense film (refractive index 1.58) on an airy one (1.42), so a stack reflects about three times its layers' thickness. The shell's own surface reflects nothing.
- Light comes from all around, so tilting changes the color and never loses the reflection. The eye adjusts to a lamp's brightness, but not to its color. Dusk, firefly and mercury are sketches of the real spectra.
- A named light is a lamp and a tilt. A collector judges the top of the back, and has ten words for colors, which hues.stet defines.
- Legs and antennae are round, so they're drawn with the face-on color in the middle and a slanting one at the edge, whatever the tilt.
- An Undo that finds the cabinet full becomes **Bring back**, which waits while you make room.
- A drag that the browser cancels, as it does when a swipe turns out to be a scroll, is undone.
- The first rule is taken to be about beetles. The cloth behind them, the color wheels and the rest of the page have ordinary colors, and larvae are drawn in outline.

## The code

In site/src, the rules have no vars or views: `layers`, `heredity`, `beetle` and `game` for breeding, `spectrum`, `optics`, `lamps`, `observer`, `sight` and `hues` for color, and `requests` and `collectors` for the letters. `session` holds the saved game, `drawing/` paints the canvases, and `views/` has the markup.

The page uses Stet's look, icons, dialogs, toasts, tooltips and gestures. It leaves extra/data_table, since the cabinet is a tray of pictures with no columns, and widgets/tabs, since the letter, nursery and cabinet are meant to be seen together.
