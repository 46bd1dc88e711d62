# Beetles of Two Lights

A game about breeding beetles that have no pigment. Each shell is two stacks of clear layers, and its color is worked out by thin-film optics. Ten collectors ask for ever stranger changes of color, and the fourth wants the beetle of the title: green at the window and red by candle. After the tenth, the letters go on for ever, and ask for rarer changes.

1. Choose one of the three letters on the desk to have in hand. **Hint** draws a spectrum that would do.
2. Press **Pair** on two beetles, **Lay eggs**, and choose a leaf to **Feed** the larvae. A parent from the album costs 3 guineas, and for 2 the loupe shows what each leaf would give. If it was the wrong leaf, **Take back the meal** for 1.
3. Click any adult to put it on the bench. Drag to tilt it, and try the six lamps. With a finger, start the drag sideways, since a swipe up or down scrolls the page.
4. **Keep** or pair the promising young, since the rest fly off when the next eggs are laid. You're asked first if that would lose a winner or a gift. The cabinet holds 24.
5. **Offer** a beetle that has both colors. The collector keeps it, pays a fee, and sends you another.

The game is saved in the browser. A killed browser may lose the last minute of play. If two tabs save within a few milliseconds, one's move may be lost, along with its fee or price. The page is written in Stet, whose pages are experimental, and it has been tried only in Chromium.

    stet run --watch    # serves the page, and needs Node 22.15 or later
    stet test           # runs the tests, of which the page's need Chromium
    stet test --scripts # also checks the focus, high contrast and a restart of the graphics
    stet prove          # proves the claims
    stet release        # writes the site to site/dist

## The rules that it keeps

The proofs are about what each move does to one game. Start over isn't a move, since it begins another game. Three things that the rules rely on are only tested:

- Working out a color from a shell, since the proofs stop at floating point. So a proof that a beetle meets a request takes its computed colors as right.
- The page itself: that a button makes the right move, and that what's shown is what the game holds.
- Saving, and playing in two tabs. A move can be lost as described above, whatever is proved of it.

**Every color of a beetle is computed from its layers, the lamp and the viewing angle.** No color is stored. Whatever draws or judges a beetle goes through `sight.shine`, which takes just those three things. Shadows and highlights darken or pale that color, and add no hue of their own.

- Proved: which of the ten words each screen color gets, with every border exact. A color is called red, green or blue only if that's its strongest channel, and by the word for a mix of two only if the third is its weakest.
- Only tested: working out the color. On generated shells, the optics are compared with a second, slower method, and the color with the light that's reflected. The optics are also compared with textbook formulas.
- Only tested: each lamp's spectrum. The window, candle and sodium are compared with their known colors too. Dusk, firefly and mercury are held to their descriptions and to fixed values, which aren't measurements.
- Only tested: all that's drawn. At each tilt from 0° to 70°, a shell's color before shading is exactly the one that's judged. Between whole degrees it's a blend of two such colors, which only approximates the optics. Every part of the body is a shade of the color for its own angle, give or take its grooves and pits. Page tests read back the body wherever it's shown, the legs and antennae, the swatch, the wheels' dots, the spectra and the hint.
- Only tested: after the browser's graphics restart, every picture comes back by itself, and those in view within 10 seconds.
- Only tested: in high contrast, dark or light, each swatch keeps its color and has an edge, and the bench's stacks can be seen.

**Diet never changes the layer records that are passed to offspring.**

- Proved: with the same luck, two parents have the same larvae whatever they were raised on. Feeding gives adults exactly the records that they had as larvae and the diet that was chosen, and changes no beetle in the cabinet. A meal is refused unless the larvae that it was chosen for are still there.
- Proved: a diet adds or removes no layer, and changes each thickness by exactly −4%, −2%, 0, 2% or 4%, from lichen to fig. Each of a child's stacks is within 2 layers and 8 nm of its mother's, its father's or their average.
- Only tested: that the page breeds the pair and feeds the leaf that you chose, that it shows those records and stretches, and how often a stack comes from each parent.

**A collector accepts a beetle only when it meets the request under both named lights.**

- Proved: an offer succeeds exactly when the letter that you saw is still open, you have that beetle, and its grown shell has the wanted hue under each of the two lights. A refused offer changes nothing, and no other move delivers a beetle.
- Proved: the beetle that's accepted is the one that you offered. It leaves, one gift arrives, and all your other beetles stay as they were, in the same order.
- Checked on every call: a gift meets none of the three open letters. That such a gift can be found is only tested.
- Only tested: that the letter shows the request that's judged, and that the bench's lamps don't sway it. A color's dot lands in the part of the wheel that's solid for its word, to within a pixel.

**Every request can be met, and after the tenth they get rarer, and then level off.** A request's *share* is the part of all possible records that meet it on oak. It's between 1/200 and 1/100 for requests 11 to 20, and between 1/400 and 1/200 for 21 to 30. From the 31st it's at most 1/400, and it levels off there: 121 such requests go round.

- Proved: every request after the tenth is met by its hint on oak.
- Only tested, on letters 11 to 300, which include every one that goes round: their shares, on 20,000 records, and that at most 1 wild beetle in 100 meets one. Each asks for two different colors, and none for the same colors under the same lamps as any of the 100 before it, in either order, whatever the tilts. Each hint still meets its request if either stack is 1 nm out, and shows each wanted color but black with a channel of at least 100.
- Only tested: each of the ten written requests is met by its hint. In three trial games, a simple player who follows the hints meets each of those within 20 broods, and each of requests 11 to 40 within 40.

**An album entry always shows the request that its beetle was accepted for.** The first version of the page had other letters after the tenth. A game that it saved keeps those in its album, and its open letter and hint. The rarer letters begin with its next, and may repeat its old ones.

- Proved: no move changes an entry's beetle, number or place, or which of a game's letters are old ones, and an old letter's hint meets it on oak.
- Only tested: that the album shows those letters and each beetle's record, and that the first 300 of each kind haven't changed. A save knows them only by number.
- One exception: if the first version of the page saved over the second version's game, the save no longer says where the new letters began. This page takes them to begin at the first album beetle that meets its new letter and not its old one. So an earlier beetle that meets both is shown under the old letter, even if it answered the new one. That guess is only tested.

**The three lowest-numbered unanswered requests are open, and each is answered at most once.**

- Proved: this holds after every move. It's also checked when a save is read. An accepted offer answers only the number that it was made for.
- Only tested: that the desk shows those letters, that the page follows the one in hand, and that each tab has its own.

**The purse is 5 guineas, plus one fee for each answered request, less the shown price of each thing that you chose and got. It's never negative.** Requests 1 to 10 pay 3, 11 to 20 pay 5, 21 to 30 pay 7, and later ones 9.

- Proved: the purse begins at 5, and is never negative. An accepted offer adds its fee, a loupe takes 2, taking back a meal takes 1, and laying eggs takes 3 for each hired parent. No other move changes it, and nor does one that's refused.
- Proved: a loupe is sold exactly when the larvae that you saw are still there, it hasn't been bought for them, and you can afford it. It lasts until they're fed, and comes back if that meal is taken back.
- Proved: a beetle that was paired as your own is never hired, and one in the album is never free. Hiring leaves the album as it was, and takes no place in the cabinet.
- Only tested: that the page shows those fees and prices, and that it pairs a beetle as hired only from the album.

**The loupe never lies.**

- Proved: each adult has exactly the two colors that were forecast for the leaf that it ate, whichever letter was in hand. Of the letters that are open at the meal, it meets just those whose numbers were forecast.
- Only tested: that the swatches, words, marks, numbers and counts show that forecast.

**After a meal is taken back, the next adults have just the records and colors that they'd have had if the new leaf had come first.**

- Proved: they have the same records and grown shells, in the same order, whatever was played in between.
- Proved: taking a meal back restores the same larvae, with the loupe just if they had it, and counts one brood fewer. None of that meal's adults is left in the nursery, the cabinet or the album, and no other beetle is lost.
- Only tested: that those adults leave the pair and the bench, that nothing is asked, and that the meal lasts across reloads and tabs.

**Each meal that's taken back costs exactly 1 guinea, and a refused press costs nothing.**

- Proved: taking a meal back costs 1, and a refused press changes nothing at all. It's allowed exactly when that meal is still the latest, no eggs have been laid since, none of its adults has been delivered or is still released, and you can afford it.
- Only tested: that the button shows its price, that a press is for the meal that you were looking at and never a later one, and that a refusal says why.

**Once this page has saved a game, no earlier page can change it.** It saves under the key `beetle-serials`. Until then it follows the first that it finds of `beetle-meals`, `beetle-trade` and `beetles`, and it never writes those. So from then on, play in a tab that still has an earlier page is dropped, with no notice.

- Proved: once a save from before the desk has been read, carrying it over keeps its beetles, larvae and album. Its desk has the next three numbers, and its purse is 5 plus its album's fees.
- Only tested: that no earlier page can change the game, and that an earlier page's game never comes back after a save or Start over. The tests play an earlier page by writing to its key.
- Only tested: reading an earlier save, that one from before the desk keeps its open letter and hint, and that one with a desk keeps all that it has.

**No beetle of an erased game ever comes into a later one, from any tab.** Each game has a serial, and Start over gives the next a higher one.

- Proved: no move changes a game's count of Start overs, and the next game's is higher. A beetle that was released from one game is refused by every game with a higher count.
- Only tested: that Start over saves that next game, and that a beetle can't join the game that follows a cleared or unreadable save. That rests on a number that's drawn at a game's first move, which two games share one time in a billion.
- Only tested: a press in a tab that hasn't yet heard of Start over is refused, and changes nothing. Once the tab hears, however late, it drops its Undo, its waiting beetles, and its pair, hint, question and thanks.
- One known fault: an earlier page's Start over gives no serial. So until this page has saved, that can leave a new beetle paired here in place of an old one, and the hint on.

**Larvae eat only when you press Feed for them.** When they appear, the keyboard is on the chosen leaf, where pressing a key again changes nothing.

- Only tested: that a second Enter or Space, or a held one, on Take back the meal feeds nothing, buys nothing and leaves the leaf. Nor does a second Enter feed them after Lay eggs, a toast, a dialog, a release or the loupe.
- A second click or tap is dropped for half a second. After that it counts for whichever button is there by then, which on a phone may be Feed.

**A beetle that waits at Bring back can be swapped for any in the cabinet, on any screen.** Its notice is at the top of the cabinet, and says that closing it lets the beetle go.

- Proved: a released beetle can come back exactly when it's the same game, the beetle isn't in it already, and there's room.
- Only tested: that no control is out of reach, with up to three beetles waiting, in windows from 320×568 and 640×320 to 1280×900.

**No winner or gift flies off at Lay eggs unless you agreed to lose that very beetle.** A winner is a beetle that meets any open letter.

- Proved: Lay eggs lets a winner or gift fly off only if it's on a list of beetles to give up, and that list is empty unless you answered yes to a question. The other young fly off without one.
- Proved: if a winner or gift that isn't on the list would fly off, perhaps because of another tab, no eggs are laid. Unless something else is in the way too, the refusal lists exactly those beetles. A paired beetle stays, so it's never listed.
- Only tested: that the list holds just the beetles that the question named, that declining leaves the pair chosen, and that the page says why if it lays nothing after you agree.

**No beetle is lost, copied or mixed up.**

- Proved: no two beetles share an id, and the cabinet never holds more than 24. Both are also checked when a save is read, and one that breaks them is reported as unreadable.
- Proved: exactly when breeding, feeding, keeping, releasing, undoing a release and catching are allowed, and that a refused move changes nothing. Each adds to the cabinet, or takes from it, just the beetles that it's about. Within one game, a new beetle never takes the id of one that has gone.
- Proved: Start over erases the game only after you confirm. The compiler checks that nothing else writes to the save, apart from the nine functions in `actions` that make the moves.
- Only tested: that an Undo waits for room and is used only once, tilting by mouse, finger and slider, and that the keyboard's focus can be seen.

## What was decided

- A layer is a dense film (refractive index 1.58) on an airy one (1.42), so a stack reflects about three times its layers' thickness. The shell's own surface reflects nothing.
- Light comes from all around, so tilting changes the color and never loses the reflection. The eye adjusts to a lamp's brightness, but not to its color. Dusk, firefly and mercury are sketches of the real spectra.
- A named light is a lamp and a tilt. A collector judges the top of the back, and has ten words for colors, which hues.stet defines.
- Legs and antennae are round, so they're drawn with the face-on color in the middle and a slanting one at the edge, whatever the tilt.
- The later requests come from a table, since measuring a share as a letter opens would stall the page.
- The limbs, and the blend between whole degrees, are near enough, since nothing is judged by them.
- The lamps, the eye's table and the hue borders, including 74°, 194° and 339°, stay as they are, so that no beetle changes color.
- A hint is for the letter that it was asked for, so taking another in hand doesn't spoil that one.
- Something that you can't afford can still be pressed, so that the page can say why not.
- When a meal is taken back, an adult that you kept leaves the cabinet and is a larva again, or there would be two of it. If one has gone to a collector or been released, the meal can't be taken back, and the page says which. Undoing the release makes it possible again.
- The larvae come back with oak selected, as after a reload, and their next adults have new names. A meal that an earlier page fed can't be taken back.
- Undo lasts for ten seconds, or until the next release or a reload. An Undo that finds the cabinet full becomes **Bring back**, which waits while you make room, until you close it or reload. A release scrolls back to it.
- The cards' pictures are painted one to a frame, and those on the screen never wait for those that aren't. That's only tested. After the graphics restart, those on the screen are painted all at once. The album's labels and spectra are still made as the page loads.
- A drag that the browser cancels, as it does when a swipe turns out to be a scroll, is undone.
- The first rule is taken to be about beetles. The cloth behind them, the color wheels and the rest of the page have ordinary colors, and larvae are drawn in outline.

## The code

In site/src, the rules have no vars or views: `layers`, `heredity`, `beetle` and `game` for breeding, `spectrum`, `optics`, `lamps`, `observer`, `sight` and `hues` for color, `requests`, `collectors`, `rarities` and `old_letters` for the letters, `guineas` and `loupe` for the trade, `serial` for telling games apart, and `deskless_game` for the oldest saves. `save` finds the saved game, `session` holds a tab's choices, `actions` makes the moves, `wording` words the refusals, `drawing/` paints the canvases, and `views/` has the markup. scout/ is the search that found the rarities, and isn't part of the page.

The page uses Stet's look, icons, dialogs, toasts, tabs and gestures. It leaves extra/data_table, since the cabinet is a tray of pictures with no columns, and widgets/tooltips, since every control is named in words. Bring back isn't a toast, since one that stays would cover the buttons that make room.
