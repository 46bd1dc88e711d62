# Reviews

## 2027-01-08, of 725d622

I found one small bug, and no way to break the spec's three rules or the ticket's two must-holds.

### What was tried

All of it was on the release build, in Chromium.

- Two random games of about 385 steps each, in two tabs with reloads. After each step, the color words, Offer buttons, loupe marks, desk, album and purse matched a separate model with its own optics. It shared the lamps and the eye's table, so those weren't checked. Between them the games answered 20 letters, took back 24 meals and refused 19.
- The three earlier pages, built and run beside this one. Their saves open, and they can't change this page's game once it has saved.
- Double clicks, double taps and a held Enter. Two tabs that feed, or take back a meal, at once. Start over during a meal. Coming back to the page with the Back button.
- A full cabinet with a gift among the young, two beetles waiting at Bring back, full storage, and a save that's cut short.
- An album of 1,000. It loads in about 5 s, and the loupe, Feed and taking back each hold the page up for 1.2 s or less.

### Bugs

**1. After Start over in another tab, a beetle that you never chose is paired.** It's minor, since the page shows the pair, and no guinea or beetle is lost unless you go on to lay the eggs.

- Input: in a new game, in tab A, press Catch a wild one, and pair that beetle, Jasper. In tab B, press Start over and confirm. Tab A now says "Press Pair on two beetles to breed them." In tab A, press Catch a wild one.
- Right answer: nothing is paired, as when tab A itself starts over. The Jasper that was chosen has gone, and README.md says that no beetle is mixed up with another.
- What it did: the new catch, also named Jasper but with other layers, arrived already paired, and the nursery said "Choose a mate for Jasper." One press of Pair on Beryl then gave "Jasper and Beryl are paired." A hint for request 1 also stayed on in tab A's new game.

### For the owner to decide

README.md names each of these gaps, and I saw each one.

1. **Should a crash lose play?** I fed a brood, caught eight beetles over the next 40 s, and killed the browser. All nine moves were gone when it reopened, with no notice.
2. **Should play in an old tab be dropped without a word?** Once this page has saved, a tab that still has the previous page plays on in a game of its own. There I answered request 1, which made 8 guineas. After a reload the purse was 5 and the album was empty, with no notice. You accepted this for a rollback, but it also happens to a tab that's left open over a release.
3. **Should releasing one adult end the chance to take back its meal?** Feed fern, keep Jasper, release Jasper, and release Opal, which ends Jasper's Undo. The button still shows its price, but is refused from then on. Only the field guide warns of that beforehand. Delivering an adult does the same.
4. **Is one mislabeled album entry acceptable in some old saves?** On the second page, in a game whose new letters began at 17, I answered that one with its hint, 6×223 · 7×175. The album said "green at dusk, and turquoise under mercury, tilted 60°". After one catch on the first page, it said "green under mercury, and blue at the window, tilted 60°", which is the old letter 17.

## 2027-01-08, second review, of f83069a

I found three small bugs. None loses saved play, miscounts a guinea or changes what a collector accepts.

### What was tried

I looked where the first review didn't. The page was the release build, in Chromium.

- The eye's table, against a published curve fit of the CIE observer, which it matches to 0.015. Each lamp's chromaticity is within 0.003 of what that fit gives at every nanometer. The lamps' formulas were taken as given.
- The shares of all 141 later letters, counted over all 12.9 million records by a separate program with the page's lamps, eye and hue borders. Requests 11 to 20 are between 1/146 and 1/131, 21 to 30 between 1/287 and 1/257, and the rest at most 1/695. At most 0.42% of wild records meet any one. All are within README.md's bounds.
- A restart of the browser's graphics process, high contrast, blocked storage, a phone 320 pixels wide and one on its side.
- Undo and Bring back in a tab that was frozen, or that had gone to another page, during Start over. Bring back under a pile of other notices.
- Two separate presses of Enter on Release, Offer, Start over and Take back the meal. A drag that ends off the stage, or with a second button down.
- 80 broods in one tab. The page's elements and listeners didn't grow, and its heap went from 6.1 MB at the 20th to 6.6 MB.

### Bugs

**1. After the browser's graphics restart, every beetle is just legs and antennae.** A browser does that when, say, its graphics driver is reset.

- Input: open a new game with canvases drawn by the GPU. With no GPU, start Chromium with `--ignore-gpu-blocklist --use-angle=swiftshader --enable-gpu-rasterization --enable-unsafe-swiftshader`. Then send the DevTools command `Browser.crashGpuProcess`.
- Right answer: the pictures come back once the browser has restored the canvases, which it did. The spec says that the cabinet displays each beetle beside its spectrum.
- What it did: on the bench and on every card, the legs and antennae were drawn with no body. All the spectra and both color wheels were blank, with no notice. Putting another beetle on the bench mended the bench and the wheels, but the cards were still that way after 35 s. A reload mended them.

**2. Bring back can put a beetle from an erased game into the new one.** It's rare, since the new game must have had a beetle of that name and lost it.

- Input: in a new game, in tab A, catch 20 wild ones. Release Jasper, catch another, and press Undo, so that Bring back Jasper waits. Take tab A to another page. In tab B, Start over and confirm, catch a wild one, which is the new Jasper, and release it. In tab A, press the browser's Back button, and then Bring back Jasper.
- Right answer: there's nothing to bring back, as happens if tab A stays on the page. Start over erased that beetle, and README.md says that no beetle is mixed up with another.
- What it did: tab A showed the new game's four beetles, and still said "There isn't room in the cabinet", with the button. Pressing it put the old game's Jasper, 4×201 · 3×224, in the new game, whose own Jasper had been 5×166 · 4×222. It was still there after a reload. The same happened when tab A was frozen, as a browser may do to a tab in the background.

**3. In high contrast, the loupe and the bench show no swatches.**

- Input: turn on forced colors with a dark theme, as Windows' contrast themes do. I used DevTools' emulation. Lay eggs, and buy the loupe.
- Right answer: each swatch has its beetle's color, as the beetles, spectra and wheels still do. The trade's ticket sells the loupe as "swatches and words", and the spec says that every color shown comes from the layers.
- What it did: all 12 of the loupe's swatches and both of the bench's were black on black. The words and the Winner marks were right. The bench's two pictures of the stacks were missing too.

### For the owner to decide

1. **Should a second Enter on Take back the meal feed oak?** Feed fern, and press Enter twice on the button, 0.12 s apart. The first press pays the guinea and moves the focus to Feed, and the second feeds oak before you've chosen a leaf. Space does the same. Putting that right costs another guinea. A double click is tested to do no such thing.
2. **Should Bring back cover the beetle that took the place?** With 24 in the cabinet and no album, release Beryl, catch a wild one, and press Undo. The notice says to release a beetle, but it covers the newcomer's Release button even at the end of the page, at 1280×900, 390×750 and 360×640. Closing it to reach that button loses Beryl for good, with no warning. The other rows can be reached.
