# Reviews

## 2027-01-08, of 725d622

I found one small bug, and no way to break the spec's three rules or the ticket's two must-holds.

### What was tried

All of it was on the release build, in Chromium.

- Two random games of about 385 steps each, in two tabs with reloads. After each step, the color words, Offer buttons, loupe marks, desk, album and purse matched a separate model with its own optics. It shared the lamps and the eye's table, so those weren't checked. Between them the games answered 20 letters, took back 24 meals and refused 19.
- The three earlier pages, built and run beside this one. Their saves open, and they can't change this page's game once it has saved.
- Double clicks, double taps and a held Enter. Two tabs that feed, or take back a meal, at once. Start over during a meal. Coming back to the page with the Back button.
- A full cabinet with a gift among the young, two beetles waiting at Bring back, full storage, and a save that's cut short.
- An album of 1,000. It loads in about 5 s, and the loupe, Feed and taking back each hold the page up for 1.2 s or less.

### Bugs

**1. After Start over in another tab, a beetle that you never chose is paired.** It's minor, since the page shows the pair, and no guinea or beetle is lost unless you go on to lay the eggs.

- Input: in a new game, in tab A, press Catch a wild one, and pair that beetle, Jasper. In tab B, press Start over and confirm. Tab A now says "Press Pair on two beetles to breed them." In tab A, press Catch a wild one.
- Right answer: nothing is paired, as when tab A itself starts over. The Jasper that was chosen has gone, and README.md says that no beetle is mixed up with another.
- What it did: the new catch, also named Jasper but with other layers, arrived already paired, and the nursery said "Choose a mate for Jasper." One press of Pair on Beryl then gave "Jasper and Beryl are paired." A hint for request 1 also stayed on in tab A's new game.

### For the owner to decide

README.md names each of these gaps, and I saw each one.

1. **Should a crash lose play?** I fed a brood, caught eight beetles over the next 40 s, and killed the browser. All nine moves were gone when it reopened, with no notice.
2. **Should play in an old tab be dropped without a word?** Once this page has saved, a tab that still has the previous page plays on in a game of its own. There I answered request 1, which made 8 guineas. After a reload the purse was 5 and the album was empty, with no notice. You accepted this for a rollback, but it also happens to a tab that's left open over a release.
3. **Should releasing one adult end the chance to take back its meal?** Feed fern, keep Jasper, release Jasper, and release Opal, which ends Jasper's Undo. The button still shows its price, but is refused from then on. Only the field guide warns of that beforehand. Delivering an adult does the same.
4. **Is one mislabeled album entry acceptable in some old saves?** On the second page, in a game whose new letters began at 17, I answered that one with its hint, 6×223 · 7×175. The album said "green at dusk, and turquoise under mercury, tilted 60°". After one catch on the first page, it said "green under mercury, and blue at the window, tilted 60°", which is the old letter 17.
