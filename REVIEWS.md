# Reviews

## 2027-01-08, of 35b6b8c

Two bugs, and neither is in the puzzle's rules. Both were seen in the built page, in Chromium.

### What was tried

- A separate model of the rules agreed with the answers of all 39,996 reefs. A search of every placing found no second answer in the first 60 of each depth.
- About 4,600 random moves on 122 reefs matched that model: penciling, placing, dragging, groups, hints, Undo, Redo, Start over and reloads. Each was checked for its red marks, ticks, advice, lit clue, lists and save.
- Every reef was laid out with fish on and beside its clues, in each size of print, to look for marks that cover each other.
- By hand: two tabs, Back, odd links, keys while a dialog is open, a drag that ends off the reef, twelve window sizes, storage that's full or blocked, and saves that were cut short or had one character changed.

### Bugs

**1. On a phone, one clue's red mark can hide another clue's verdict.**

- *Input:* open Lagoon 4 at 375 by 700 pixels. Place Lemon in E4, and Garibaldi in F2.
- *Right:* two red marks, on the dispute in E4 and on the border of F4 and F3. The ticket and README.md give each broken clue a mark.
- *Seen:* the advice says "That breaks 2 clues", but only one mark can be seen, at the border's upper right. The two are painted about a pixel apart, so the dispute seems to have none. At 1280 by 800, they only partly overlap.
- *It can also make a clue that fits look broken.* On Channels 263 at 375 by 700, place Lemon in E7, Sapphire in E6, Garibaldi in D6 and Humbug in C6. The border of E7 and E6 fits, and the advice says "That fits 1 of the 8 clues". But no tick can be seen, and a red mark is where that border's tick should be.
- *How often:* in the largest print, one fish on a disputed cell is enough to stack two verdicts on 1,084 reefs. Lagoon 4 and Channels 6 are among those that "Choose a reef" lists.

**2. Damage to a name in the save loses progress, with no notice.** This takes a corrupted or edited save, since the page never wrote such a one.

- *Input:* solve Tide pool 1 without a hint, and cross out D1 for Lemon on Tide pool 3. In the stored "logbook", change `"entries"` to `"entrias"`, and reload.
- *Right:* both entries can still be read, so they're kept, with the notice that the save is damaged. README.md promises that, and it's what happens if the word loses its closing quote instead.
- *Seen:* every reef is blank, and there's no notice. The next move writes a save without them, so the star is gone. The old text is left under "logbook.replaced", which the page never reads or mentions.
- Likewise, `"standinh"` for `"standing"` silently loses that reef's star, and `"notez"` for `"notes"` its marks.

### For the owner to decide

These follow from choices or limits that README.md or an earlier note gives, but could hurt a player.

- **A garden that's too large isn't red, even when no hidden fish could mend it.** On Coral maze 77, place Sapphire in C9, Garibaldi in G8, Humbug in D11 and Talbot in I9. Garibaldi has 40 cells for a clue of 5, and no home for Lemon makes that clue hold. Nothing is marked. README.md's open question only weighs the case in which a mark would be wrong.
- **One unsaved cross can erase all of another tab's work on that reef.** With storage full, make a cross on Lagoon 5. Make room, and take six hints on it in a second tab. Then make any mark in the first tab, even on another reef. The second is left with just that one cross, and has no Undo and no notice.
- **A large phone on its side gets a smaller reef than it does upright.** At 915 by 412, Coral maze 77's letters are 6 pixels, and the key takes about as much height as the reef. At 844 by 390 they're over 11. README.md only promises 9 in an upright window.
- **Numbers can cover nearly all of a fish, and not just part.** On Channels 4067 at 375 by 700, place Lemon in A3, Sapphire in B7, Garibaldi in C8 and Humbug in A7. Measure from D1, and press Both sides. Sapphire can't be made out, and a 12 covers half of the size's red mark.
- **A screen reader isn't told which clues are red,** or which clue a hint means by "this border", or which homes are "the red homes". "Look again at the border between Lemon and Talbot" fits two clues on Coral maze 77.

## 2027-01-08, a second review, of a30bb27

Two more bugs, both small, and both in how the reef takes a press. They were seen in the built page, in Chromium, with phones and fingers emulated. The code hasn't changed since the review above, so its bugs are still open.

### What was tried

This looked where the first review didn't.

- **What hints say and show.** 5,077 hints of every kind were taken on 500 reefs, starting from random crosses and placed fish. A separate model agreed with their sentences, painted numbers, red and shaded cells, saved crosses and count. Hints finished every reef.
- **The browser's reefs.** README.md only compares two of each depth with the audit's. 2,000 more had the same clues.
- **Time.** The slowest reef to make, Coral maze 6594, opens in 1.5 seconds with the processor slowed four times. With 9,400 reefs saved, a move takes a third of a second. Cutting the end off a save of 1,050 reefs lost only the last.
- **By hand:** pinches, two fingers, long presses, double clicks, two mouse buttons at once, keys after the focused button goes away, Caps Lock, reduced motion, forced colors, larger type, and the site in a subfolder.

### Bugs

**1. Pinching to read a hint wipes it, and pinching a measurement moves it.**

- *Input:* open Coral maze 77 on a phone, at 375 by 700. Press Hint, which says "60 homes ruled out for Humbug". Pinch the reef to enlarge its numbers, with the first finger on C5.
- *Right:* the page zooms, and the hint stays. README.md says that a hint "has to stay while it's studied". The page allows a pinch, and doesn't take it for a move: it leaves no cross, and lifts no fish.
- *Seen:* the page zooms, but the rings, numbers, red homes and sentence are gone. The advice says "Where can’t Humbug live?". Getting the reason back takes Undo and Hint, which counts as a second hint. It's the same if both fingers land at once.
- *With Measure in hand:* measure from C7, press Both sides and Nearer, and pinch in the same way. The center jumps to C5, and both sides and the group are gone. So the numbers that were enlarged aren't the ones that the player wanted to read.

**2. A double click in "Choose a reef" also pencils on the reef that it opens.**

- *Input:* at 1280 by 800, open "Choose a reef" on Tide pool 1, and double-click the middle of Lagoon 3's button.
- *Right:* Lagoon 3 opens blank, with 42 homes for each fish. The player only chose a reef. The page already ignores the second tap if Hint comes under it.
- *Seen:* D6 is crossed out for Lemon, who has 41 homes. That's saved, and the reef is "in progress". Coming back the same way rubs the cross out, so this can also remove one of the player's own. Undo mends it, if it's noticed.
- *How often:* on 22 of the 28 listed reefs at that size, and on 8 by a double tap at 375 by 700. At the seven sizes where every button was tried, the cross never fell on Lemon's real home.

### For the owner to decide

- **With reduced motion, the finished reef shows fish away from their homes for good.** Solve Coral maze 77. Under "Every fish is home!", Talbot is frozen in G7, and nothing marks its home in I9. On Channels 1, Humbug is in D3 and not C4. A still picture is deliberate, but this one can be read as the answer.
- **A narrow phone, or larger type, pushes controls off the side.** At 360 pixels wide, the page for Coral maze 8888 is 373 wide. At 375, with the browser's type set to 20 pixels in place of 16, "How to play" is wholly off the screen on Coral maze 1. With type of 24 pixels at 360, the fish's names overlap, and Measure and "Equally far" are mostly cut off.
