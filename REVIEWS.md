# Reviews

## 2027-01-08, of 1bb7628

I played the built page in Chromium, by mouse, keys and emulated fingers. I found two small bugs, and none that loses a save or breaks a proved rule. Positions are pixels in a window of 1280 by 800.

These all did as README.md says:
- Oops, against a model, through 1,400 random steps of three fingers, keys, bounces and reloads. Also a stroke that crosses a button or leaves the window, and opening the help or getting a new monster with a finger down.
- The layout in 1,689 windows, with his longest sayings and wishes put in his speech.
- Saves that are cut short, empty, deeply nested or break the rules for bows, and storage that's blocked.
- Loading each of his six parts to see it shaken first, counting icicles as he's combed, clipping and unclipping bows, and leaving him alone for over three minutes.

I didn't try a real touch screen, another browser or the sound.

### Bugs

1. **A snowball on the outer part of his mane adds no snow.**
   - Input: on a first visit, pick Snowball and click three times at (480, 150), which is the orange fur below his left horn. (812, 179), below his right horn, does the same. He sways, so do it in the first few seconds.
   - Right answer: Snow load goes from 50% to about 88%, as it does at (490, 170). README.md says that a snowball anywhere on his fur leaves all its snow on him.
   - What it did: Snow load went to 51% and 52%, from the falling flakes alone, and he didn't say "Oof! Good shot!". The strip that misses is up to about 20 pixels wide.
2. **An arrow can comb him the opposite way, if the mouse is resting beside him.**
   - Input: press C, and comb his right arm out to the right. Leave the mouse at (1100, 480), well clear of him, and press the right arrow.
   - Right answer: no strand turns left. The help calls that key "Stroke right", and the comb wasn't near his fur.
   - What it did: two strands that pointed right (-1 degree) turned to point left (-180), and that was saved. The up arrow turned two to -171. It counts as a stroke, so Oops can take it back, but can no longer take back the one before.

### For the owner to decide

README.md allows each of these, but a child could be hurt or misled.

1. **A tap that slips by one pixel uses up Oops.** Comb his head up, drag the mitten across it, and tap his tummy, moving one pixel. That turns 13 strands by 8 degrees at most, which is hard to see. Oops then says "All better!" and dims, but all 41 strands that the mitten spoiled stay spoiled. It's the same by mouse and by finger. The ticket says that a tap doesn't count, and a child's tap is seldom still. Should a very short movement count as a tap?
2. **One touch in an old tab loses the bows that were won in another.** Open two tabs, win a bow in the first, and move the mitten four pixels in the second. Reload the first: he has two bows and not three, with no warning. The ticket lets "the last one changed is kept" stand, but that can cost all ten won bows and a hairstyle.
3. **A wrong stroke and Oops fill a wish's bar.** While he wishes for his head up, with the bar at 0%, comb once across the top of his head and press Z. Every strand is as it was, but the bar shows 34%. Should Oops put the bar back after this stroke too?
