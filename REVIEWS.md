# Reviews

## 2027-01-08, of 1bb7628

I played the built page in Chromium, by mouse, keys and emulated fingers. I found two small bugs, and none that loses a save or breaks a proved rule. Positions are pixels in a window of 1280 by 800.

These all did as README.md says:
- Oops, against a model, through 1,400 random steps of three fingers, keys, bounces and reloads. Also a stroke that crosses a button or leaves the window, and opening the help or getting a new monster with a finger down.
- The layout in 1,689 windows, with his longest sayings and wishes put in his speech.
- Saves that are cut short, empty, deeply nested or break the rules for bows, and storage that's blocked.
- Loading each of his six parts to see it shaken first, counting icicles as he's combed, clipping and unclipping bows, and leaving him alone for over three minutes.

I didn't try a real touch screen, another browser or the sound.

### Bugs

1. **A snowball on the outer part of his mane adds no snow.**
   - Input: on a first visit, pick Snowball and click three times at (480, 150), which is the orange fur below his left horn. (812, 179), below his right horn, does the same. He sways, so do it in the first few seconds.
   - Right answer: Snow load goes from 50% to about 88%, as it does at (490, 170). README.md says that a snowball anywhere on his fur leaves all its snow on him.
   - What it did: Snow load went to 51% and 52%, from the falling flakes alone, and he didn't say "Oof! Good shot!". The strip that misses is up to about 20 pixels wide.
2. **An arrow can comb him the opposite way, if the mouse is resting beside him.**
   - Input: press C, and comb his right arm out to the right. Leave the mouse at (1100, 480), well clear of him, and press the right arrow.
   - Right answer: no strand turns left. The help calls that key "Stroke right", and the comb wasn't near his fur.
   - What it did: two strands that pointed right (-1 degree) turned to point left (-180), and that was saved. The up arrow turned two to -171. It counts as a stroke, so Oops can take it back, but can no longer take back the one before.

### For the owner to decide

README.md allows each of these, but a child could be hurt or misled.

1. **A tap that slips by one pixel uses up Oops.** Comb his head up, drag the mitten across it, and tap his tummy, moving one pixel. That turns 13 strands by 8 degrees at most, which is hard to see. Oops then says "All better!" and dims, but all 41 strands that the mitten spoiled stay spoiled. It's the same by mouse and by finger. The ticket says that a tap doesn't count, and a child's tap is seldom still. Should a very short movement count as a tap?
2. **One touch in an old tab loses the bows that were won in another.** Open two tabs, win a bow in the first, and move the mitten four pixels in the second. Reload the first: he has two bows and not three, with no warning. The ticket lets "the last one changed is kept" stand, but that can cost all ten won bows and a hairstyle.
3. **A wrong stroke and Oops fill a wish's bar.** While he wishes for his head up, with the bar at 0%, comb once across the top of his head and press Z. Every strand is as it was, but the bar shows 34%. Should Oops put the bar back after this stroke too?

## 2027-01-08, a second review, of 362cfa8

I played the built page in Chromium, looking where the review above didn't. I found three more bugs. None loses a save or breaks a proved rule. The code hasn't changed since that review, so its findings still stand.

These all did as README.md says:
- Over 600 wishes, played by a script on a quickened clock, with styles by comb and by mitten. That took in all 12 bows, several springs and "Snow again!", and a reload with all 12 worn.
- 8,400 frames of random play in Peek. All 418 strands kept their lengths, and the panel counted as many locks as were drawn.
- The sound, measured as it leaves the page. It's silent while off, comes back on, and doesn't clip with S held down.
- The keys while the help is open, Caps Lock, the help in dark mode and at 568 by 260, and where a double tap on "New monster" would land in eight windows.

Fingers were emulated. I didn't try a real touch screen or another browser, or listen to the sound.

### Bugs

1. **Zooming in on the help can leave a child with no buttons, and no way to zoom out.**
   - Input: on a touch screen of 820 by 1180, open the help. Spread two fingers around (300, 700), from 160 to 340 pixels apart, which enlarges it 1.8 times. Tap "Let’s play".
   - Right answer: the buttons can be reached again, at once or by pinching. Enlarging the words is an ordinary thing to do, and the game can't be played without its buttons.
   - What it did: the page stayed enlarged, with only the monster and the scenery in sight, and none of the nine buttons. Pinching, dragging and a double tap didn't move the view. The fingers ruffled his fur instead, and that was saved, with Oops out of reach. A reload kept the same view. It's the same at 1180 by 820. At 390 by 800, four of the big buttons stayed in sight.
2. **After the browser resets its graphics, the landscape is gone and all that moves leaves a trail.**
   - Input: start Chromium with `--enable-gpu --use-angle=swiftshader --enable-unsafe-swiftshader --ignore-gpu-blocklist --enable-gpu-rasterization`, and open the page at 900 by 600. Send the DevTools command `Browser.crashGpuProcess`, which stands in for a reset of the graphics driver. The canvas reports `contextlost` and then `contextrestored`. Move the mouse about.
   - Right answer: the next frames show the whole scene, since the browser has given the canvas back and the game is still running.
   - What it did: half a minute later there was no sky, ground or village, only white. The mitten left a row of copies of itself, and his horns and icicles were smeared. In winter it cleared up when a bounce raised Spring. In spring, a bounce and a stroke didn't clear it, and the leap left a second monster behind him.
3. **Turning the tablet with a finger down combs fur that the finger never crossed.** This is a small one, and it's part of a stroke that Oops can take back.
   - Input: on a touch screen of 820 by 1180, pick Comb, put a finger at (410, 700), and move it to (410, 720). Keep it down, turn the screen to 1180 by 820, and move it two pixels further.
   - Right answer: only fur under the finger turns, and barely. Without the turn, that movement changes 11 strands, by under a degree.
   - What it did: it turned 61 strands, by up to 38 degrees, and saved them.

### For the owner to decide

The tickets ask for both of these, but a child could be hurt or misled.

1. **With a thumb resting on the screen, Oops wipes a whole hairstyle for good.** At 1180 by 820, rest a finger at (8, 500), far from him, as in holding a tablet. With another, comb his head up in nine strokes, two seconds apart. Wait 20 seconds, slip once with the mitten, lift both, and press Oops. He says "All better!", but all 140 combed strands go back to how they lay before the first stroke. That's saved, and can't be undone. Should a finger that has never found his fur keep a stroke going?
2. **He promises a bow that he'll never give.** Win and clip on all 12, and tap his fur with the Bow tool. He says "Grant my wish to win a bow!", though with 12 a granted wish gets only "Thank you!". Should he say something else then?
