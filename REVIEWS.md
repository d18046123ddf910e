# Reviews

## 2027-01-09, after the stalactites
Two bugs, both in the page's layout. None was found in the water, the rock, the history or the growth of stalactites. A place is meters from the left, and then meters high. Rock 3 is the first rock.

**Tried on the world, without a page:** 160 rocks left alone, which all gained four levels. 50 rocks with sinkholes opened and plugged over old levels, watching the stalactites at every step. Lone sinkholes, six at once, one drop to the bottom, and drops of 8 to 15 m, which make up to nine levels. Ten rocks meddled with for 600,000 to 1,000,000 years, and each of their moments rebuilt. Nothing panicked.

**Tried on the page, in Chromium:** windows from 320 by 180 to 1366 by 650, and phones' sizes with a touch screen too. The chart's keys after the focused button was disabled or removed. Meddling to year 264,500, through which an early moment read the same and rock equaled acid. Losing the GPU while looking back, "New rock" twice, and 150 random steps.

### Bugs
**1. On a phone, the notebook hides the cave, and often the very passage that it describes.**

*Input:* open the first rock with a touch screen, leave it alone at 1× to year 100,000, pause, and touch the top tube at (172, 75.4).

*Right answer:* the cave and the lamp stay in sight. README.md says that "nothing covers the cave on a phone", and SPEC.md has the cave explored by the lamp. The ticket for looking back asked that, with the chart open, "the whole cave can still be seen and lit, also on a phone held upright".

*What it did:*

| Window | Chart | What the notebook hides |
|-|-|-|
| 667 by 375 | open | The whole cave. It's 654 by 105 px, over a picture that's 667 by 117. |
| 375 by 553 | open | The ground, both sinkholes, the top level and the lamp |
| 360 by 640 | open | The ground, both sinkholes and the top of their shafts. It also reaches below the ground at 320 by 640, 375 by 667 and 390 by 664. |
| 844 by 390 | closed | The lamp, and the top tube from about 160 m to the cliff |

It stays there after the finger is lifted. With a mouse, it hides the lamp at 667 by 375 with the chart open or closed, and at 800 by 600 with it open. At 390 by 800 with the chart open, the cave is clear.

**2. With the chart open in a short window, a hint and the heading are printed on top of each other.**

*Input:* run the first rock to year 100,000 without clicking the ground, and press "History", at 667 by 375 with a touch screen or at 1024 by 600 with a mouse.

*Right answer:* both can be read. The caption is how the page says what's happening, and the key is how it says which rock is shale.

*What it did:* "Click the ground for a sinkhole" shares its place with the middle of the caption in the first window, and with "shale, which won’t dissolve" in the second. Neither text can be read there.

### For the owner to decide
- **Should stalactites hang over water that looks like a stream?** The ticket says that none hangs over a stream, and README.md allows "a thread of water". Leave the first rock alone at 1× to year 100,000, click the ground at 100 m, and zoom in on (160, 53.5) in year 107,500. A waterfall comes through the roof and runs along the floor, drawn about half a meter deep, which hides the stalagmites. The notebook says "Abandoned since year 59,000" and "Stalactites up to 1.0 m long", and they're drawn right over it. That's about 7% of a sinkhole's rain, and the most seen under stalactites on any rock was 12.6%. In a narrow passage, less than 1% counts as a stream and dissolves them.
- **Should a pool dissolve the part that it covers?** The ticket says that none hangs under water, and also that none gets shorter while dry. On the world, with a sinkhole added every 10,000 years from year 100,000, the first rock has 7 cm of a 24 cm stalactite below the water table, at (97.8, 13.6) in year 161,800. Rock 30 has 0.8 m of a 1.1 m one below it, at (118.8, 74.1) in year 117,800. Both are measured at the passage's wetter end.
- **Is 8 m enough of a drop for a new level?** README.md only warns of a lone sinkhole by the cliff, which did strand four rocks of six. But with the two usual inland sinkholes, drops of exactly 8 m also brought "no crack is capturing it. Open a sinkhole further from the cliff" on 13 rocks of 104. Each then broke through unaided, from about 2,000 to 90,000 years later. That was seen only on the world. On the page, the first rock's second such drop took 21,500 years, just short of that caption. Drops of 9 to 15 m never brought it, on 24 rocks.
- **How small a window should the chart fit?** At 320 by 180, which is 1280 by 720 at a browser's 400% zoom, the chart leaves the picture no height and pushes every control off the bottom, including the one that closes it.
