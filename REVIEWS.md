# Reviews
The four bugs below have been mended, along with the caption's advice. The owner's other questions are answered by README.md's limits.

## 2027-01-09, after the stalactites
Two bugs, both in the page's layout. None was found in the water, the rock, the history or the growth of stalactites. A place is meters from the left, and then meters high. Rock 3 is the first rock.

**Tried on the world, without a page:** 160 rocks left alone, which all gained four levels. 50 rocks with sinkholes opened and plugged over old levels, watching the stalactites at every step. Lone sinkholes, six at once, one drop to the bottom, and drops of 8 to 15 m, which make up to nine levels. Ten rocks meddled with for 600,000 to 1,000,000 years, and each of their moments rebuilt. Nothing panicked.

**Tried on the page, in Chromium:** windows from 320 by 180 to 1366 by 650, and phones' sizes with a touch screen too. The chart's keys after the focused button was disabled or removed. Meddling to year 264,500, through which an early moment read the same and rock equaled acid. Losing the GPU while looking back, "New rock" twice, and 150 random steps.

### Bugs
**1. On a phone, the notebook hides the cave, and often the very passage that it describes.**

*Input:* open the first rock with a touch screen, leave it alone at 1× to year 100,000, pause, and touch the top tube at (172, 75.4).

*Right answer:* the cave and the lamp stay in sight. README.md says that "nothing covers the cave on a phone", and SPEC.md has the cave explored by the lamp. The ticket for looking back asked that, with the chart open, "the whole cave can still be seen and lit, also on a phone held upright".

*What it did:*

| Window | Chart | What the notebook hides |
|-|-|-|
| 667 by 375 | open | The whole cave. It's 654 by 105 px, over a picture that's 667 by 117. |
| 375 by 553 | open | The ground, both sinkholes, the top level and the lamp |
| 360 by 640 | open | The ground, both sinkholes and the top of their shafts. It also reaches below the ground at 320 by 640, 375 by 667 and 390 by 664. |
| 844 by 390 | closed | The lamp, and the top tube from about 160 m to the cliff |

It stays there after the finger is lifted. With a mouse, it hides the lamp at 667 by 375 with the chart open or closed, and at 800 by 600 with it open. At 390 by 800 with the chart open, the cave is clear.

**2. With the chart open in a short window, a hint and the heading are printed on top of each other.**

*Input:* run the first rock to year 100,000 without clicking the ground, and press "History", at 667 by 375 with a touch screen or at 1024 by 600 with a mouse.

*Right answer:* both can be read. The caption is how the page says what's happening, and the key is how it says which rock is shale.

*What it did:* "Click the ground for a sinkhole" shares its place with the middle of the caption in the first window, and with "shale, which won’t dissolve" in the second. Neither text can be read there.

### For the owner to decide
- **Should stalactites hang over water that looks like a stream?** The ticket says that none hangs over a stream, and README.md allows "a thread of water". Leave the first rock alone at 1× to year 100,000, click the ground at 100 m, and zoom in on (160, 53.5) in year 107,500. A waterfall comes through the roof and runs along the floor, drawn about half a meter deep, which hides the stalagmites. The notebook says "Abandoned since year 59,000" and "Stalactites up to 1.0 m long", and they're drawn right over it. That's about 7% of a sinkhole's rain, and the most seen under stalactites on any rock was 12.6%. In a narrow passage, less than 1% counts as a stream and dissolves them.
- **Should a pool dissolve the part that it covers?** The ticket says that none hangs under water, and also that none gets shorter while dry. On the world, with a sinkhole added every 10,000 years from year 100,000, the first rock has 7 cm of a 24 cm stalactite below the water table, at (97.8, 13.6) in year 161,800. Rock 30 has 0.8 m of a 1.1 m one below it, at (118.8, 74.1) in year 117,800. Both are measured at the passage's wetter end.
- **Is 8 m enough of a drop for a new level?** README.md only warns of a lone sinkhole by the cliff, which did strand four rocks of six. But with the two usual inland sinkholes, drops of exactly 8 m also brought "no crack is capturing it. Open a sinkhole further from the cliff" on 13 rocks of 104. Each then broke through unaided, from about 2,000 to 90,000 years later. That was seen only on the world. On the page, the first rock's second such drop took 21,500 years, just short of that caption. Drops of 9 to 15 m never brought it, on 24 rocks.
- **How small a window should the chart fit?** At 320 by 180, which is 1280 by 720 at a browser's 400% zoom, the chart leaves the picture no height and pushes every control off the bottom, including the one that closes it.

## 2027-01-09, a second look
Two more bugs, one in the water that's shown and one in the chart. The review above still stands, since no code has changed. This one looked where that didn't: at whether the picture and the notebook agree with the world, and at unusual input.

**Tried on the world, without a page:** the water that's shown in every passage against the water table, at each step on 30 rocks. The notebook of nearly every passage on the first rock, in two years. Cavers and waterfalls against the drawn walls, on 8 rocks. Stalactites that vanish for only a step or two, on 12 rocks left alone, given more sinkholes, and plugged and opened again. Nothing panicked.

**Tried on the page, in Chromium with its software GPU:** drags that end off the chart or over the controls, a pinch that begins in the valley, a canceled touch, a tab hidden for 10 minutes, and the zoom buttons on tablets. A cave of nine levels, stepped through from year 0 to 231,000, where rock always equaled acid and never fell. Memory, which rose from 32 to 72 MB by year 200,000, and was 33 MB after one "New rock" and after eleven. All of those were right.

### Bugs
**1. A tube below the river's level is drawn full of air, and the notebook doesn't know that it's flooded.**

*Input:* leave the first rock alone at 1× to year 66,500, zoom in, and put the lamp in the short upright tube at (175.7, 34.7). The river is at 36 m.

*Right answer:* water up to 36 m, in the picture and the cross section, and "Flooded" in the notebook. The water table is at 36 m at both ends of the tube, and the upright tubes just to its right are drawn full. The caption says at that very moment, "Below the river’s level the passage is flooded", which is how SPEC.md explains round tubes.

*What it did:* the tube is drawn dry, with water below it and a pool lying on top of its air. The notebook says "A stream of 6% of a sinkhole’s rain", beside a cross section with no water in it. It's like that from about year 59,000 to 73,300.

The first rock has two more, both seen on the page:

| Place | Years | Water table | What it shows |
|-|-|-|-|
| (146.1, 78.3) | 17,450 to 27,600 | 80.1 m | Air between two flooded passages, and "A stream of 5%" with an empty cross section |
| (28.1, 12.9) | 93,950 on, in the finished cave | 14.1 m | A dry tube 1.8 m across that reaches below the water beside it, with an empty cross section |

On the world, 20 of rocks 0 to 29 have such a tube for 5,000 years or more when left alone. It can be the main passage. On rock 27 in year 100,000, the tube at (194.6, 13.3) is 4.2 m across and carries all the cave's water, and its cross section is empty.

**2. On a phone, the chart prints the levels' names and years on top of each other.**

*Input:* open the first rock at 390 by 800, and drag the river down 11 m every 18,000 years, six times, which makes seven levels. Press "History" in year 126,000.

*Right answer:* each can be read. README.md has "each level marked at the year it was named", and allows drops of 8 m.

*What it did:* "Level 2" covers the end of Level 1's year, and "Level 6" covers most of Level 5's. With nine levels, from drops of 8.2 m every 27,000 years, most of the years can't be read. Both caves are clear at 1280 by 760, and the usual four levels are clear on the phone.

### For the owner to decide
- **Should cavers walk on air?** Leave the first rock alone at 1×, and zoom in on (168, 76) in year 67,000. A caver strides along 3 m above the floor, where two tubes have run together. README.md says that shapes can overlap, but not this. On the world, cavers who are walking along the beds are more than their own height above the drawn floor 15% of the time on the first rock, and 5 to 27% on seven others. None was seen inside rock.
- **Should the caption offer a level that can't be had?** Drag the first rock's river straight to 20 m. By year 42,500 it says "Drag the river down to start another", but the river has only 6 m left to fall, and a level needs 8. Lower it, and the caption goes straight to "The river can cut no deeper". A second tube does grow beneath the first, and by year 99,500 it still has no name.
- **Should all the ground take a click?** A wide window draws more plateau to the left of the slice, with soil, trees and rain, and a click there does nothing. At 1440 by 700 with the chart open, that's over a third of the plateau. README.md only rules out the last 17 m before the cliff.
- **Should the notebook call any flow at least 1%?** In year 100,000, the first rock's fissure at (55.7, 12.8) says "Flooded, with 1% of a sinkhole’s rain". It carries 0.04%.
