# Reviews

## 2027-01-08, second review, at ab88b05

Three new bugs. Two put a main control out of reach on common screens, and in the third the clerk's advice loses a habit. I found no lost ice or money, and no panic. The code hasn't changed since the review below, so its two bugs still stand. All of this was seen in the built page in Chromium 156. Sizes are of the page's own area, and touch screens were emulated.

### Bugs, worst first

**1. On a small laptop, the price buttons can't be seen or clicked at any scroll position.**

- *Input:* use a page of 1366 × 625, which is about what a browser leaves of a 1366 × 768 screen. In a new game, cut 180 tons, press Sail, and pass three months. Open Havana, and scroll down to set its price.
- *Right answer:* Samples, Fair, Dear and Closed can be clicked. Teaching a town and then raising its price is the heart of SPEC.md, and step 4 of How to play.
- *What it did:* the buttons stay below the window's edge as the page scrolls. When they do come up, at the foot of the page, they're under the yearly accounts, and a click on Samples lands on a column's heading. To set a price, the player has to zoom out, or press Tab and Enter unseen.
- It's so for all seven towns in `played(6)`, at 1366 × 625 and 1280 × 600. In a new game's Boston it's also so at 1366 × 650 and 1536 × 700. The first review saw the accounts cover these controls in taller windows, where scrolling back up uncovers them. Here nothing does.

**2. In a window a little over 1,000 pixels wide, the Length and Width sliders vanish or jam at 1.**

- *Input:* in a new game, cut 180 tons. The clerk says "Try another length and width". Try that on a touch screen of 1024 × 740, as on a tablet held sideways, or with a mouse at 1024 × 768.
- *Right answer:* each slider can be set from 1 to 9. SPEC.md has the player stacking blocks, and README.md says to do it with these sliders.
- *What it did:* on the touch screen there are no sliders, only the words "Length 9" and "Width 9". With the mouse each is 10 pixels wide. Dragging it either way restacks the ice at 1, and no drag raises it again. The arrow keys still work.
- By touch, four drags of different lengths gave only 1 at widths of 1080 and 1133, and only 9 or 1 at 1180. By mouse it jams from 1000 to 1040, offers only 1, 5 and 9 at 1060, and works at 1100.

**3. The clerk says "All's in hand" in the last month to save a habit, and doing as he says loses it.**

- *Input:* in a new game, cut 180 tons, switch on Favorite's Repeat, and press Next month six times.
- *Right answer:* he doesn't tell the player to go on. The news beside him says "Havana will lose the habit unless ice reaches it this summer. A ship must be on its way this month." Favorite is in Boston, and won't sail by herself, as she's waiting for a whole cargo. Pressing Sail, for $52, keeps a demand of 19.1 tons a month.
- *What it did:* he says "All's in hand. Go on to next month." Favorite stays home, and September's news is that Havana has lost the habit. He says the same in June, when she could have taken 19.2 tons.

### For the owner to decide

I saw each of these. They may be meant, but could hurt a player.

1. **N and R change a ship's destination, just after one has been chosen.** Choose Charleston for Favorite, and press N for the next month. The month stays, and her saved plan is now for New Orleans. R makes it Rio. That's how a browser's lists take letters, but these two are the game's own shortcuts. Should the list let go of them?
2. **On a phone held sideways, the yard stops the page from scrolling.** At 844 × 340 its picture fills the screen below the top bar. A swipe on it scrolls nothing and moves a block, which took a new stack from 175 faces to 183. Only a swipe on the bar or a narrow margin scrolls. Should a swipe that starts off the ice scroll?
3. **One click too many on Add sawdust buys a building.** With $5,000 in a new Boston, four clicks in one place leave $1,919, since the vault's button slides under the fourth. It's like the first review's double click on Build, and Undo puts it right.
4. **Ships that sail together are drawn as one on the chart.** Cut 120 tons, buy a sloop, send 30 tons and 60 tons to Martinique, and pass the month. The chart has one ship and one cargo, though the list has both. Should it be mended along with the first review's hidden bar?
5. **On a touch screen 360 pixels wide, the page is 9 pixels too wide.** The edge of Next month is cut off, though it can still be pressed. At 320 the page is 49 pixels too wide.

### What else I tried, and found sound

- About 1,600 random moves in 12 games, some of them from the real $800, and ending both in ruin and in 1816. At 83 points I reloaded, and the text, the controls, the chart and Years of trade were just as before.
- Three whole games of following the clerk on ice, stores, prices and sailing. Each ended with over $9,000.
- Seven vaults, seven agents and six ships. A month or a slider's notch took under 70 ms.
- Holding Enter on Next month, dropping a block outside the yard, sorting the yearly accounts, and How to play on small screens. A save that fails is reported.

I didn't check what README.md calls proved, as this review's issue left that out.

## 2027-01-08, at d2bd8f6

Two bugs, both in Years of trade. I found no lost ice or money, and no panic in play.

### Bugs, worst first

**1. On a desktop, the port panel covers the last four and a half years of Years of trade.**

- *Input:* open any unfinished game in a window of 1366 × 768, and scroll down to Years of trade. The scripted merchant's July 1811, `played(66)`, shows it well.
- *Right answer:* the whole picture and its totals can be read. SPEC.md says that years of trade appear as cargoes and markets, and no owner would want one panel drawn over another.
- *What it did:* the port panel follows the scroll down over the picture, and hides it from about May 1811 on. No scroll position uncovers more than the top fifth of that part, so no town's cargoes or demand for those years can be seen. "Pounds cut" is hidden too, and the other three totals are printed over the picture of the yard. At the foot of the page, the yearly accounts cover the port's own controls.
- It also happens at 1024 × 768, 1400 × 1000 and 1920 × 1080, where at best the top two thirds can be uncovered. It doesn't once the game has ended. Seen in Chromium 156, with the mouse wheel.

**2. When two cargoes reach one town in the same month, one can hide the other.**

- *Input:* in a new game, cut 180 tons and buy a sloop. Set Favorite to 30 tons and no sawdust. Sail both ships to Havana, and press Next month.
- *Right answer:* both cargoes show in Years of trade, whose caption says "Each bar on it is a cargo". The news has both: 22.8 tons of 30, and 55.6 tons of 60.
- *What it did:* it drew one bar, Trident's. The canvas is the same, pixel for pixel, as when Favorite's landing is deleted from the save. So a third of the ice that sailed, and most of what melted on the way, isn't shown. Every new ship's plan is for Havana, so this is easy to meet.

### For the owner to decide

I saw each of these. They may be meant, but could hurt a player.

1. **A new habit can be lost with no warning.** Cut 400 tons and bury them, and in October 1806 send the sloop to Calcutta with 60 buried tons. She lands in March, the last month in which another ship could sail in time, but there's no habit yet to warn of. Samples teach 10 tons a month and are gone by May, and the habit is lost in September. No news stops Run for it. Should the warning count a habit that the ice in store is about to teach?
2. **Two ships on Repeat are promised the same ice.** With 100 tons in store and two sloops on Repeat, both lines say "Of 60 tons, about 55.6 tons would reach Havana". Only Favorite sails, and no news says that Trident stayed home. Should her line allow for the ships that load first?
3. **A double click on Build buys two buildings.** In `played(66)`, double-clicking Charleston's "Build a 405-ton icehouse $900" takes $3,900, since the vault's button takes its place. Undo puts it right, until the month passes or the page is reloaded. Should it be guarded against, as it is for trades?
4. **The clerk still urges useless spending in November 1815.** The proof covers only December. With 163 tons in Boston he advises more sawdust, though Boston has no warm month left. It would waste $27.
5. **A save that's edited to hold nearly 2^63 dollars** loads, as README.md says. Next month then fails with "Something went wrong". Play can't reach this, so I'd leave it.

### What else I tried, and found sound

- Three games of random controls in Chromium, from July 1808 to the end, with trades and Undo. In every month the four totals added up and matched the saved piles, and each Cargo slider matched its plan.
- Double clicks on trades and on Sail, at seven widths from 360 to 1400 pixels. Enter twice on a trade. Shortcuts inside dialogs and on fields. Undoing a building while a block is lifted.
- Saves from four earlier builds, followed by a trade. A save cut short, full storage, two tabs trading the same ship, and starting over with six ships.
- The agent's footprint against every other one, for 60 weights in each of a quay, a shed and an icehouse.

### What's called proved

In a scratch copy I made six slips at once, and all 167 claims were still proved. An agent was shown half of the cash, kept $500 back from sawdust, and spread his stack over the whole floor. Building was refused in his town. Demand passed the town's limit, and nobody bought at Dear. The committed code does none of these, and README.md now says where those proofs stop.
