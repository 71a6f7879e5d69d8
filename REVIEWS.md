# Reviews

## 2027-01-08, at d2bd8f6

Two bugs, both in Years of trade. I found no lost ice or money, and no panic in play.

### Bugs, worst first

**1. On a desktop, the port panel covers the last four and a half years of Years of trade.**

- *Input:* open any unfinished game in a window of 1366 × 768, and scroll down to Years of trade. The scripted merchant's July 1811, `played(66)`, shows it well.
- *Right answer:* the whole picture and its totals can be read. SPEC.md says that years of trade appear as cargoes and markets, and no owner would want one panel drawn over another.
- *What it did:* the port panel follows the scroll down over the picture, and hides it from about May 1811 on. No scroll position uncovers more than the top fifth of that part, so no town's cargoes or demand for those years can be seen. "Pounds cut" is hidden too, and the other three totals are printed over the picture of the yard. At the foot of the page, the yearly accounts cover the port's own controls.
- It also happens at 1024 × 768, 1400 × 1000 and 1920 × 1080, where at best the top two thirds can be uncovered. It doesn't once the game has ended. Seen in Chromium 156, with the mouse wheel.

**2. When two cargoes reach one town in the same month, one can hide the other.**

- *Input:* in a new game, cut 180 tons and buy a sloop. Set Favorite to 30 tons and no sawdust. Sail both ships to Havana, and press Next month.
- *Right answer:* both cargoes show in Years of trade, whose caption says "Each bar on it is a cargo". The news has both: 22.8 tons of 30, and 55.6 tons of 60.
- *What it did:* it drew one bar, Trident's. The canvas is the same, pixel for pixel, as when Favorite's landing is deleted from the save. So a third of the ice that sailed, and most of what melted on the way, isn't shown. Every new ship's plan is for Havana, so this is easy to meet.

### For the owner to decide

I saw each of these. They may be meant, but could hurt a player.

1. **A new habit can be lost with no warning.** Cut 400 tons and bury them, and in October 1806 send the sloop to Calcutta with 60 buried tons. She lands in March, the last month in which another ship could sail in time, but there's no habit yet to warn of. Samples teach 10 tons a month and are gone by May, and the habit is lost in September. No news stops Run for it. Should the warning count a habit that the ice in store is about to teach?
2. **Two ships on Repeat are promised the same ice.** With 100 tons in store and two sloops on Repeat, both lines say "Of 60 tons, about 55.6 tons would reach Havana". Only Favorite sails, and no news says that Trident stayed home. Should her line allow for the ships that load first?
3. **A double click on Build buys two buildings.** In `played(66)`, double-clicking Charleston's "Build a 405-ton icehouse $900" takes $3,900, since the vault's button takes its place. Undo puts it right, until the month passes or the page is reloaded. Should it be guarded against, as it is for trades?
4. **The clerk still urges useless spending in November 1815.** The proof covers only December. With 163 tons in Boston he advises more sawdust, though Boston has no warm month left. It would waste $27.
5. **A save that's edited to hold nearly 2^63 dollars** loads, as README.md says. Next month then fails with "Something went wrong". Play can't reach this, so I'd leave it.

### What else I tried, and found sound

- Three games of random controls in Chromium, from July 1808 to the end, with trades and Undo. In every month the four totals added up and matched the saved piles, and each Cargo slider matched its plan.
- Double clicks on trades and on Sail, at seven widths from 360 to 1400 pixels. Enter twice on a trade. Shortcuts inside dialogs and on fields. Undoing a building while a block is lifted.
- Saves from four earlier builds, followed by a trade. A save cut short, full storage, two tabs trading the same ship, and starting over with six ships.
- The agent's footprint against every other one, for 60 weights in each of a quay, a shed and an icehouse.

### What's called proved

In a scratch copy I made six slips at once, and all 167 claims were still proved. An agent was shown half of the cash, kept $500 back from sawdust, and spread his stack over the whole floor. Building was refused in his town. Demand passed the town's limit, and nobody bought at Dear. The committed code does none of these, and README.md now says where those proofs stop.
