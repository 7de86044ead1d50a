# Reviews

## 8 January 2027, at 4de6212

**No bug was found.** One sentence in README.md disagreed with the page, and is corrected there. It said that a sound bird goes at full pace, but the page calls a slightly sore bird sound too. A lone shod Fen Grey, after two days of turnpike, was "sound, tar 68%. Costs you ¼ mile a day."

### What was tried

All of it was in Chromium, on the page as `stet run` serves it.

- Fifty random droves at 360 and 1300 pixels, starting with between 8s 4d and £16 13s 4d. They had about 2,100 key presses, 65 payments with a goose, 13 deliveries and 17 sales. A separate model checked which bird pays, tolls and fees, and that each question's figures and warnings came true. The ledger and the reckoning always added up.
- Doing things twice: double taps on Sell and on "Pay and walk", Enter held on Rest and on Graze, and shortcuts with Ctrl, Alt or Shift.
- Ticks in the flock book through sorting, resizing, another book, a delivery and another tab's new game. Ticking every bird, and a sold one.
- Two tabs: moving together, moving under an open question, and with different ways chosen.
- Saves that were empty, cut short or from the first version. Storage that was full or blocked, where play goes on and the page says that it couldn't save.
- Odd numbers of geese typed in the pens. A flock of 80 with three bargains, to day 42. With 80 birds, a walk takes about 0.4 s to draw without a GPU.

### For the owner to decide

Each of these was seen, and follows the rules as they're written, but could hurt a player.

1. **Paying with a goose can doom one of two bargains, with no warning.** In year 1, take the Anchor's and the Swan's bargains, for six geese each. Buy three Saddlebacks and nine Great Whites, shod, with the miller's cart, which leaves 0d. At the gate to Saltby, the question offers a goose for the toll and warns of nothing. But eleven geese can't keep both bargains, and the player is told only at Saltby, where delivering "loses the Swan's bargain" and its 6s. Buying the flock counts the bargains together, while the warnings count each alone. Should they count them together too?
2. **A large flock can't pay with a goose.** Thirty Fen Greys with an empty purse get "Can't pay 1s 6d" at the gate to Saltby. Forty get "Can't pay 1s 8d" in Parson's Piece too. The lightest bird fetches too little, and nothing on the button says so, or that selling by hand would do. The ticket names only the last goose and tar as exceptions. Should a heavier bird, or a second one, be offered?
3. **Rest loses a bargain without asking, even in the inn's town.** Reach Saltby on day 4 with the Anchor's bargain, and press R next morning. The pledge of 6s and a delivery worth £2 3s 1d are gone. The list of bargains does say "deliver this morning", but the button says only "A day to mend". Paying with a goose warns when time would run out. Should Rest, Walk and Graze?
4. **A yes to "Start afresh" doesn't lapse.** Open that question in one tab, buy a flock and play in another, and then say yes in the first. The newer game is gone for good. Every other yes is refused if the game has moved on. Should this one be?

## 8 January 2027, a second review, at b103dc4

**Two bugs were found, both in "Buy your flock", and the second is slight.** None was found in the rules, the books or the saves.

### Bugs, worst first

1. **After a count is typed, Buy charges more than the bill says.**
   - *Input:* In a new game, replace the 8 in the Saddlebacks' box with 12. Without pressing Enter or Tab, click or tap Buy.
   - *Right answer:* Buy takes the geese and the money that the bill and the button state, since it asks no question and can't be undone. With Enter first, they say "Buy 20 geese" and "That comes to £2 19s 4d, and leaves only 8d. Tolls, tar and grazing may take 15s."
   - *What it did:* Until the press, they still said "Buy 16 geese" and "That comes to £2 7s 8d, and leaves 12s 4d for the road." It bought 20 for £2 19s 4d, and set out with 8d, without that warning. Typing 2 has "Buy 16 geese" buy 10. Emptying the box has it buy the 8 Saddlebacks that were rubbed out. With £25 and the suggested 80 birds, typing 10 has the first press of Buy do nothing. All were seen by mouse at 1300 and 1920 pixels, and by touch at 360 and 390.
2. **In a window from 961 to about 1080 pixels wide, the Saddlebacks' pen spills out of its card.**
   - *Input:* Open a new game at 1024 pixels wide, and at 970. This was with a scroll bar, in Liberation Serif.
   - *Right answer:* Each pen stays in its card, and all of its + button adds a bird of that breed. The page should read well from 360 pixels up.
   - *What it did:* At 1024, the name and the + button run under the Great Whites' card. At 970, the right third of that button is covered, and a click on its right edge takes away a Great White, so 4, 8 and 4 become 4, 8 and 3. The middle of the button works.

### What was tried

All of it was in Chromium, on the site that `stet release` writes. The first review used `stet run`, and single droves.

- Three careers of ten years, at 360, 1024 and 1300 pixels, with about 1,100 days and no bargains. A separate model checked each day's pace, weights and purse, the ways' cards, the miles to the fair, the forecast, the fields' warnings and their grades from year to year, the book of years and what's still needed for the farm. Each of the 30 ways was chosen on the map.
- 120 saves made by random play in two earlier versions, 543a948 and 0107385. Each was read, and took its next move.
- A flock book of 80, scrolled to every bird, sorted, tabbed through and left for another book. The last line of each year's ledger.
- Going Back to the page, and waking a frozen tab, after another tab had played on. Double presses of Buy and "Go home". The keys, after a click on a tick, a book, the boy's switch or "Cart the sorest".
- Whether the panel's controls are covered, at 23 widths from 360 to 1920 pixels. Dark mode, high contrast, a phone on its side, and purses from 1s 11d to £184.

### For the owner to decide

The first review's four questions are still open, and there's one more.

5. **In high contrast, no card shows that it's chosen.** With forced colors on, choose the miller's cart, or a way. Its card looks just like the others, and only the picture, the bill or the map tells which it is. The calendar's days and the bar toward the farm vanish too. Should the page support that mode?

## Since those reviews

Both bugs are fixed, and the owner has answered all five questions. The page now warns of too few geese for the bargains together (1), asks before a day's step loses one (3) and refuses a late yes to "Start afresh" (4). Only the lightest goose is offered, as before (2), and high contrast mode isn't supported (5).
