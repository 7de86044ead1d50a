# Reviews

## 8 January 2027, at 4de6212

**No bug was found.** One sentence in README.md disagreed with the page, and is corrected there. It said that a sound bird goes at full pace, but the page calls a slightly sore bird sound too. A lone shod Fen Grey, after two days of turnpike, was "sound, tar 68%. Costs you ¼ mile a day."

### What was tried

All of it was in Chromium, on the page as `stet run` serves it.

- Fifty random droves at 360 and 1300 pixels, starting with between 8s 4d and £16 13s 4d. They had about 2,100 key presses, 65 payments with a goose, 13 deliveries and 17 sales. A separate model checked which bird pays, tolls and fees, and that each question's figures and warnings came true. The ledger and the reckoning always added up.
- Doing things twice: double taps on Sell and on "Pay and walk", Enter held on Rest and on Graze, and shortcuts with Ctrl, Alt or Shift.
- Ticks in the flock book through sorting, resizing, another book, a delivery and another tab's new game. Ticking every bird, and a sold one.
- Two tabs: moving together, moving under an open question, and with different ways chosen.
- Saves that were empty, cut short or from the first version. Storage that was full or blocked, where play goes on and the page says that it couldn't save.
- Odd numbers of geese typed in the pens. A flock of 80 with three bargains, to day 42. With 80 birds, a walk takes about 0.4 s to draw without a GPU.

### For the owner to decide

Each of these was seen, and follows the rules as they're written, but could hurt a player.

1. **Paying with a goose can doom one of two bargains, with no warning.** In year 1, take the Anchor's and the Swan's bargains, for six geese each. Buy three Saddlebacks and nine Great Whites, shod, with the miller's cart, which leaves 0d. At the gate to Saltby, the question offers a goose for the toll and warns of nothing. But eleven geese can't keep both bargains, and the player is told only at Saltby, where delivering "loses the Swan's bargain" and its 6s. Buying the flock counts the bargains together, while the warnings count each alone. Should they count them together too?
2. **A large flock can't pay with a goose.** Thirty Fen Greys with an empty purse get "Can't pay 1s 6d" at the gate to Saltby. Forty get "Can't pay 1s 8d" in Parson's Piece too. The lightest bird fetches too little, and nothing on the button says so, or that selling by hand would do. The ticket names only the last goose and tar as exceptions. Should a heavier bird, or a second one, be offered?
3. **Rest loses a bargain without asking, even in the inn's town.** Reach Saltby on day 4 with the Anchor's bargain, and press R next morning. The pledge of 6s and a delivery worth £2 3s 1d are gone. The list of bargains does say "deliver this morning", but the button says only "A day to mend". Paying with a goose warns when time would run out. Should Rest, Walk and Graze?
4. **A yes to "Start afresh" doesn't lapse.** Open that question in one tab, buy a flock and play in another, and then say yes in the first. The newer game is gone for good. Every other yes is refused if the game has moved on. Should this one be?
