# Geese to Market

A game in a web page. You're a drover with three pounds, and six weeks to walk a flock a hundred miles to Aldminster Goose Fair. Every mile wears away the weight that you hope to sell. The takings buy next year's flock, and £25 buys a farm.

It's HTML and SVG, written in Stet. Stet's pages are experimental, and this one has been tried only in Chromium. It doesn't support high contrast mode (forced colors), where the chosen card looks like the others, and the calendar's days and the bar toward the farm vanish.

    stet run --watch    # serves the page, and prints its address
    stet test           # runs the tests, many of which need Chromium
    stet prove          # proves the claims
    stet release        # writes the site to site/dist

## How to play

1. Buy your birds, pick a cart, shoe the flock in tar and sand, and take any bargains that you want. Keep something back for the road.
2. At each place, choose a way, by its card or on the map. Turnpikes are quick, but charge a toll and bruise the feet. Lanes are free, and turn to mud in the rain. Fields are slow, but you can graze there.
3. Each day, **Walk**, **Graze** or **Rest** (W, G, R). Towns have fresh tar (S). The sorest walker sets the pace, so put it in the cart (C), or sell it cheaply. A rider loses weight too, about half as fast. If the purse is short of a toll or a grazing fee, Walk or Graze asks whether to sell your lightest bird on the spot, pay for the rest and go on that same day. Ties go to the sorer and then to the first bought, the last goose is never taken, and tar is for coin alone.
4. Reach the fair by day 42, or the flock goes to whoever will buy it where you stand. Each bird is priced alone, and rounded down to the penny.
5. Go home and do it again. The page asks first, since the year's reckoning, ledger and diary aren't kept, but only a line in the book of years. A field that you took up to half of is richer and cheaper next year, and one that you took more of is poorer and dearer, within five grades from bare to rich. Left alone, it drifts back to fair. Stripping the fields only delays the farm.

### Bargains

Each year, three of these inns order geese ahead. The year's luck picks them, and each one's price: 8d, 9d or 10d a pound, and 2d more at Sheafley. Each wants two geese for every whole pound in your purse before you buy, but at least 2 and at most 10.

| Inn | Least weight of each bird | Last day |
|-|-|-|
| The Anchor, Saltby | 9 lb | 4 |
| The Swan, Otterford | 10 lb | 12 |
| The Feathers, Quilling | 11 lb | 18 |
| The Wheatsheaf, Sheafley | 9 lb | 24 |
| The George, Tollerton | 11 lb | 26 |
| The Barley Mow, Maltham | 12 lb | 33 |

- **Take** any or none as you buy the flock, for a pledge of a shilling a goose. The flock must be as large as they want together, and one route must pass all their towns.
- **Deliver** in the inn's town: just the number wanted, all at once, and none under the least weight. Any breed will do, walking or riding, however lame. The inn pays for each bird's weight, rounded down to the penny, and returns the pledge. It takes no day. If you arrive by the last day's walk, you may still deliver next morning.
- Deliver offers the birds that are ticked in the flock book. With none ticked, it offers the sorest that are heavy enough, with ties going to the heavier and then to the first bought. It asks first.
- **A bargain is lost** when its last day ends with the flock outside that town, or the next day ends; when the flock starts along a way from which the town can't be reached; or when fewer geese are in hand than it wants. The inn keeps the pledge, and nothing more is charged.
- **You're asked first.** Walk, Graze and Rest ask just when they would lose a bargain, and name each one and why. So does the question before a sale, a delivery or a payment with a goose, which stays one question. It also warns whenever the geese left would be fewer than the bargains that stay open want together. Those stay open, so you still choose which to keep. A way's card names the bargains that it can't lead to.

### The page

The bill, the Buy button and the picture follow a count as it's typed, and Buy takes just what they show. A box that's empty, or holds anything but a whole number in digits, counts as none, and a count that's too large counts as all that there's room for. The box shows that number once you leave it or press Enter.

The map marks the towns of the offers, and then of the open bargains. A bargain's days left include today. Its miles are by the shortest way, and a way's days are at today's pace, rounded up. Where a goose would pay the toll, that's the pace of the flock that would really set off. A loss is told at once, and stays in the list with its reason. The reckoning leaves out any line that comes to nothing, such as "Pledges returned" when none was.

The page says how many miles a day you'd gain by selling the straggler. The calendar gives up on the fair only when sound birds couldn't get there in the forecast weather, with every later day fine. A sore flock may be too late sooner. In a window that's too narrow for the whole flock book, down to 360 pixels, each bird's tick, name, feet, weight and seat button come first, and the rest are off to the side.

The game is saved in the browser when it's begun and after each move, though a browser that's killed may lose its last minute of them. A reload forgets half-made choices: an order that isn't bought yet and its bargains, the chosen way and the ticks in the flock book. If another tab has got in first, your move is refused. So is a yes to any question, if the game has changed since it was asked. A page that opens on a damaged save starts a new game, which is the same one at each reload. One that's already open keeps its game, and saves it at the next move. A banner says which. If there's a tab of each kind, the first to move decides the game for both.

Twelve pence (12d) make a shilling (1s), and twenty shillings make a pound.

## The rules that it keeps

### Proved

These hold for every game and every move, whether or not the boy loads the cart. Paying with a goose counts as a sale and then a walk or a day's grazing. The proofs are about what a move does, and not about what the page shows. They take the game's prices and tables as given, and each rule ends with any other part that's only tested.

- **Every goose is accounted for.** A drove starts with the geese that were ordered, and each is then walking, riding or sold. A sold goose has just one sale in the ledger, with its weight, its buyer and its money, and a goose in hand has none. No move undoes or changes a sale, or changes a breed or the cart. The drover goes home only once all are sold.
- **The cart never holds more than its seats.** Unless the boy is loading it, a bird gets in or out just when you ask, or when it's sold. The job is his until you tell him to stop or choose a seat yourself. That he does it, and that he and "Cart the sorest" pick the sorest birds, is only tested.
- **Shoeing gives every bird in hand fresh tar.** A flock sets out shod just if that was ordered. Nothing else adds tar, and only walking wears it away.
- **The slowest walking bird sets each day's distance.** A day's walk is exactly that bird's pace in that day's weather, or the rest of the way if that's shorter. A bird with no soreness at all goes at full pace, and a sorer one is never faster. One that the page calls "Sound" may already be a little slow. Only walking makes a bird sorer, and no bird mends unless a day passes. Only walking moves the flock, along ways that join up from home. How much a partly sore bird slows, and what each weather does to the ground, are only tested.
- **Buyers pay by weight on arrival.** A goose is sold just when you sell or deliver it, when the flock reaches the fair, or when day 42 ends. A delivered one goes to its inn, at the bargain's price, and any other to the buyer where the flock then stands. It fetches its weight times that price, rounded down to the penny. The fair buys only at Aldminster. Inns pay more a pound than the fair, and every other buyer less.
- **A pledge is paid once, and comes back once, just when its bargain is kept.** It's a shilling a goose, and the ledger has no other pledges. A drove starts with just the bargains that you took from the year's offers, and with enough geese for them all. Any purse gives three offers, from different inns, each for the number of geese stated above. That the offers you see are worked out from your own purse, which inns and prices the luck picks, and the check that one route passes their towns, are only tested.
- **A bargain is kept just by a delivery on its terms, and is lost just for the three reasons above.** A delivery is accepted just when the bargain is open, the flock is in the town by the morning after the last day, and the birds are the right number, in hand and heavy enough. A kept or lost bargain stays so, and none is open when the drove is over. Losing one moves no money. Which birds Deliver offers is only tested.
- **A goose pays a toll or a fee only when coin can't, and the last one never does.** It's the lightest in hand, with ties going to the sorer and then to the first bought. The payment is accepted just when only coin is lacking, the purse and that bird's price cover what's due for the others, and for grazing, one of them would eat. That one bird is sold, and the others are paid for and spend their day. The bird and its price are those worked out for the question, and before day 42, so is the purse that's left. That the boy fills the empty seat first is only tested.
- **Only walking and grazing change a weight.** Every walk takes weight off every goose in hand, down to a floor of five pounds. A walker loses what the day's miles cost on that ground in that weather, and a bird that sets off in the cart loses half of that, rounded up. Grazing takes weight off no bird, and fattens none past its breed's prime. The flock gains just what its field loses, and nothing else changes a field during a drove. The size of a day's ration is only tested.
- **The ledger balances to the penny.** The purse is the opening purse plus every entry, and is never below zero. Setting out costs the order's price, with its pledges. After that, a move costs just its toll, fee or tar, and brings in just what its sales fetched and any pledge that's returned. Its entries have that day's date, and older entries never change. Working out a toll, a fee or the price of tar, and the name and heading that an expense gets, are only tested.
- **Walking, grazing and resting take one day each, and no other move takes any.** A drove lasts 42 days at most, and no goose is unsold after the last. The diary has the miles that were walked and the ounces that were gained.
- **The takings are next year's purse.** The book of years gets the true opening and closing purse, and the true numbers of geese bought and of bargains taken and kept. Its count of the geese that reached the fair is only tested.
- **The fields remember.** A field that you took up to half of gains a grade. It loses one if you took more, and two if you took over three quarters. Left alone, it moves a grade toward fair. No field goes beyond bare or rich, and a better grade has more grain and a lower fee.
- **A move is accepted just when it's allowed, and one that's refused changes nothing.** For example, a walk is accepted just when you have geese, the flock is on that way or at its start, and any toll can be paid. Working out whether there's tar to be had, or anything to graze, is only tested.
- **A penniless drover isn't trapped.** Until the drove is over, there's always a walk that will be accepted. It may not reach the fair in time.
- **No bargain is lost without a yes.** Shoeing, changing a seat and a word to the boy lose none. The page makes any other move on the road only after a yes, or after trying that move and finding no loss. That the trial is of the game on the screen and finds every loss, and that the question names each one, are only tested. This too rests on Stet's experimental model of a page.
- **The page needs a yes to sell geese on the road, deliver them or pay with one, and to go home or start a new game during a drove.** The sales at the fair and at the end of day 42 need none. Only a move or a new game writes the save, and every question is asked through one check that the game hasn't changed meanwhile. These proofs rest on Stet's experimental model of a page, and show only that some question got a yes. The rest is only tested: that it was the right question, that the check refuses a late yes, that the save holds the move's result, and that it replaces only the game on the screen.

### Checked as it runs

- A saved game is checked against its types' claims as it's read, and isn't believed if, say, its ledger doesn't balance, its sales don't match its birds, its pledges don't match its bargains, or its diary names a bird that was never bought. Every move is proved to keep those claims. A forgery that keeps them all is believed, such as one of the book of years or of the diary's miles.
- The proofs are of moves that finish. An index, a sum or a range that the compiler couldn't prove safe is checked each time, and a move that fails such a check isn't saved. That none does is only tested.

### Only tested

- Thorns, how fast feet and tar wear away, and the parts named at the ends of the rules above. The proofs take the numbers in the tables of breeds, buyers, inns, ways, fields and ground as given.
- Winning the farm, and ruin.
- All that the page shows: its figures, quotes, warnings, books, map and picture. The Walk, Graze, Rest and Shoe buttons, and the warnings that the fair is out of reach or that a bargain would be lost, are compared with the rules over random droves. A straggler's cost is compared with what selling it gains. Over drawn cases, the bill is compared with what Buy takes, a question's warnings with what its yes does, and a way's days with the first day's walk.
- That a drover who takes no bargain has the birds, weather, thorns and takings that there were before the inns, by the purses of 200 simulated careers.
- That the cards for pens, carts, inns and ways hold their words and buttons, at some sixty widths from 360 pixels up, in one serif font.
- That no inn's sign covers a name on the map, and no two names touch, in one serif font. The flock's pin still slides over names as it goes.
- Saving, that a reload keeps the offers, reading a save from before the inns or from the first version, the banner about a damaged save, two tabs at once, the keys, and that each price or weight in a tooltip can be read without a mouse.
- That the game rewards care, by simulated drovers who take no bargains, on the northern route in a hundred runs of weather. Grazing, shoeing and carting each pay in at least 90 of them. A careful drover wins the farm by the fifth year in at least 90, and never before the fourth. Over eight years, sparing the fields beats stripping them in all of them. A drover who strips them, and is never late for the fair, still wins the farm within those eight, though later on average.

## Where the brief was silent

- The flock stops for the night at any place that it reaches, even if it could have gone farther.
- If every bird is riding, the donkey goes at a fresh goose's pace.
- The fair buys on the day that you arrive, so coming early only wastes days of grazing.
- If one walk both turns away from an inn and runs out its time, the way is given as the reason.
- Only the lightest goose is ever asked for. If the purse would still be short after its sale, or none of the rest would eat, the button says "Can't pay".
- Paying with a goose is a sale and then a walk or a day's grazing. So the boy, if he has the job, fills its seat before the flock sets off, and a bargain that both would lose is lost for too few geese. The question says if it's day 42. A field's warning about next year counts only the birds that would stay to eat.
- A flock is 80 birds at most. No goose dies or strays, though one may tread on a thorn.
- A drover who can't afford one goose is ruined. One who has won the farm may play on.

## The code

| In site/src | |
|-|-|
| rules/ | The game and its claims, with no vars or views. Start at flock.stet and drove.stet, for bargains at inns.stet and bargain.stet, and for paying with a goose at payment.stet. What a move must do is in `Game.play` and promises.stet, and when it's allowed is in `Stage.allows` |
| session.stet | The saved game, the choices that are half made, and `confirm`, which asks every question |
| selling.stet, warnings.stet | The questions before parting with geese, and what any question says of the bargains |
| panels/ | Buying, the road, the bargains and the year's reckoning |
| scene/, map/ | The two SVG pictures |
| books/ | The flock, the ledger, the diary, the fields and past years |

The page uses Stet's look, data table, zoomable, icons, dialogs, tabs, toasts, tooltips and shortcuts. The short summary of the year's accounts is a list of terms and not a data table, since it has no columns to head or sort. Nor are the bargains, which are three short paragraphs at most. The flock book doesn't use the data table's cards on a phone, since only two birds would be in view.
