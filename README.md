# Geese to Market

This is a game for one player, in a web page. You're a drover with three pounds, and you have six weeks to walk a flock of geese a hundred miles to Aldminster Goose Fair. The fair pays by weight, and every mile wears some of that weight away. So you choose between quick roads that bruise the birds' feet and slow fields that fatten them. Each year's takings buy the next year's flock, and you win by saving £25 for a farm.

The money is old English. Twelve pence (12d) make a shilling (1s), and twenty shillings make a pound (£1).

## Running it

The page is HTML and SVG, written in Stet. You need Stet, and node 22.15 or later. Run this in the project's folder, and open the address that it prints.

    stet run --watch

Stet's pages are experimental, and this one has been tried only in Chromium. It doesn't support high contrast mode (forced colors). There the chosen card looks like the others, and the calendar's days and the bar toward the farm vanish.

## Your first day

Every new game has its own luck, but these steps give the same figures in all of them. If you've played before, press **New game** and then **Start afresh**.

1. The page suggests a flock of 16 geese. Leave it as it is, and don't tick any bargain. The bill says "That comes to £2 7s 8d, and leaves 12s 4d for the road."
2. Press **Buy 16 geese**. You're at Sedge End, and there are three ways out.
3. Choose **Turnpike to Saltby**. Its card says "Toll 10d", and Walk now says "7 miles today".
4. Press **Walk**. The page says "Walked 7 miles, at Agnes's pace." It's day 2, you have "12 miles to Saltby", and your purse is 11s 6d.

Keep pressing Walk until you reach Saltby, and choose again there. Try the fields, where you can stop to graze, since that's where the profit lies. **How to play**, at the top of the page, has more advice.

## What's proved, and what's only tested

### Proved

Stet proves these for every game and every move, so they must always hold. The proofs take the game's prices and tables as given. Each line ends with any part that's only tested, and [the rules](#the-rules) have the detail.

- **Every goose is accounted for.** A drove starts with just the geese, cart, shoes and bargains that were ordered, and each goose is then walking, riding or sold. A sold goose has just one true sale in the ledger, and no move undoes it or changes a breed or the cart.
- **The slowest walking bird sets each day's distance.** A sorer bird is never faster, and the flock moves only by walking along ways that join up. How much a partly sore bird slows, and what the weather does to the ground, are only tested.
- **Buyers pay by weight on arrival.** A goose is sold just when the rules say, to the right buyer and for the right money.
- **The ledger balances to the penny.** The purse is the opening purse plus every entry, and is never below zero. A move costs and brings in just what it should, on that day's date, and older entries never change. Working out a toll, a fee or the price of tar, and the name and heading of an expense, are only tested.
- **Days, weights, feet and tar change only by the moves that should change them.** A walk costs just the weight that the rules say, a grazing flock gains just what its field loses, and the diary has those miles and ounces. The size of a day's ration, thorns, and how fast feet and tar wear are only tested.
- **The cart never holds more than its seats,** and a bird in hand gets in or out only at your word or the boy's. That the boy does his job, and that he and "Cart the sorest" pick the sorest birds, is only tested.
- **A bargain is kept or lost just as the rules say,** and none is open when the drove is over. Its pledge is paid once, and comes back just if it's kept. There are always three offers, from different inns, each for the right number of geese for a given purse. That it's your own purse, which inns and prices the luck picks, the check that one route passes their towns, and which birds Deliver picks are only tested.
- **A goose pays a toll or a fee just when the rules allow, and it's the right goose.** The bird and its price are those worked out for the question, and before day 42, so is the purse that's left. That the boy fills its seat first is only tested.
- **The takings are next year's purse, and the fields change grade as the rules say.** The book of years gets the true purses, geese bought and bargains. Its count of the geese that reached the fair is only tested.
- **A move is accepted just when it's allowed, and one that's refused changes nothing.** Even a penniless drover always has a way to walk on, though it may not reach the fair in time. Working out whether there's tar to be had, or anything to graze, is only tested.

Three more are about the page, and rest on Stet's experimental model of one.

- **You can't part with geese, go home or give up a drove without a yes.** Only the sales at the fair and at the end of day 42 need none. The proof shows that some question got a yes. That it was the right question is only tested.
- **No bargain is lost without a yes.** The proof shows that a move that could lose one is made only after a yes, or after a trial of it found no loss. That the trial is of the game on the screen and finds every loss, and that the question names each one, are only tested.
- **Only a move or a new game writes the save, and every question goes through one check.** That the check refuses a late yes, and that the save holds the move's result and replaces only the game on the screen, are only tested.

### Checked as the game runs

- A saved game is checked as it's read. It isn't believed if, say, its ledger doesn't balance, its sales don't match its birds, its pledges don't match its bargains, or its diary names a bird that was never bought. Every move is proved to pass those checks. A forgery that passes them is believed, such as one of the book of years or of the diary's miles.
- The proofs are of moves that finish. An index, a sum or a range that the compiler couldn't prove safe is checked each time, and a move that fails such a check isn't saved. That none does is only tested.

### Only tested

- Everything that the page shows is only tested, including the first day above. Its buttons, bill, warnings and ways' days are compared with what then happens, over games drawn at random.
- So are winning the farm, ruin, the keys, saving, old and damaged saves, and playing in two tabs.
- The layout is tested in one serif font, from 360 pixels wide up. The cards hold their words, no name on the map touches another or an inn's sign, and each price or weight in a tooltip can be read without a mouse. The flock's pin does slide over names as it goes.
- Simulated drovers, who take the northern route and no bargains, show that care pays. In at least 90 of a hundred runs of weather, grazing, shoeing and carting each pay, and a careful drover wins by the fifth year. None wins before the fourth. Over eight years, sparing the fields beats stripping them in every run, though a drover who strips them and is never late still wins.

## The rules

### Setting out

You buy from 1 to 80 geese, pick a cart, and may have the flock shod in tar and sand. The year's luck decides the birds, the weather, the thorns and the inns' offers, and a reload doesn't change it.

The bill, the Buy button and the picture follow a count as it's typed, and Buy takes just what they show. Anything but a whole number in digits counts as none, including an empty box and "1,000". A count that's too large counts as all that there's room for. The box shows the number that counted once you leave it or press Enter.

### The road

At each place you choose a way, by its card, on the map or by its number (1, 2, 3). Turnpikes are quick, but charge a toll at the gate and bruise the feet. Lanes are free, and turn to mud in the rain. Fields are slow, but you can graze there for a fee.

Each day you **Walk**, **Graze** or **Rest** (W, G, R). Nothing else takes a day, and a drove lasts 42 days at most.

- **Pace.** A day's walk is the slowest walker's pace in that day's weather, but the flock stops for the night at any place that it reaches. Only a bird with no soreness at all goes at full pace, so one that the page calls "Sound" may be a little slow. If every bird is riding, the donkey goes at a fresh goose's pace.
- **Weight.** Every walk takes weight off every goose in hand, down to five pounds. A walker loses what the miles cost on that ground in that weather, and a bird that sets off in the cart loses half of that, rounded up. Grazing fattens a bird up to its breed's prime. Nothing else changes a weight.
- **Feet.** Only walking makes a bird sorer, and mending takes a day. A goose may tread on a thorn, but none dies or strays.
- **Tar.** Towns have tar, and **Shoe** (S) gives a fresh coat to every bird in hand. Only walking wears it away.
- **The cart.** You can choose who rides, or press **Cart the sorest** (C). The boy will do that daily if you ask, until you tell him to stop or choose a seat yourself.

### Selling

You can sell any bird on the way, to the buyer where the flock stands. The fair buys the whole flock on the day that you reach Aldminster, so coming early only wastes days of grazing. If day 42 ends first, the flock goes to the buyer where it stands.

Each bird is priced alone by its weight, and rounded down to the penny. Inns pay more a pound than the fair, and every other buyer pays less.

### Paying with a goose

If the purse is short of a toll or a grazing fee, Walk or Graze asks whether to pay with your lightest bird. Ties go to the sorer, and then to the first bought. A yes is a sale on the spot and then the others' walk or grazing, on the same day. So the boy, if he has the job, fills the bird's seat before the flock sets off.

No heavier or second bird is ever asked for, and nor is your last. If the lightest would leave you short of what's due for the others, or none of them would eat, the button says "Can't pay". Tar is for coin alone.

### Bargains

Each year, three of these inns offer to buy geese, at 8d, 9d or 10d a pound, and 2d more at Sheafley. Each wants two geese for every whole pound in your purse before you buy, but at least 2 and at most 10.

| Inn | Least weight of each bird | Last day |
|-|-|-|
| The Anchor, Saltby | 9 lb | 4 |
| The Swan, Otterford | 10 lb | 12 |
| The Feathers, Quilling | 11 lb | 18 |
| The Wheatsheaf, Sheafley | 9 lb | 24 |
| The George, Tollerton | 11 lb | 26 |
| The Barley Mow, Maltham | 12 lb | 33 |

- **You take any or none as you buy the flock,** for a pledge of a shilling a goose. The flock must be as large as they want together, and one route must pass all their towns.
- **You keep a bargain by delivering in the inn's town,** by the morning after its last day. The inn takes just the number that it wants, all at once, and none under the least weight. Any breed will do, walking or riding, however lame. It pays for them and returns the pledge.
- **Deliver picks the birds that are ticked** in the flock book. With none ticked, it picks the sorest that are heavy enough, with ties going to the heavier and then to the first bought.
- **A bargain is lost** when the flock starts along a way from which the town can't be reached, when its last day ends with the flock outside that town or the next day ends, or when fewer geese are in hand than it wants. The inn keeps the pledge, and nothing more is charged. A kept or lost bargain stays so.
- **A loss is told at once,** and stays in the list with its reason. If one walk both turns away and runs out of time, the reason is the way. If a payment's sale and its day would both lose a bargain, the reason is too few geese.

### From year to year

Once every goose is sold, you see the year's reckoning and go home with the purse. The reckoning, ledger and diary aren't kept, but only a line in the book of years.

A field has five grades, from bare to rich, and a better grade has more grain and a lower fee. It gains a grade if you took up to half of its grain, loses one if you took more, and loses two if you took over three quarters. Left alone, it moves a grade toward fair.

The first year that ends with £25 wins the farm for good, and you may play on. A drover who can't afford one goose is ruined.

### When the page asks first

It asks before a sale, a delivery, a payment with a goose, going home and **New game**. Otherwise Walk, Graze and Rest ask just when they would lose a bargain.

A move on the road has one question at most, which names each bargain that it would lose, and why. Before you part with geese, it also says if the drove would end, or if the geese left would be fewer than the bargains that stay open want together. Those do stay open, so you still choose which to keep. The question for New game doesn't name open bargains.

### What the page shows

- The map marks the towns of the offers, and then of the open bargains. A bargain's days left include today, and its miles are by the shortest way.
- A way's card names the bargains that it can't lead to, and gives its days at today's pace, rounded up.
- If a goose would pay the toll or the fee, a way's days and a field's warning about next year are for the flock that would really walk or graze.
- The straggler's line says how many miles a day you'd gain by selling the sorest walker. It may speak of a goose that would pay the toll.
- The calendar gives up on the fair only when sound birds couldn't get there in the forecast weather, with every later day fine. A sore flock may be too late sooner.
- The reckoning leaves out any line that comes to nothing.
- In a window that's too narrow for the whole flock book, each bird's tick, name, feet, weight and seat button come first, and the rest are off to the side.

### Saving

The game is saved in the browser when it's begun and after each move, though a browser that's killed may lose its last minute. Saves from every earlier version still open. A reload forgets an order that isn't bought yet and its bargains, the chosen way and the ticks in the flock book.

If another tab has changed the game since you saw it, your move is refused. So is a yes, if the game has changed since the question was asked.

A page that opens on a damaged save starts a new game, which is the same one at each reload. A page that's already open keeps its game, and saves it at the next move. A banner says which has happened. If there's a tab of each kind, the first to move decides the game for both.

## The code

    stet test       # runs the tests, many of which need Chromium
    stet prove      # proves the claims
    stet release    # writes the site to site/dist

A button or a key makes a `Move`. questions.stet asks about it if need be, `session.make_move` plays and saves it, and `Game.play` decides what it does.

| In site/src | What's there |
|-|-|
| rules/ | The game and its claims, with no vars or views. Start at game.stet, drove.stet and flock.stet |
| rules/allowed.stet, promises.stet, guarantees.stet | Which steps and payments are accepted, what they must do, and what follows for a player |
| rules/lemmas/ | Steps of proofs, which promise nothing themselves |
| app.stet | The page, and the claims about when it may make a move |
| session.stet | The saved game, and the choices that are half made |
| questions.stet, warnings.stet | Every question, and what it says of the bargains |
| panels/ | Buying, the road, the reckoning and ruin. deeds.stet works out the day's four buttons |
| scene/, map/ | The two SVG pictures |
| books/ | The flock, the ledger, the diary, the fields and past years |
| helpers/ | What the tests share. games.tests builds games, and page.tests drives the page |

Tests are in the .tests file beside the code that they check. A rule that crosses several files has one place: sales are in selling.tests, paying with a goose in paying.tests, warnings about bargains in warnings.tests, and a late move or yes in two_tabs.tests. Spec functions and the tests' models, such as `fate_of`, `paid_by_hand` and `can_arrive`, repeat a rule on purpose. Don't merge one with the code that it checks, or a slip would change both.

The page uses Stet's look, data table, zoomable, icons, dialogs, tabs, toasts, tooltips and shortcuts. The year's accounts aren't a data table, since they have no columns to head or sort, and nor are the bargains, which are three short paragraphs at most. The flock book doesn't use the data table's cards on a phone, since only two birds would be in view.
