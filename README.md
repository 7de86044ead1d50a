# Geese to Market

A game in a web page. You're a drover with three pounds, and six weeks to walk a flock a hundred miles to Aldminster Goose Fair. Every mile wears away the weight that you hope to sell. The takings buy next year's flock, and £25 buys a farm.

It's HTML and SVG, written in Stet. Stet's pages are experimental, and this one has been tried only in Chromium.

    stet run --watch    # serves the page, and prints its address
    stet test           # runs the tests, many of which need Chromium
    stet prove          # proves the claims
    stet release        # writes the site to site/dist

## How to play

1. Buy your birds, pick a cart, and shoe the flock in tar and sand. Keep something back for the road.
2. At each place, choose a way, by its card or on the map. Turnpikes are quick, but charge a toll and bruise the feet. Lanes are free, and turn to mud in the rain. Fields are slow, but you can graze there.
3. Each day, **Walk**, **Graze** or **Rest** (W, G, R). Towns have fresh tar (S). The sorest walker sets the pace, so put it in the cart (C), or sell it cheaply.
4. Reach the fair by day 42, or the flock goes to whoever will buy it where you stand.
5. Go home and do it again. A field that you took up to half of is richer and cheaper next year, and one that you took more of is poorer and dearer, within five grades from bare to rich. Left alone, it drifts back to fair.

The game is saved in the browser after each move. Twelve pence (12d) make a shilling (1s), and twenty shillings make a pound.

## The rules that it keeps

These are proved, of the code in site/src/rules.

- **Every goose is accounted for.** The geese that the ledger paid for are as many as those walking, those riding and the ledger's sales. A sold goose stays sold, for the same money. The cart never holds more than its seats.
- **The slowest walking bird sets each day's distance.** A day's walk is exactly that bird's pace, or the rest of the way if that's shorter. A sorer bird is never faster. Nothing but walking moves the flock.
- **Buyers pay by weight on arrival.** Reaching the fair sells every goose that's still in hand to the fair. Each sold goose fetched its weight times its buyer's price, rounded down to the penny, and the ledger's sales add up to that money. Every other buyer pays less a pound than the fair.
- **The ledger balances to the penny.** The purse is the opening purse plus every entry, and is never below zero.
- **A drove lasts 42 days at most,** and no goose is unsold after the last.
- **The takings are next year's purse,** and each field's next grade follows from how it was used. Sorting that use into light, hard and stripped is only tested.
- **A penniless drover isn't trapped.** Every place before the fair has a way out that isn't a turnpike.
- **A move that's refused changes nothing.**

These are only tested.

- The prices of birds, carts, shoes, tolls and grazing, and how fast feet, tar and weight wear away.
- That walkers lose weight and riders don't, and that a flock gains just what its field loses. It's proved only that one goose's walk costs it weight, down to a floor of five pounds.
- All that the page shows: its figures, quotes, warnings, books, map and picture. Saving, two tabs at once and the keys are tested too.
- That the game rewards care. A simulated drover does better by grazing, shoeing, carting and sparing the fields, on one run of weather.

## Where the brief was silent

- The flock stops for the night at any place that it reaches, even if it could have gone farther.
- If every bird is riding, the donkey goes at a fresh goose's pace.
- The fair buys on the day that you arrive, so coming early only wastes days of grazing.
- A flock is 80 birds at most. No goose dies or strays, though one may tread on a thorn.
- A drover who can't afford one goose is ruined. One who has won the farm may play on.

## The code

| In site/src | |
|-|-|
| rules/ | The game and its claims, with no vars or views. Start at flock.stet and drove.stet |
| session.stet | The saved game, and the choices that are half made |
| panels/ | Buying, the road and the year's reckoning |
| scene/, map/ | The two SVG pictures |
| books/ | The flock, the ledger, the diary, the fields and past years |

The page uses Stet's look, data table, zoomable, icons, dialogs, tabs, toasts, tooltips and shortcuts. The short summary of the year's accounts is a list of terms and not a data table, since it has no columns to head or sort.
