# Follow the Jollof

Two cooks sell jollof rice at opposite ends of an evening market. On each turn you aim one sweep of
your fan, and a fluid simulation carries your pot's aroma round the stalls and through the doorways.
Your rival fans too, and the gusts push each other about. Shoppers follow their noses, and whoever
has sold more plates after eight sweeps wins. Two people can also play a match on one screen.

It's a web page that draws on a 2D canvas, written in Stet. Stet's pages are experimental, and this
one has only been tried in Chromium.

    stet run --watch    # serves the page, and needs Node 22.15 or later
    stet test           # the page's tests need Chromium, and --scripts adds those in Python
    stet prove
    stet release        # writes the site to site/dist

## How to play

- **Aim and fan.** Point and click, or drag a finger or a pen and tap Fan, or use the arrow keys and
  F. The further you aim, the harder you fan, so a pointer can't fan hard toward a near wall, but
  the arrow keys can. The blue arrow is your rival's next sweep.
- **Lay a trail.** A heart shows whose scent a shopper is on. Aroma fades, so if you swing away too
  soon they lose it. A cook serves whoever their own scent brings to the pot.
- **Pace yourself.** A sweep costs its strength in energy. You get 55 back after each, up to 150.
- **Bring the heat.** Each of your two peppers (P) makes one sweep smell five times as strong.
- **Last orders.** Once the eighth sweep's ordinary sales are made, every hungry shopper who can
  smell a cook's jollof, where they then stand, buys a plate from that cook, however far off the pot
  is. As ever, a scent has to be strong enough to notice, the stronger of two wins, and an exact tie
  tempts nobody. It happens at once and costs nothing, for both cooks and on each day of a match.

Last orders are sales of the eighth sweep, and count wherever those do. The commentary mentions them
while that sweep is being aimed, and the solo result and half time say how many each cook took.
Whoever is still hungry after them is on nobody's scent, and has no heart.

A press on Fan or Pepper, or a mouse's click on the market, counts only if it begins and ends while
the same player is aiming the same sweep of the same game.

Thirty shoppers are there at opening, and five more come in by a gate on each of the first six
turns. Equal sales are a draw. There are four markets, each with its own rival, and winning by 1, 6
or 12 plates earns one, two or three stars. After closing, the page shows the plates sold and the
energy left, but no count of who's on the scent, and no aim or cost.

The result offers "Try this crowd again", which starts the same game just as its link would, and
"New crowd". The first is the main button after a loss or a draw. After a win, the main one leads on
to the next market, and at Sandaga, the last, it's "New crowd". A win on any try earns stars. Only
your best wins and your sound setting carry over from one game to the next. Dismissing a result or
half time leaves the focus on the button that brings it back.

An address such as `?market=balogun&crowd=7` always opens the same game, and the result offers you
one to send to a friend. Outside the demo, the address names the game that's on the screen, even if
the link that opened it had a bad market or crowd. Starting a game adds nothing to the browser's
history. The browser saves your best wins, but not a game in progress, so it asks before you leave
one, and a reload returns to the first sweep of the same crowd.

The result's own card says "Link copied." for five seconds. If the browser won't copy the link, the
card shows it for as long as it stays open. Neither notice outlasts the card.

If the browser's graphics restart, the game goes on, and the market and the pictures in Markets
return by themselves as soon as the browser can draw again.

## Two players

Two people can play a match, passing one mouse or phone between them. Choose "Two players" on the
welcome or in Markets, or add `&players=2` to a game's address. Any other value of `players` opens a
solo game, and is dropped.

- **Two days.** On day 1 Orange has the near end, where a solo player stands, and Blue has the far
  end. Day 2 is the same market and crowd from the start, with the ends swapped. Each player keeps
  their name and color, and every score gives Orange first. The totals include today's sales.
- **Taking turns.** The near end aims first on odd sweeps, and the far end on even ones. The first
  player presses Set, which fixes their arrow and pepper but moves and costs nothing yet. Then the
  second player's arrow appears, and when they press Fan, both fans blow.
- **Whose turn.** The controls name that player, take their color, and show their aim, energy and
  peppers. Left, right and straight ahead are as that cook sees them. Each aim is kept between its
  player's sweeps, so a mouse that was left on the market doesn't take over the next player's until
  it's moved or clicked. Once a day has closed it's nobody's turn, and no energy or peppers are
  shown.
- **One press, one player.** A double click or tap, or a key or finger that's held down, never acts
  for both players or for the next day. Two separate presses of a key both count, however quick,
  and the second half of a double tap can move an aim.
- **Half time** shows day 1's score, and "Swap ends" begins day 2. If the card is dismissed, "Half
  time" brings it back.
- **The result.** Whoever sold more over both days wins, and equal totals are a draw. "Rematch"
  draws a new crowd in that market, and "Try this crowd again" goes back to day 1.

A match earns no stars, never changes your best wins, and isn't saved. The page asks before you
leave, from the first Set until day 2 closes, and a reload returns to the first sweep of day 1.

## The rules that it keeps

The rules are in site/src/rules, which has no vars or views. The drawing is in site/src/picture.

The market is a grid of small squares, called cells, and a shopper is three cells wide. Time passes
in ticks, 360 to a sweep. What's proved holds in every market and crowd, however the cooks fan.

**Aroma never passes through a solid wall** (aroma.stet, air.stet, game.stet).

- Proved: there's never aroma inside a wall or a stall, nor anywhere that's walled off from its pot,
  though none of the four markets has such a place.
- Proved: aroma never hops over a stall or a wall, even one that has a way round. In a tick it moves
  at most one cell along a row and one along a column, and only through open cells. Drifting neither
  makes nor loses any, and new aroma appears only in the pot's cell and the four beside it.
- Only tested: that the solid cells are the ones in the market's plan, that aroma moves with the
  wind at all, and how fast it fades.

**Shoppers decide only from the scent where they stand** (nose.stet, shopper.stet, crowd.stet,
game.stet). A shopper smells the cell that they're centered on and the four that touch it.

- Proved: what a shopper decides doesn't depend on where they are, where the pots are, or the air
  outside those five cells. Of two scents they pick the stronger, unless it's too faint to notice,
  and in a tie they pick neither.
- Proved: on each tick, a shopper only decides, takes one step and perhaps buys a plate. They step
  the way that they face, unless a wall is in the way. Where a pot stands matters only for a sale,
  after which the buyer turns away from it.
- Only tested: that they turn toward where the scent is stronger, and that they don't arrive already
  facing a pot.

**Each shopper buys at most one plate** (crowd.stet, game.stet). The score is a count of the
shoppers who hold a plate.

- Proved: a plate that someone has bought is never replaced or taken away, and the two scores
  together never exceed the number of people who have come. By closing, that's exactly 60.
- Proved: on each tick, a cook serves everyone who is hungry, on that cook's scent and within four
  cells of their pot, and until last orders nobody else. Each sale adds one to that cook's score
  alone.
- Only tested: that no wall stands within reach of a pot.

**Last orders go by smell, and only add to a score** (crowd.stet, game.stet).

- Proved: they're taken only on the day's last tick, after its ordinary steps and sales, which
  follow the same rules as on any other tick. They move nobody, and change no aroma, energy or
  peppers.
- Proved: each hungry shopper then buys from the cook whose scent is stronger in the cell where they
  stand. If both scents are too faint to notice, or they're exactly equal, that shopper buys
  nothing. So such a tie is the only way to smell a cook's jollof and still go home hungry.
- Proved: no plate is taken back, each score grows by just that cook's count of last orders, and
  each one is recorded as a sale of the eighth sweep.
- Only tested: that the page shows those counts, plates and bars, and when it mentions last orders.

**Both cooks play by the same rules** (air.stet, reserves.stet, shopper.stet, game.stet).

- Proved: they start with the same energy and peppers, and with no aroma or sales. Their pots and
  peppers are equally strong, their aromas drift and fade by the same rule, and shoppers follow
  either alike. Neither can use more energy or peppers than they have, and each pays the same for
  the same sweep.
- Only tested: that a fan blows the way that it's aimed, as hard from one end as from the other, and
  that neither end is better over many days. Aroma would drift a little more to the west and the
  north in a wind that blew hard out of both sides of a cell, but no fan has been seen to make one.
- A single day can favor one end. The first newcomers use the north gate if the crowd's number is
  even, and otherwise the south, which in Makola is worth about three plates to one cook. The
  shoppers who are there at opening stand alike at both ends, but each walks in their own way.

**A match is fair** (matches.stet, fairness.stet). Each day is an ordinary `Game`, so all of the
above holds on both.

- Proved: day 2 opens exactly as day 1 did, with the ends swapped. If each player then makes the
  sweeps that the other made on day 1, the match is a draw.
- Proved: the near end aims first on odd sweeps, and the far end on even ones. Setting a sweep
  changes nothing in the market, and the second player's Fan starts just the two sweeps that were
  chosen, each from its own cook's end.
- Proved: a player's score is what was sold at their end on that day, and the totals add up the two
  days. Whoever's total is higher wins, and equal totals are a draw.
- Only tested: that the ends can't be swapped before day 1 has closed, that the aim on the screen is
  the one that's used, each player's colors, that one press never acts for two, when the page asks
  before you leave, and that a match changes neither your best wins nor the next solo game.

It's also proved that the market closes after exactly eight turns, that a sweep can't be changed
once it has begun, that fanning changes nothing after closing, that the leader is whoever has sold
more, and that a result never lowers a market's best win or changes another market's.

**Where the proofs stop.** Nothing proves that the game never hangs or stops with an error, such as
a number that overflows. The proofs also take some things on trust from the code: its numbers, such
as the eight turns, the four cells and the faintest scent that's noticed, and how it measures
distances and finds a point's cell or a market's pots. Those are only tested.
`stet prove --list-claims` prints every claim.

The rest is only tested too: that the wind behaves as a fluid and gusts deflect each other, how
rivals aim, the size of a lead and the stars that it earns, and what the page shows, does and saves.
The page's tests play in Chromium, compare its figures with the same game played by the rules alone,
and read pixels back from the canvas. After every event, they check that the address names the game.
The scripts in site/test do what those tests can't. pen.py compares a pen with a finger, graphics.py
restarts Chromium's graphics and compares the pictures with undisturbed ones, and challenge.py
has the clipboard refuse or answer late. No test listens to the sound.

## Stet's parts

The page uses the starter's look, icons, and the widgets for dialogs, shortcuts and tooltips. It
leaves extra/data_table, since the sales on each sweep read better as a small bar chart, and a
match's two days as a line each. It leaves toasts, since a plain one can't be taken down when the
result closes, and on a phone it lies over the next game's controls.
