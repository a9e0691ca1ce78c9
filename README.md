# Follow the Jollof

Follow the Jollof is a short game about selling rice by its smell. Two cooks sell jollof at opposite
ends of an evening market. On each turn you aim one sweep of your fan, and a fluid simulation
carries your pot's aroma round the stalls and through the doorways. Your rival fans too, and the
gusts push each other about. Shoppers follow their noses, and whoever has sold more plates after
eight sweeps wins. You can play against the computer, or against a friend on the same screen.

## Try it

The game is a web page that draws on a 2D canvas, and it's written in Stet. You need Stet, and Node
22.15 or later. Stet's pages are experimental, and this one has only been tried in Chromium.

1. Run `stet run --watch` in this folder, which serves the page.
2. Open <http://127.0.0.1:8080/?market=makola&crowd=2>.
3. Keep the mouse off the market, and press F. The fans blow for five seconds.
4. Press F each time that they stop, until you've fanned eight times. You win, 31 to 25.

Then choose "Try this crowd again", and see if you can do better by aiming.

## How to play

- **Aim and fan.** Point and click, or drag a finger or a pen and tap Fan, or use the arrow keys and
  F. The further you aim, the harder you fan, so a pointer can't fan hard toward a near wall, but
  the arrow keys can. The blue arrow is your rival's next sweep.
- **Lay a trail.** Thirty shoppers are there at opening, and five more come in by a gate on each of
  the first six turns. A heart shows whose scent a shopper is on. Aroma fades, so if you swing away
  too soon they lose it. A cook serves whoever their own scent brings to the pot.
- **Pace yourself.** A sweep costs its strength in energy. You get 55 back after each, up to 150.
- **Bring the heat.** Each of your two peppers (P) makes one sweep smell five times as strong.
- **Take last orders.** Once the eighth sweep's ordinary sales are made, every hungry shopper who
  can smell a cook's jollof, where they then stand, buys a plate from that cook, however far off the
  pot is. As ever, a scent has to be strong enough to notice, the stronger of two wins, and an exact
  tie tempts nobody. Last orders are taken at once and cost nothing, for both cooks and on each day
  of a match, and they count as sales of the eighth sweep.
- **Earn stars.** There are four markets, each with its own rival. Winning by 1, 6 or 12 plates
  earns one, two or three stars, on any try. Equal sales are a draw.

### Two players

Two people can play a match, passing one mouse or phone between them. Choose "Two players" on the
welcome or in Markets, or add `&players=2` to a game's address.

- **Play two days.** On day 1 Orange has the near end, where a solo player stands, and Blue has the
  far end. Half time shows day 1's score, and "Swap ends" begins day 2, which is the same market and
  crowd from the start. Each player keeps their name and color, and every score gives Orange first.
- **Take turns.** The near end aims first on odd sweeps, and the far end on even ones. The first
  player presses Set, which fixes their arrow and pepper but moves and costs nothing yet. Then the
  second player's arrow appears, and when they press Fan, both fans blow.
- **Watch the controls.** They name the player whose turn it is, take their color, and show their
  aim, energy and peppers. Left, right and straight ahead are as that player sees them.
- **Add up both days.** Whoever has sold more wins, and equal totals are a draw. The totals on the
  screen include today's sales. A match earns no stars, and never changes your best wins.

## The page's other rules

You don't need these to play, but a change to the page has to keep them.

**Presses and aims.** A key, mouse button, finger or pen can still be down when its turn is over.

- A held key, or a finger or a pen on the market, may go on aiming for the same player on a later
  sweep. It never aims for the other player, or on the next day of a match.
- No press spends a later turn. One on Set, Fan or Pepper, or a mouse's click on the market, counts
  only if it begins and ends while the same player is aiming the same sweep of the same game. A key
  that's held down spends only once, and doesn't go on to begin the next day.
- A double click or tap never acts for both players or for the next day, though the second half of a
  double tap can move an aim. Two separate presses of a key both count, however quick they are.
- Each player's aim is kept between their sweeps, so a mouse that was left on the market doesn't
  take over the next player's aim until it's moved or clicked.

**Closing time.**

- The commentary mentions last orders while the eighth sweep is being aimed, and the solo result and
  half time say how many each cook took. Whoever is still hungry is then on nobody's scent, and has
  no heart.
- After closing, the page shows the plates sold and the energy left, but no count of who's on the
  scent, and no aim or cost. In a match it's then nobody's turn, so no energy or peppers are shown.
- A solo result offers "Try this crowd again", which starts the same game just as its link would,
  and "New crowd". The first is the main button after a loss or a draw. After a win, the main one
  leads on to the next market, and at Sandaga, the last, it's "New crowd".
- After a match, "Try this crowd again" goes back to day 1, and "Rematch" draws a new crowd in the
  same market.
- Dismissing a result or half time leaves the focus on the button that brings it back, which is
  "Result" or "Half time".

**Links.**

- An address such as `?market=balogun&crowd=7` always opens the same game. One with no crowd opens
  the demo, in which the game plays itself. Any value of `players` but 2 opens a solo game, and is
  dropped.
- Outside the demo, the address names the game that's on the screen, even if the link that opened it
  had a bad market or crowd. Starting a game adds nothing to the browser's history.
- A solo result offers you its link to send to a friend, and its card then says "Link copied." for
  five seconds. If the browser won't copy the link, the card shows it for as long as it stays open.
  Neither notice outlasts the card.

**Saving and interruptions.**

- The browser saves your best wins and your sound setting, and only those carry over from one game
  to the next.
- A game in progress isn't saved, so the page asks before you leave one. In a match, it asks from
  the first Set until day 2 closes. A reload returns to the first sweep of the same crowd, and in a
  match to day 1.
- If the browser's graphics restart, the game goes on, and the market and the pictures in Markets
  return by themselves as soon as the browser can draw again.

## What's proved, and what's only tested

Stet's prover checks the game's rules for every market and crowd, however the cooks fan. To the
rules, the market is a grid of small squares, called cells, and a shopper is three cells wide. Time
passes in ticks, 360 to a sweep. The files that are named here are in site/src/rules.

**Aroma never passes through a solid wall** (aroma.stet, air.stet, game.stet).

- It's proved that there's never aroma inside a wall or a stall, nor anywhere that's walled off from
  its pot, though none of the four markets has such a place.
- It's proved that aroma never hops over a stall or a wall, even one that has a way round. In a tick
  it moves at most one cell along a row and one along a column, and only through open cells.
  Drifting neither makes nor loses any, and new aroma appears only in the pot's cell and the four
  beside it.
- It's only tested that the solid cells are the ones in the market's plan, that aroma moves with the
  wind at all, and how fast it fades.

**Shoppers decide only from the scent where they stand** (nose.stet, shopper.stet, crowd.stet,
game.stet). A shopper smells the cell that they're centered on and the four that touch it.

- It's proved that what a shopper decides doesn't depend on where they are, where the pots are, or
  the air outside those five cells. Of two scents they pick the stronger, unless it's too faint to
  notice, and in a tie they pick neither.
- It's proved that on each tick, a shopper only decides, takes one step and perhaps buys a plate.
  They step the way that they face, unless a wall is in the way. Where a pot stands matters only for
  a sale there, after which the buyer turns away from it.
- It's only tested that they turn toward where the scent is stronger, and that they don't arrive
  already facing a pot.

**Each shopper buys at most one plate** (crowd.stet, game.stet). The score is a count of the
shoppers who hold a plate.

- It's proved that a plate that someone has bought is never replaced or taken away, and that the two
  scores together never exceed the number of people who have come. By closing, that's exactly 60.
- It's proved that on each tick, a cook serves everyone who is hungry, on that cook's scent and
  within four cells of their pot, and until last orders nobody else. Each sale adds one to that
  cook's score alone.
- It's proved that last orders are taken only on the day's last tick, after the same steps and sales
  as on any other. Each hungry shopper then buys by the scent in their own cell, as "How to play"
  says, so an exact tie is the only way to smell a cook's jollof and still go home hungry. Last
  orders move nobody, and change no aroma, energy or peppers. Each is recorded as a sale of the
  eighth sweep, and each score grows by just that cook's count of them.
- It's only tested that no wall stands within reach of a pot, and what the page shows and says of
  last orders.

**Both cooks play by the same rules** (air.stet, reserves.stet, shopper.stet, game.stet).

- It's proved that they start with the same energy and peppers, and with no aroma or sales. Their
  pots and peppers are equally strong, their aromas drift and fade by the same rule, and shoppers
  follow either alike. Neither can use more energy or peppers than they have, and each pays the same
  for the same sweep.
- It's only tested that a fan blows the way that it's aimed, as hard from one end as from the other,
  and that neither end is better over many days. Aroma would drift a little more to the west and the
  north in a wind that blew hard out of both sides of a cell, but no fan has been seen to make one.
- A single day can favor one end. The first newcomers use the north gate if the crowd's number is
  even, and otherwise the south, which in Makola is worth about three plates to one cook. The
  shoppers who are there at opening stand alike at both ends, but each walks in their own way.

**A match is fair** (matches.stet, score.stet, fairness.stet). Each day is an ordinary game, so all
of the above holds on both.

- It's proved that day 2 opens exactly as day 1 did, with the ends swapped. If each player then
  makes the sweeps that the other made on day 1, the match is a draw.
- It's proved that the near end aims first on odd sweeps, and the far end on even ones. Setting a
  sweep changes nothing in the market, and the second player's Fan starts just the two sweeps that
  were chosen, each from its own cook's end.
- It's proved that a player's score is what was sold at their end on that day, and that the totals
  add up the two days. Whoever's total is higher wins, and equal totals are a draw.
- It's only tested that the ends can't be swapped before day 1 has closed, that the aim on the
  screen is the one that's used, that each player keeps their color, and that a match changes
  neither your best wins nor the next solo game.

It's also proved that the market closes after exactly eight turns, that a sweep can't be changed
once it has begun, that fanning changes nothing after closing, that the leader is whoever has sold
more, and that a result never lowers a market's best win or changes another market's.

**The proofs have limits.** Nothing proves that the game never hangs or stops with an error, such as
a number that overflows. The proofs also take some things on trust from the code: its numbers, such
as the eight turns, the four cells and the faintest scent that's noticed, and how it measures
distances and finds a point's cell or a market's pots. Those are only tested.

**The rest is only tested too.** That includes that the wind behaves as a fluid and gusts deflect
each other, how rivals aim, the size of a lead and the stars that it earns, and all that the page
shows, does and saves, such as whose press it is and when it asks before you leave. No test listens
to the sound.

## Working on it

    stet test                  # runs the tests, and needs Chromium
    stet test --scripts        # also runs the Python scripts in site/test
    stet prove                 # proves the claims, which --list-claims prints
    stet release               # writes the site to site/dist

The code is in site/src, and it has three words for a cook. An **end** is near or far, and it's all
that a day's rules know of them. A **player** is Orange or Blue, and a `Lineup` says which end each
has. The **rival** is the computer's cook, who plays Blue in a solo game.

- The rules are in rules/, which has no vars or views, and the drawing is in picture/.
- play.stet holds the game and the match. The aims are in aiming.stet, and presses.stet decides
  whose press it is.
- address.stet, clock.stet, leaving.stet, best_wins.stet and demo.stet each look after what they're
  named for. app.stet puts the views together.
- The tests share their helpers in steps.tests and rules/helpers.tests.

The page's tests play in Chromium, compare its figures with the same game played by the rules alone,
and read pixels back from the canvas. After every event, they check that the address names the game.
The scripts in site/test do what those tests can't. pen.py compares a pen with a finger, graphics.py
restarts Chromium's graphics and compares the pictures with undisturbed ones, and challenge.py has
the clipboard refuse or answer late.

The page uses the starter's look, icons, and the widgets for dialogs, shortcuts and tooltips. It
leaves extra/data_table, since the sales on each sweep read better as a small bar chart, and a
match's two days as a line each. It leaves toasts, since a plain one can't be taken down when the
result closes, and on a phone it lies over the next game's controls.
