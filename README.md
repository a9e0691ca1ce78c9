# Follow the Jollof

Two cooks sell jollof rice at opposite ends of an evening market. On each turn you aim one sweep of
your fan, and a fluid simulation carries your pot's aroma round the stalls and through the doorways.
Your rival fans too, and the gusts push each other about. Shoppers follow their noses, and whoever
has sold more plates after eight sweeps wins.

It's a web page that draws on a 2D canvas, written in Stet. Stet's pages are experimental, and this
one has only been tried in Chromium.

    stet run --watch    # serves the page, and needs Node 22.15 or later
    stet test           # the page's tests need Chromium
    stet prove
    stet release        # writes the site to site/dist

## How to play

- **Aim and fan.** Point and click, or drag a finger and tap Fan, or use the arrow keys and F. The
  further you aim, the harder you fan. The blue arrow is your rival's next sweep.
- **Lay a trail.** A heart shows whose scent a shopper is on. Aroma fades, so if you swing away too
  soon they lose it. A cook serves whoever their own scent brings to the pot.
- **Pace yourself.** A sweep costs its strength in energy. You get 55 back after each, up to 150.
- **Bring the heat.** Each of your two peppers (P) makes one sweep smell five times as strong.

Thirty shoppers are there at opening, and five more come in by a gate on each of the first six
turns. Equal sales are a draw. There are four markets, each with its own rival, and winning by 1, 6
or 12 plates earns one, two or three stars. The browser saves your best wins, but not a game in
progress. An address such as `?market=balogun&crowd=7` always opens the same game, and the result
offers you one to send to a friend.

## The rules that it keeps

The rules are in site/src/rules, which has no vars or views. The drawing is in site/src/picture.

**Aroma never passes through a solid wall** (aroma.stet, game.stet). It's proved, for any wind and
any sweeps, that there's never aroma inside one of the market's walls or stalls, nor anywhere that's
walled off from its pot. It's also proved that a step of drifting neither makes nor loses any, and
that no cell gains more in one than its next-door neighbors had. That the solid cells are the ones
in the market's plan is only tested.

**Shoppers decide only from the scent where they stand** (nose.stet, shopper.stet). A shopper smells
the cell that they're centered on and the four that touch it. It's proved that they decide just the
same if the pots are moved and the air is changed everywhere else, and that of two scents they pick
the stronger, unless it's too faint to notice. That they then walk up it is only tested.

**Each shopper buys at most one plate** (crowd.stet, game.stet). The score is a count of the
shoppers who hold a plate. It's proved that no tick of the game replaces or takes away a plate that
someone has bought, and that the two scores together never exceed the number of people who have
come. That exactly 60 come is only tested.

It's also proved that the market closes after exactly eight turns, that fanning changes nothing
after that, and that the leader is whoever has sold more.

The rest is only tested: that the wind behaves as a fluid and gusts deflect each other, that each
market is the same from both ends, how rivals aim, and what the page shows and does. The page's
tests play in Chromium, compare its figures with the same game played by the rules alone, and read
pixels back from the canvas. No test listens to the sound.

## Stet's parts

The page uses the starter's look, icons, and the widgets for dialogs, shortcuts, toasts and
tooltips. It leaves extra/data_table, since its only figures in rows, the sales on each sweep, read
better as a small bar chart.
