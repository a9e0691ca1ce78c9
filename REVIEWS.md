# Reviews

## 2027-01-08, at 5b01dbe

I found one small bug, and no way to break the spec's three rules.

### What I tried

- **The rules alone:** 160 whole days with random sweeps and peppers, in all four markets. None
  panicked, left aroma or a shopper in a wall, or had bars that didn't add up to the score. Over 300
  more days looked for ties at closing.
- **The built page, in Chromium:** solo days and matches, by mouse, keys, finger and pen, on a
  desktop and on phone sizes either way up. That took in double and held presses, keys while a
  dialog is open, changing market during a sweep, and about 1,900 random inputs and resizes.
- **Addresses:** negative, 64-bit, oversized, repeated and malformed crowds, and Back.
- **Best wins:** two tabs winning in different markets, and storage that's refused, full or cut
  short. No readable win was lost. A refused clipboard shows the link instead.

I tried no real phone, screen reader or other browser, and didn't listen to the sound.

### Bugs

**1. A press on Pepper that began on one player's turn switches on the other player's pepper.**

- Input: open `?market=makola&crowd=2&players=2`. On Orange's turn, hold the mouse button or a
  finger down on Pepper, press F, and then let go. Press F for Blue.
- Right answer: Blue's pepper stays off, and Blue still has two. README.md says "One press, one
  player", and a press that's held over on Set, the market or a key already does nothing.
- What it did: Orange's sweep was set with no pepper, and letting go switched Blue's on. After the
  sweep Blue had "Pepper ×1" and Orange "Pepper ×2". Blue can switch it off, if they notice in time.

### For the owner to decide

**Should someone who smells both cooks exactly alike go home hungry?** README.md says that they do.
But the ticket has every hungry shopper who can smell a cook's jollof buy a plate, and the help
mentions no exception. It happens in Balogun when two players mirror each other's aims.

Open `?market=balogun&crowd=7&players=2`. On sweep 1, Orange presses Down six times and Right five,
and Blue presses Down six times and Left five. Both hold those aims, and on sweep 8 each presses Up
16 times and P. Half time says 25 to 31, with 4 hungry. One of the four stands in the middle of the
market, in both aromas, each over 40 times as strong as can be noticed. Played that way by the rules
alone, 13 of crowds 0 to 49 left someone like that, and crowd 39 ended 26 to 26. None of the 160
random days did.

README.md's other gaps that a player could meet are ones that the owner has already accepted: the
first gate's advantage, a pointer's weak sweep at a near wall, and a game that isn't saved. So is a
double tap that moves an aim. At 390x664, one on "Swap ends" left Blue at strength 20 on day 2.
