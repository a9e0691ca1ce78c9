# Reviews

## 2027-01-08, at 5b01dbe

I found one small bug, and no way to break the spec's three rules.

### What I tried

- **The rules alone:** 160 whole days with random sweeps and peppers, in all four markets. None
  panicked, left aroma or a shopper in a wall, or had bars that didn't add up to the score. Over 300
  more days looked for ties at closing.
- **The built page, in Chromium:** solo days and matches, by mouse, keys, finger and pen, on a
  desktop and on phone sizes either way up. That took in double and held presses, keys while a
  dialog is open, changing market during a sweep, and about 1,900 random inputs and resizes.
- **Addresses:** negative, 64-bit, oversized, repeated and malformed crowds, and Back.
- **Best wins:** two tabs winning in different markets, and storage that's refused, full or cut
  short. No readable win was lost. A refused clipboard shows the link instead.

I tried no real phone, screen reader or other browser, and didn't listen to the sound.

### Bugs

**1. A press on Pepper that began on one player's turn switches on the other player's pepper.**

- Input: open `?market=makola&crowd=2&players=2`. On Orange's turn, hold the mouse button or a
  finger down on Pepper, press F, and then let go. Press F for Blue.
- Right answer: Blue's pepper stays off, and Blue still has two. README.md says "One press, one
  player", and a press that's held over on Set, the market or a key already does nothing.
- What it did: Orange's sweep was set with no pepper, and letting go switched Blue's on. After the
  sweep Blue had "Pepper ×1" and Orange "Pepper ×2". Blue can switch it off, if they notice in time.

### For the owner to decide

**Should someone who smells both cooks exactly alike go home hungry?** README.md says that they do.
But the ticket has every hungry shopper who can smell a cook's jollof buy a plate, and the help
mentions no exception. It happens in Balogun when two players mirror each other's aims.

Open `?market=balogun&crowd=7&players=2`. On sweep 1, Orange presses Down six times and Right five,
and Blue presses Down six times and Left five. Both hold those aims, and on sweep 8 each presses Up
16 times and P. Half time says 25 to 31, with 4 hungry. One of the four stands in the middle of the
market, in both aromas, each over 40 times as strong as can be noticed. Played that way by the rules
alone, 13 of crowds 0 to 49 left someone like that, and crowd 39 ended 26 to 26. None of the 160
random days did.

README.md's other gaps that a player could meet are ones that the owner has already accepted: the
first gate's advantage, a pointer's weak sweep at a near wall, and a game that isn't saved. So is a
double tap that moves an aim. At 390x664, one on "Swap ends" left Blue at strength 20 on day 2.

## 2027-01-08, at a160c8d

I looked where the review above didn't, and found one more bug. Its Pepper bug is still there.

### What I tried

All but the last were on the built page, in Chromium.

- **Interruptions:** the browser's graphics restarting, a tab frozen during a sweep, and the help
  open at closing. I also left during a last sweep, won by more on another page, and came Back to
  finish the first game. The better win stayed.
- **Fair matches:** one in each market, with random mouse aims, keys and peppers that day 2 repeated
  from each end. All four were draws. A mouse left on the market at half time took nobody's aim.
- **Stray presses:** double taps and clicks on the welcome's buttons, double taps on Markets where
  it lies over Pepper, Set or the sound, and keys with Caps Lock, Shift, Ctrl or Alt.
- **Other ways of using it:** the names and turns that a screen reader is given, Tab, high contrast,
  larger text on a phone, and which sounds start in the demo, in a match and when muted.
- **Time and memory:** a sped-up demo didn't grow in two minutes, and saved nothing. With the
  processor slowed six times, a sweep took 15 seconds.
- **The rules alone:** 128 days of flat-out and gentle sweeps in eight directions, some reversing on
  each turn. On no tick was a shopper in a wall, or the wind one that README.md says would favor the
  west and the north.

I tried no real phone, screen reader or other browser, and didn't listen to the sound.

### Bugs

**1. Once the browser's graphics have restarted, the market is a tiny patch in a blank canvas.**

- Input: open `?market=makola&crowd=7` in a 900x640 window, and press F. When the sweep is over,
  restart Chromium's GPU process, as DevTools' `Browser.crashGpuProcess` does. The canvas gets
  `contextlost` and then `contextrestored`. I forced this, but a player can meet it when a graphics
  driver resets, or a phone takes back memory while they're in another app.
- Right answer: the market is drawn as it was, since the browser has given the canvas back and the
  game is still going. It can't be aimed without its picture, and a reload throws it away.
- What it did: with no message, the 850x498 canvas went blank but for 87x51 pixels in its top left
  corner. That patch had the aromas and the people, and no ground, walls or stalls. The controls and
  scores went on working. It stayed so for the other seven sweeps, after "Try this crowd again", and
  after choosing Makola in Markets. A match at 390x664 did the same. Turning that phone put it
  right, and on the desktop so did choosing a different market.
