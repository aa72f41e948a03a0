# Reviews

Nothing below is still open. Bug 4 and most of the questions are settled as the page behaves, and are
under "Limits" in README.md. The other bugs are fixed, and a lane that would add nothing is refused.

## 2027-01-09, at eebfe26

**Tried, in the page:** the mouse, a finger and the keys; changing tools or opening the dialog during a
press; letting go over the panels; four window sizes; and a year of building, after which the stocktake
and both years' accounts added up. **Without the page:** the maps of 400 valleys, 150 first years, eight
valleys left alone for five years, twenty with three years of random building and snow, blizzards,
2,100 short lanes, and 3,000 lanes drawn across others, which all joined. No bale was lost, no barn was
overfilled, and nothing panicked.

### Bugs, worst first

Each was seen in the page, in valley 1 and a window of 996 by 678. Begin with Tab and P, which pauses
it as day 2 begins, with 3,140 pence.

1. **A short lane is paid for, and nothing is laid.**
   - *Input:* press 2, Left, Enter, Shift+Right, Enter. Or draw from (634, 530) to (644, 530) with the mouse.
   - *Right:* a lane of 10 paces for 20 pence, or no lane and no charge. README.md says that you pay for
     just what's built, and that a sketch that's "too short to lay costs nothing".
   - *Seen:* the purse falls to 3,120, the field is bare even at full zoom, and the page says nothing. Nor
     was any lane of 7, 10 or 11 paces laid in an open field, though all of 13 were. The bare spot
     also no longer has room for a stack: one that's asked for there now stands at (663, 551).

2. **After a loft is built, another barn's promised top-up can bring no straw.**
   - *Input:* press 5 and H, and pause 23 seconds later, on day 13. Foxcote barn, at (248, 534), has 7 of
     12 bales, and "Punch is passing on day 13, and will top it up." Give Withycombe barn, at (199, 366),
     a loft, and go on until Punch has called at Foxcote.
   - *Right:* Foxcote gets some straw, or the page stops promising it. README.md lets a loft shrink the
     top-ups' share, but also says "Mint means that straw is coming in time."
   - *Seen:* the stop stays booked, and delivers nothing. Foxcote still has 7, where without the loft it
     has 11. Likewise, pause after 25.5 seconds, and build lofts at (419, 386), (349, 312), (237, 343) and
     (229, 309). The card of Stanshaw barn, at (443, 356), which is three days from empty, still promises
     a top-up. It's left with 11 of 28, and not 27. No top-up was empty without lofts, and no barn was
     seen to run out because of one.

3. **A stack can be bought unseen beneath the accounts.**
   - *Input:* open the accounts and choose Stack. Press the mouse at (560, 400), slide onto the accounts,
     130 pixels from the window's left and 250 from its top, and let go.
   - *Right:* nothing is bought. README.md says of the purse and the accounts that "nothing is bought
     unseen beneath them".
   - *Seen:* 1,000 is paid, for a stack that's wholly hidden until the accounts are closed, and can't be
     removed. Letting go over the toolbar buys one too.

4. **Choosing Look during a stroke or a press throws it away.**
   - *Input:* with Lane, drag from (560, 640) to (660, 640), which shows a price of 200. Still holding the
     mouse, press 1, move on to (665, 640), and let go.
   - *Right:* the lane is laid. README.md says that if a key chooses another tool, the sketch and its
     price stay up, "since letting go still builds it". With 4 in place of 1, they do.
   - *Seen:* the price goes as the mouse moves, and nothing is laid or paid. A stack or a loft that's
     being pressed down is dropped in the same way.

### For the owner to decide

- **Should the barn that has been empty longest come first?** With snow renewed over the whole valley
  every two days, Rushshaw barn, at (368, 91), stood empty from day 8 until the trial ended on day 42,
  while the barns beside it had two and four deliveries. The first 40 barns by number had 239 deliveries,
  and the last 40 had 149.
- **Should breaking the promise pay?** The same snow over just the north empties barns 73 times in a year,
  and leaves the purse about 5,000 fuller than leaving the valley alone does.
- **Is the loft's fourth refusal wanted?** README.md calls it rare. In valley 1's first year, it applies to
  2% of the time that barns wait for an urgent stop. Under that northern snow it's 50%, and lasts for up to
  four and a half days.
- **Should a press on a card reach the valley?** At 360 by 640, with Stack chosen, a tap on a barn's card
  buys a stack for 1,000. The masthead, the stocktake and the forecast let a press through too.
- **Which day is a barn empty on, if its last bale goes in a day's last quarter of an hour?** With top-ups
  off from day 2, Fernfield's card says "forecast to be empty on day 96", and a tick later "It has run out
  once, on day 95."

## 2027-01-09, a second look, at a981ba2

The code is the same as above, so bugs 1 to 4 are still open. These are numbered on from them.

**Tried, in the built site in Chromium, with a software GPU:** fingers that drift or land on a panel, a
finger and a mouse together, double clicks, held keys, the other mouse buttons, keys in the dialog, eight
small windows and tablets, resizing during a stroke, the accounts at a year's end, and 25 new valleys in
a row, over which the script's memory hardly grew. **Without the page:** three valleys left alone for
forty years, and six with a loft on every barn for five, in which no barn ran out. Also forty valleys for
two years with random stacks, and again with random lanes, which had one shortage between them. Nothing
panicked.

### Bugs, worst first

Each is in valley 1, paused on day 2, and was seen both in Chromium and in a test's tab. Places are
**pixels of the window**, and not paces.

5. **A finger that drifts a little builds somewhere other than where the ring is.**
   - *Input:* on a touch screen of 360 by 640, choose Loft. Put a finger down at (78, 290), slide it to
     (84, 284), and lift it.
   - *Right:* Fernridge barn gets the loft. It has the ring and the card as the finger lifts, and the
     ticket says that "a ring marks the barn" and that the tool "acts when it's let go".
   - *Seen:* Birchwick barn gets it, for 80, and it can't be removed. Slides of 3 to 9 pixels between the
     two all did this, and those of 11 and 14 didn't. Stack does it too (tried in Chromium alone). Press
     at (141, 248), and slide to (149, 248). The ring is at about (187, 253), and 1,000 is paid for a
     stack at about (104, 238), some 175 paces away.

6. **A pinch buys a stack if one of its fingers lands on the purse, the accounts or a toast.**
   - *Input:* on the same screen, choose Stack. Put one finger on the purse at (60, 105), and another on
     the valley at (200, 380). Spread them, the second to (200, 420), and lift both.
   - *Right:* nothing is bought. README.md says that "a pinch only moves the view".
   - *Seen:* 1,000 is paid for a stack, whichever finger lands first. With the first finger at (60, 160),
     just below the purse, nothing is bought. On this screen, the open accounts reach to within 10 pixels
     of the window's middle, and so are easy to land on.

7. **In a short window, the accounts hide the sight, and Enter buys a stack unseen beneath them.**
   - *Input:* in a window of 640 by 360, which is 1280 by 720 at a browser zoom of 200%, open the
     accounts. Tab to the valley, and press 3, Up and Enter.
   - *Right:* the sight can be seen, or nothing is bought. README.md says that the sight "marks the
     middle of the window", and of the purse and the accounts that "nothing is bought unseen beneath
     them".
   - *Seen:* the sight is wholly hidden, and 1,000 is paid for a stack that's hidden too until the
     accounts are closed. Unlike bug 3, this needs no pointer. The accounts also cover the middle at 568
     by 320 and 320 by 568.

### For the owner to decide

- **Should a double click's second half build?** With Stack chosen, a double click on the new valley
  dialog's Cancel buys a stack where the button was, for 1,000. One on Move, or a double tap, buys it in
  the new valley. A double click on a field buys two stacks.
- **Should a lane that's drawn close beside another cost anything?** A stroke of 100 paces from
  (870, 480) to (970, 480) on the map, which straightens a bend, costs 200 and lays nothing, and the page
  doesn't say so. A test has going over a lane cost the full price, but README.md says that lanes "go
  wherever they're drawn".
- **Should a stroke by a pointer be easier to back out of?** Escape drops only a lane that the keys
  began. With the mouse down it does nothing, and letting go pays. Turning a phone under a still finger
  stretched a sketch from 83 pence to 581, which lifting paid. Moving the mouse during a finger's stroke
  stretched one from 100 to 3,499.
- **Should a held key count once, as Enter does?** Holding T flips Top-ups on every repeat, so where it
  ends up is chance.
- **Should a full barn be urgent?** In valley 3, left alone, Rushshaw barn is booked as urgent on day 52
  with 10 of 10 bales, just after it was filled. The wagon calls, and delivers nothing. It follows the
  five-day rule, and was the only empty delivery in two years of each of twelve valleys.
