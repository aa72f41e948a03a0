# Straw Before They Ask

This is a game that runs in a browser. A valley has 320 barns that never place an order, and a straw
merchant has promised that none of them will run out. The dispatcher forecasts each barn's empty
day, builds a round for the urgent ones, and uses the wagon's leftover bales to top up the neighbors
that it happens to pass. You draw lanes, place stacks, add lofts and bring cold weather, and see
what that does to the promise and to the purse.

Barns are gold circles that fill and drain. A red rim means that a barn is urgent, and a mint one
that a top-up is coming in time. Dropped wisps slowly paint the rounds that have become habits.

To play, run this command, and open http://127.0.0.1:8080 in a browser that has WebGPU.

    stet run

## A first game

1. Press **Tab**, then **P** to pause, then **N**, and click **Move**. You're in a new valley, on
   "Day 2, Autumn", with "3,207 pence". Leave the mouse alone from here on.
2. Press **4** for Cold, and **Enter** to bring snow to the middle of the window.
3. Press **1** for Look, and then **Shift+Down** until a card comes up for Hazelfold barn, which
   takes up to three presses. It says "It has 8 of 15 bales." and "Maggie is passing on day 2, and
   will top it up."
4. Press **5** for Loft, and the purse says "This loft costs 80". Press **Enter**. That leaves
   "3,127 pence", and the card says "It has 8 of 25 bales."
5. Press **P** to go on. Soon the card says "The cold takes 200% more bedding."
6. Press **H** to hurry. After about 80 seconds, the page says "Year 1 made a profit of 15,362
   pence.", and still says "No barn has ever run out."

Next, try the mouse. Draw a bridge with Lane, or turn Top-ups off and watch the paces driven per
bale climb. Each button's tooltip gives its key.

## What's proved, and what's only tested

The compiler **proves** these promises, whatever the player does:

- Every bale is in a stack, on a wagon, in a barn or used, and the stocktake is worked out from
  those.
- No delivery overfills a barn.
- A top-up never takes bales or time that an urgent barn on its round needs.
- Every penny is accounted for, and you pay for just what's built.
- Money never moves a bale or changes a round, so the trade runs the same however full the purse is.
- Using a tool at the keyboard's sight changes the valley exactly as the mouse would.

It also proves each rule below that's marked *(proved)*. The proofs know nothing of distances, or of
the page's buttons and keys, and would hold even if the dispatcher never proposed a stop or the
brush laid no snow. They say nothing of a call that panics, since whatever indexes, sums and
`require` lines can't be proved are checked at run time.

The rest is **only tested**. That includes the map, the weather, the dispatcher's choices, and all
that the page shows or does with a press or a key. Tests in many valleys check that wagons keep to
the lanes and to their pace, deliver at the gate, and load in their own stack's yard. Routes are
compared with a plain search, and the dispatcher's rounds with some that were worked out by hand.

The merchant's promise is an aim, and isn't a rule. Tests show that it holds for a year in the first
eight valleys if they're left alone, and that top-ups save over a third of the driving in the first.
Nothing tests the mist or the ice, and the picture has only been drawn on a software GPU.

To check it all, run `stet prove --thorough` and `stet test --thorough --scripts`, which take about
a quarter of an hour.

## The rules

### Time, weather and straw

- A tick is a quarter of an hour, a day takes eight seconds, and a year has forty days. A day's last
  tick belongs to that day, in the accounts and in a barn's record, though its result first shows on
  the next.
- **Cold** is free, and brushes on snow, in which animals use up to three times the bedding. Snow
  drifts east, and winter brings a little of its own.
- Each fall of snow is kept for its five days, however much more is brushed on. *(proved)*
- Between deliveries, a barn uses straw at the rate for the weather where it stands. Its forecast is
  exact if the weather holds and no wagon comes. *(proved)*
- Each tick, the fields send one bale to each stack that isn't full. *(proved)*
- Those are the only new bales, apart from a new stack's. Wisps don't count as any part of a bale.
- A wagon loads only from its own stack, once it's due home, and takes all that it can. It unloads
  only at a stop that's due, where the barn takes as much of its share as it has room for.
  *(proved)*

### Rounds

- A stop is booked as urgent just if its barn would be empty within five days in its present
  weather. It then stays booked, as urgent or as a top-up, until it's due and is made. *(proved)*
- A proposed stop is refused only if it's out of order, if it or a later stop would be too late, or
  if the wagon hasn't the bales for it. *(proved)*
- A wagon always carries enough to fill each urgent barn ahead of it from empty, and fills it. The
  top-ups share the rest, in proportion to the room that each barn had when it was booked. A share
  is rounded down, and may come to nothing. *(proved)*
- A barn that comes after a top-up has straw until its own stop, even if the hardest frost comes at
  once. So an urgent barn that may already be too late goes ahead of its round's top-ups. *(proved)*
- A top-up puts the timetable back by no more than its own stop and 12 ticks, and is never booked
  while Top-ups is off. *(proved)*
- Without new top-ups, expect some barns to run out in winter.
- The most urgent barn, even one that may be too late, gets the wagon that can be there soonest,
  even if that's still out. A wagon needs 60 bales to set out.
- Each other urgent barn may add 50 ticks of driving, and one that may run out first has to be
  reached within 60 ticks of a straight drive. There are no part loads, so one that doesn't fit
  waits for another wagon.
- Top-ups are chosen once no more urgent barns fit, from the barns that are at least a third empty.
  Those that fill most for the least time come first, until all the leftovers are wished for. A barn
  that turns urgent while it waits for its top-up keeps its mint rim.

### Money

- The purse holds 4,000 pence as day 1 begins. A year's opening purse, plus sales, less wages,
  forfeits and building, is its closing purse, and the next year opens with that. *(proved)*
- Sales are 4 for each bale as it's used. Wages are 1 a tick for each wagon until it's due home. A
  forfeit of 100 is paid as a barn's last bale goes, and no more while it stands empty. Each tick
  goes into its own year's accounts. *(proved)*
- Profit is sales less wages and forfeits. The best year is the finished one with most profit, and
  the earlier wins a tie. *(proved)*
- **Accounts** opens this year's figures, last year's and the best year. The page gives each year's
  profit as it ends, and a barn's card counts the times that it has run out.
- Wages and forfeits can take the purse below zero. It's then red, and the trade goes on.

### Building

- Building is paid for at once, at the price that's worked out for the page to show. It never takes
  the purse below zero, exactly enough is enough, and a refusal leaves the valley as it was.
  *(proved)*
- Buying a lane or a stack leaves every booked stop as it was. *(proved)*
- A stack or a loft goes on the site or the barn that's picked for the pixel aimed at. *(proved)*
- The price, and a ring or a sketch, show beforehand, and are red while the purse can't pay.
- The tools work in a pause. Nothing that's built can be removed, and nothing is saved when the page
  is closed.

**Lane** draws a shortcut or a bridge, which rounds that are planned from then on can use.

- A lane goes wherever it's drawn, even through barns and stacks. It costs 2 a pace for the whole
  sketch, to the nearest penny, even if only a part is new.
- Paying for a lane always adds some lane. *(proved)*
- A sketch that's too short to add any, or only runs over or close beside a lane, is refused for
  that before the purse is asked. A click, a sketch under 6 paces or a dropped one does and says
  nothing.
- A pointer's sketch grows in steps of at least 6 paces, so a slow stroke can end that much short of
  the pointer. Only what's sketched is laid and paid for.

**Stack** places a stack in an open field.

- A stack costs 1,000, and comes with 450 bales and three wagons. There are at most twelve.
  *(proved)*
- A valley starts with six free ones, which is checked as it's made. No stack's track runs through a
  barn.
- A stack with no room, or a thirteenth, is refused for that before the purse is asked.

**Loft** picks a barn as Look does, but ignores wagons and stacks, whose cards still come up.

- A loft costs 80, and gives its barn room for 10 more bales. A barn can have one, and has none
  until it's bought. It comes empty, leaves the forecast as it was, moves no bale, and leaves every
  stop with its place and its time. *(proved)*
- If the barn has an urgent stop booked, that wagon sets 10 more bales aside, and its top-ups have
  10 fewer to share. It can't spare them if it hasn't 10 left over, or if any of those shares would
  come to nothing. Otherwise each of those top-ups is still offered a bale as the stops are made. A
  top-up that's booked already goes by the room that its barn had before the loft. *(proved)* That
  the dispatcher books nothing later that would take a top-up's last bale is only tested.
- A loft is refused, in this order, if there's no barn there, if the barn has one, if the purse
  can't pay, or if its wagon can't spare the bales, which lasts at most until that has called. Once
  a barn is picked, it's proved that there's no other refusal. The order is only tested.
- The tool's ring is red only for the purse, and there's none where there's no barn.
- The dispatcher treats the barn as it would any of that size. Its circle keeps its size, shows how
  full the whole is, and wears a small white roof. Its card mentions the loft, and it has no more
  sheep than before.

### The mouse and fingers

- With **Look**, point at a barn, a wagon or a stack to read its card and see its round, or tap to
  keep the card up. Drag to move the view, and scroll or pinch to zoom.
- Moving the view, reading cards and dropping a sketch never change the valley, though a Cold brush
  that's held down goes on working as the view moves under it. *(proved)*
- Lane, Stack and Loft build when they're let go. If a key chooses another tool meanwhile, the
  sketch or ring and its price stay up, and letting go still builds. But if that tool is Look, the
  press is dropped once the pointer moves on.
- A finger uses the tool once it slides or lifts. One that only drifts counts as a tap where it ends
  up, so its stack, loft or snow goes where the ring is as it lifts.
- Once two fingers are down together, anywhere on the page, neither uses the tool. Those that are on
  the valley move the view.
- The purse, the accounts, the toolbar and the toasts stop a press, and letting go over one of them
  drops the press or its sketch without a message. Cards, the masthead, the stocktake and the
  forecast let a press through to the valley.

### The keys

- A small **sight** marks the middle of the window when you tab to the valley, or press an arrow or
  Enter there. It stands in for an idle pointer, with its cards and rings, and the hint gives the
  tool's keys. It goes when the valley loses the focus, or a pointer moves or presses on it.
- The **arrows** move the view by a tenth of the window, or by 6 pixels with Shift, and + and -
  zoom.
- **Enter** uses the tool at the sight, even if that same press brings the sight up. Holding it down
  counts once.
- With Lane, the first Enter fixes the start, and the second lays a straight lane from there to the
  sight. Escape drops the sketch, and so does another tool, a new valley, or the sight's going.
- Using a tool at the sight counts as a click in the middle of the window, or for a lane, as a
  stroke that goes from end to end in one move, with the same price and the same refusal. Moving the
  view never shifts a lane's start, and a dropped one is forgotten. *(proved)*
- While the accounts cover the sight's middle, Enter with Lane, Stack or Loft does nothing, and the
  page says that they're in the way. Look and Cold still work there.
- While a pointer is pressed on the valley, Enter does nothing, and the arrows move the view without
  bringing up the sight.
- Tab reaches the Accounts button after the toolbar. Accounts that are open stay open in a new
  valley.

## Limits

- A long blizzard can empty barns, and the page then says so. So, rarely, can winter's own snow, as
  it does in the first year in 5 of the first 1,200 valleys, beginning with number 383.
- Empty barns aren't served in the order in which they ran out, so an endless blizzard can leave one
  empty for weeks.
- Cold can earn more in sales than it costs in forfeits, and can make a small barn urgent while it's
  full.
- A barn whose last bale goes in a day's last tick is forecast to be empty on the next day.
- Escape doesn't drop a pointer's stroke, and whatever stretches a sketch raises its price.
- Going over a lane occasionally adds a scrap of lane, and then costs the whole sketch.
- A stack's ring can be about 85 paces from the pointer, so a stack can still go up beneath a panel.
- A toast over the sight doesn't stop Enter.
- Each click of a double click counts, and a held key other than Enter repeats.

## The code

| In site/src | What's there |
|-|-|
| rules/ | Barns, the ledger, the rounds and the books, in whole numbers. Start with trade.stet. |
| valley/ | The map, the weather and the dispatcher, which can only propose stops to the rules. valley.stet makes a valley, and its parts are buying, statuses, tick, records and money_proof. |
| world, motion, wisps | The valley in real time, and the movement that's only for show. |
| picture/ | The shaders, a file for each kind of thing. picture.stet draws them in order. |
| controls/ | The settings, the pointer and the keys, which queue gestures for the hand. A press's life is in pointer.stet. |
| session, hand | What those gestures do to the valley and the view. |
| subject, report, refusals | What the player is told: the cards, the panels' figures, and why something wasn't built. |
| parity | The proofs that the keys do what the mouse does. The page doesn't call it, or money_proof. |
| app, stage, toolbar, panels, purse | The page. stage.stet has the loop that runs each frame. |

A file's own tests are beside it. Those that span several files are filed by subject, in lanes,
stacks, lofts, years and first_game, and in controls/fingers and controls/pinches. The helpers that
open and play the page are in viewer.tests, and those that run a valley without it are in
valleys.tests.

The page uses Stet's look, icons, dialog, toasts, tooltips, shortcuts and extra/gestures, and
extra/data_table for the accounts. It leaves extra/zoomable, which would magnify the canvas instead
of having it drawn afresh. The stocktake is five labeled figures, and not a table.
