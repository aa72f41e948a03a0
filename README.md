# Straw Before They Ask

A valley of 320 barns that never place an order, and a straw merchant who has promised that none of
them will run out. The dispatcher forecasts each barn's empty day, builds a round for the urgent
ones, and shares the wagon's leftover space among the neighbors that it happens to pass. Barns are
gold circles that fill and drain, with a red rim when they're urgent and a mint one when a top-up is
coming. Dropped wisps slowly paint the rounds that have become habits.

    stet run    # serves it at http://127.0.0.1:8080, for a browser that has WebGPU

## What you can do

- **Cold:** brush on snow, in which animals use up to three times the bedding. It drifts east, and
  thaws in five days. Winter brings a little of its own.
- **Lane:** draw a shortcut or a bridge, for 2 pence a pace. Rounds that are planned from then on can
  use it.
- **Stack:** place a stack, which comes with three wagons, for 1,000 pence. There can be twelve.
- **Loft:** give a barn room for 10 more bales, for 80 pence. Each barn can have one.
- **Look:** point at a barn, a wagon or a stack to read its card and see its round, or tap to keep its
  card up. Drag to move, and scroll or pinch to zoom.
- Turn **Top-ups** off, and watch the paces driven per bale climb. You can also pause, hurry, or move
  to a new valley. Each button's tooltip gives its key. Top-ups that are booked already are still
  made, and without new ones, expect some barns to run out in winter.

### The purse

Each valley's purse holds 4,000 pence as day 1 begins, and its first six stacks are free.

- **Sales** are 4 for each bale, as it's used. **Wages** are 1 for each quarter of an hour that a wagon
  is out. A **forfeit** of 100 is paid each time that a barn runs out, and its card keeps count. Wages
  and forfeits can take the purse below zero. It's then red, and the trade goes on. Cold is free.
- **Building** is paid for at once. The price shows beforehand, and is red, with its ring or sketch,
  while the purse can't pay. Nothing is then built. A stack with no room, or a thirteenth, is refused
  for that first.
- **A lane's price** goes by its whole sketch, to the nearest penny, even if only a part of it is new. A
  sketch that would add no lane is refused, ahead of the purse's refusal: it's too short, or only runs
  over or close beside a lane that's there. A click, a sketch under 6 paces or one that's dropped does
  nothing, and says nothing.
- **Accounts**, beside the purse, opens this year's and last year's figures, and the best finished
  year. The earlier wins a tie. A year is forty days, and the page gives its profit as it ends.
  **Profit** is sales less wages and forfeits, and leaves building out.

### Lofts

- The tool picks a barn as Look does, but ignores wagons and stacks, and rings it. It builds when it's
  let go, or on Enter, even in a pause.
- A loft comes empty, and the animals use straw no faster, so the forecast doesn't change. The
  dispatcher treats the barn as it would any of that size. Its circle keeps its size, shows how full the
  whole is, and wears a small white roof. Its card says that it has a loft.
- A loft is refused, in this order, if there's no barn there, if the barn has one already, if the purse
  can't pay, or if **a wagon is on its way to fill that urgent barn and hasn't 10 bales to spare**. Nor
  can it spare them if any top-up on its round would then have its share of the present leftovers
  rounded down to nothing. That refusal lasts at most until the wagon has called.
- If that wagon can spare the 10 bales, they're set aside at once, so its top-ups may be smaller. A top-up
  that's booked already keeps the share that it had before its barn's loft.

### Without a pointer

- A small **sight** marks the middle of the window when you tab to the valley, or press an arrow or
  Enter there. It goes when the valley loses the focus, or a pointer moves or presses on it. While it
  shows, it stands in for an idle pointer, with its cards and rings, and the hint gives the tool's keys.
- The **arrows** move the view by a tenth of the window, or by 6 pixels with Shift. + and - zoom.
- **Enter** uses the tool at the sight, as a click would, even in a pause or if that same press brings
  the sight up. Holding it down counts once.
- While the accounts cover the sight's middle, Enter with Lane, Stack or Loft does nothing, and the page
  says that they're in the way. Look and Cold build nothing, and still work there.
- With **Lane**, the first Enter fixes the start on the map, and the second lays a straight lane from
  there to the sight. As with the mouse, ends that are under 6 paces apart lay nothing. Escape drops
  the sketch, and so does another tool, a new valley, or anything that makes the sight go.
- While a pointer is pressed on the valley, the tool is the pointer's. Enter does nothing, and the
  arrows move the view without bringing up the sight.

## The rules

A tick is a quarter of an hour. An urgent barn *on a round* is one that was urgent when its stop was
booked. These are **proved**, whatever the player does:

- **Every bale is in a stack, on a wagon, in a barn or used.** The four always add up to all the
  bales that there have been, and the figures that are worked out for the panel are the ledger's own.
- **Bales move only where they should.** Each tick, the fields send one to each stack that isn't
  full. A wagon loads only from its own stack, once it's due home, and then takes all that it can.
  It unloads only at a stop that's due, and into that stop's barn.
- **No delivery overfills a barn.** A barn takes as much of what it's offered as it has room for.
- **A top-up never takes bales that an urgent barn on its round needs.** The wagon always carries
  enough to fill each urgent barn ahead of it from empty, and each is filled when its stop is due.
  The top-ups share the rest, in proportion to the room that each barn had when it was booked. A share
  is rounded down, and may come to nothing.
- **A top-up never takes time that an urgent barn on its round needs.** A barn that comes after a
  top-up has straw until its own stop, even if the hardest frost comes after the wagon has set out.
- **A stop stays booked until it's due, and is then made.** A proposed stop is refused only if it's
  out of order, it or a later stop would be too late, or the wagon hasn't the bales for it.
- **A top-up is for a barn that the wagon is passing.** The dispatcher books one only if it puts the
  timetable back by no more than its own stop and twelve ticks, and never while top-ups are off.
- **A stop is booked as urgent just if its barn would be empty within five days.** That forecast is
  exact if the weather holds and no wagon comes. Between deliveries, a barn uses straw at the rate for
  the weather where it stands.
- **Each fall of snow is kept for its five days,** however much more is brushed on. How cold it makes
  the barns is only tested.
- **There are at most twelve stacks, with three wagons each.** A valley starts with six, which is
  checked as it's made.
- **Using a tool at the sight changes the valley exactly as the mouse would,** in any valley and view.
  It's a click in the middle of the window, or for a lane, a stroke that goes from one end to the other
  in one move, with the same price and the same refusal.
- **Moving the view, reading cards and dropping a sketch never change the valley.** A Cold brush that
  a pointer is holding down does go on working as the view moves under it. A dropped sketch's start is
  forgotten, and moving the view never shifts one.
- **Every penny is accounted for.** Year 1 opens with 4,000. A year's opening purse, plus sales, less
  wages, forfeits and building, is its closing purse, and the next year opens with that. All sales
  together are 4 for each bale used.
- **Each tick goes into its own year's accounts,** and a year has forty days. A wagon costs 1 a tick
  until it's due home. A barn costs 100 as its last bale goes, and no more while it stands empty. The
  best year is the finished one with most profit, and the earlier wins a tie.
- **You pay for just what's built, at the price that's worked out for the page to show.** That's 1,000
  for a stack and 80 for a loft. Nothing is built for free, exactly enough is enough, building never takes
  the purse below zero, and a refusal leaves the valley as it was. Paying for a stack or a loft always
  gets you one, and paying for a lane always adds some lane. Which sketches are refused for adding none,
  and that a lane is 2 a pace and follows its sketch, are only tested.
- **A stack or a loft goes where the tool was aimed:** on the site or the barn that's picked for that
  pixel. That the ring is drawn there, and that the aim follows a finger, are only tested.
- **No barn has two lofts.** A barn holds what it first did, or 10 more if it has a loft. A new valley has
  none, and only buying one changes that. The loft comes empty, and leaves the forecast as it was in any
  weather. Once a barn is picked, its loft is refused only for the reasons given above. Which barn is
  picked is only tested.
- **A loft never leaves a booked top-up with no bales.** A round that has set bales aside for a loft still
  has at least one for each of its top-ups, and making a stop keeps that true for the rest. That the
  dispatcher books nothing later that would take that bale is only tested.
- **Money never moves a bale or changes a round.** The trade runs the same however much is in the purse.
  Buying a lane or a stack leaves every booked stop as it was. A loft moves no bale, and leaves every stop
  with its place and its time. But if its barn has an urgent stop booked, 10 more bales are set aside for
  that, so the wagon's top-ups have 10 fewer to share.

The proofs know nothing of distances, or of the page's buttons and keys. They would also hold if the
dispatcher never proposed a stop, or the brush laid no snow. They say nothing of a call that panics:
indexes, sums and `require` lines that the compiler can't prove are **checked at run time**. The rest
is **only tested**:

- That the timetable is true to the map. Wagons keep to the lanes, never exceed their pace, deliver
  only at the gate, and stand in the yard of the stack that they load from. That's tried in many
  valleys, with random moves by the player. Routes are compared with a plain search, and no stack's
  track runs through a barn.
- That the twelve ticks are real driving, that barns which need a stop get one, and the dispatcher's
  other choices, below. Each is compared with rounds on a straight road, worked out by hand.
- That a valley with no loft plays as it did before there were any, by the first valley's accounts.
- That top-ups save over a third of the driving in the first valley.
- The promise itself, which holds for a year in the first eight valleys if they're left alone. It
  is the merchant's aim, and isn't a rule: a long blizzard can empty barns, and then the page says so.
  So, rarely, can winter's own snow in a valley that's left alone. That happens in the first year in 5
  of the first 1,200 valleys, beginning with number 383.
- Which key does what, when the sight shows, and that Enter is ignored when it repeats or a pointer is
  pressed.
- That nothing is built by a pinch, by letting go over a panel, or by Enter beneath the accounts.
- That the page shows the purse, the prices and the accounts as they're worked out, and when they're
  red. Which refusal comes first, the day on a barn's card, and the notice at a year's end.
- The map, the weather, the tools, the cards, the panels and the picture. Page tests look in the
  picture for fields, water, lanes, trees, barns, lofts, stacks, wagons, flying bales, wisps, their glow,
  snow, sheep and the sight. Nothing tests the mist or the ice, and it has only run on a software GPU.

## Where the brief was silent

- A day takes eight seconds, and a year has forty days. A barn is urgent if it would be empty within
  five days in its present weather. Whether a stop is urgent is settled when its round is planned.
- The time that a barn *needs* is reckoned for the hardest frost, since the player can bring one at
  any moment. An urgent barn that may already be too late is still served, ahead of its round's top-ups.
- The most urgent barn gets the wagon that can be there soonest, even if that's still out. A wagon
  needs 60 bales to set out. Each other urgent barn may add 50 ticks of driving to its round, and one
  that may run out first has to be reached within 60 ticks of a straight drive. Top-ups are chosen
  only once no more urgent barns fit.
- There are no part loads. An urgent stop always fills its barn, and an urgent barn that doesn't fit a
  round waits for another wagon.
- A stop that's booked as a top-up stays one, with its share and its mint rim, even if the barn turns
  urgent. Mint means that straw is coming in time.
- A top-up may add 12 ticks of driving, for a barn that's at least a third empty. Those that fill most
  for the least time are chosen first, until all the leftovers are wished for.
- The fields send each stack a bale every quarter of an hour, until it's full. Those are the only new
  bales, apart from the 450 that a new stack starts with. Wisps don't count as any part of a bale.
- A finger uses the tool once it slides or lifts. One that only drifts counts as a tap where it ends up,
  so its stack, loft or snow goes where the ring is as it lifts.
- Once two fingers are down together, anywhere on the page, neither uses the tool. Those that are on the
  valley move the view.
- The player's lanes go wherever they're drawn, also through barns and stacks.
- A day's last quarter of an hour belongs to that day, for the accounts and for the day on which a
  barn ran out, though the page first shows its result as the next day begins.
- A pointer's sketch grows in steps of at least 6 paces, so a slow stroke can end that much short of the
  pointer. Only what's sketched is laid and paid for. If a key chooses any tool but Look during a stroke or
  a press, its sketch or ring and its price stay up, since letting go still builds it.
- The Loft tool's ring is red only for the purse, and there's none where there's no barn. Cards still
  come up for wagons and stacks while it's chosen. A loft adds no sheep.
- A press on the purse, the accounts, the toolbar or a toast doesn't reach the valley. Letting go over
  one of them drops the press or the sketch, without a message.
- The accounts' button comes after the toolbar for Tab. Accounts that are open stay open in a new valley.
- Lanes, stacks and lofts can't be removed, and nothing is saved when the page is closed.

## Limits

- Choosing Look drops a stroke or a press, once the pointer moves on. Escape doesn't drop a pointer's,
  and whatever stretches a sketch raises its price.
- Cards, the masthead, the stocktake and the forecast let a press through to the valley.
- Each click of a double click counts, and a held key other than Enter repeats.
- Empty barns aren't served in the order in which they ran out, so an endless blizzard can leave one
  empty for weeks.
- Cold can earn more in sales than it costs in forfeits, and can make a small barn urgent while it's full.
- A barn whose last bale goes in a day's last quarter of an hour is forecast to be empty on the next day.

## The code

| In site/src | |
|-|-|
| rules/ | Barns, the ledger, the rounds and the books, in whole numbers. Start with trade.stet. |
| valley/ | The map, the weather and the dispatcher, which can only propose stops to the rules. `Valley.tick`, buying and `dispatch` have claims too. |
| picture/ | The shaders, a file for each kind of thing. picture.stet draws them in order. |
| world, motion, wisps | The valley in real time, and the movement that's only for show. |
| session, hand, subject, report | What the player does, and what they're told. A `Session` claims that it obeys the Top-ups setting. |
| parity | The proofs that the keys do what the mouse does. The page doesn't call it. |
| app, stage, controls, toolbar, panels, purse | The page. |

The page uses Stet's look, icons, dialog, toasts, tooltips, shortcuts and extra/gestures, and
extra/data_table for the accounts. It leaves extra/zoomable, which would magnify the canvas instead of
having it drawn afresh. The stocktake is five labeled figures, and not a table.

To check it, run `stet prove --thorough` and `stet test --thorough --scripts`. The page tests draw
in software, and take about ten minutes.
