# Straw Before They Ask

A valley of 320 barns that never place an order, and a straw merchant who has promised that none of
them will run out. The dispatcher forecasts each barn's empty day, builds a round for the urgent
ones, and shares the wagon's leftover space among the neighbors that it happens to pass. Barns are
gold circles that fill and drain, with a red rim when they're urgent and a mint one when a top-up is
coming. Dropped wisps slowly paint the rounds that have become habits.

    stet run    # serves it at http://127.0.0.1:8080, for a browser that has WebGPU

## What you can do

- **Cold:** brush on snow, in which animals use up to three times the bedding. It drifts east, and
  thaws in five days. Winter brings a little of its own.
- **Lane:** draw a shortcut or a bridge. Rounds that are planned from then on can use it.
- **Stack:** place a stack, which comes with three wagons. There can be twelve.
- **Look:** point at a barn, a wagon or a stack to read its card and see its round, or tap to keep its
  card up. Drag to move, and scroll or pinch to zoom.
- Turn **Top-ups** off, and watch the paces driven per bale climb. You can also pause, hurry, or move
  to a new valley. Each button's tooltip gives its key.

## The rules

These are **proved** of the code in site/src/rules, whatever the dispatcher and the player do:

- **Every bale is in a stack, on a wagon, in a barn or used.** The four always add up to all the
  bales that there have been, and the figures that are worked out for the panel add up too.
- **No delivery overfills a barn.** A barn takes as much of what it's offered as it has room for.
- **A top-up never takes bales that an urgent barn on its round needs.** The wagon always carries
  enough to fill each urgent barn ahead of it from empty, and each is filled when its stop is due.
- **A top-up never takes time that an urgent barn on its round needs.** No barn is ever empty while
  it waits behind a top-up, even if the hardest frost comes after the wagon has set out. A stop
  stays booked until it's due.

The proofs are about a timetable, and would also hold if nothing were ever booked. The rest is
**only tested**:

- That wagons can keep the timetable: they never exceed their pace, and deliver only at the gate.
- The forecast, the choice of urgent barns and top-ups, the sharing of leftovers in proportion to
  each barn's room, and that top-ups save over a third of the driving in the first valley.
- The promise itself, which holds for a year in the first eight valleys if they're left alone. It
  isn't a rule: a long blizzard can empty barns, and then the page says so.
- The map, the weather, the tools, the panels and the picture. Page tests look in the picture for
  fields, water, lanes, trees, barns, stacks, wagons, flying bales, wisps, snow and sheep. Nothing
  tests the glow of the wisps, the mist, the ice or a pinch, and it has only run on a software GPU.

## Where the brief was silent

- A day takes eight seconds, and a year has forty days. A barn is urgent if it would be empty within
  five days in its present weather. Whether a stop is urgent is settled when its round is planned.
- The time that a barn *needs* is reckoned for the hardest frost, since the player can bring one at
  any moment. An urgent barn that may already be too late is still served, ahead of its round's top-ups.
- The fields send each stack a bale every quarter of an hour, until it's full. Those are the only new
  bales, apart from the ones that a new stack starts with. Wisps don't count as any part of a bale.
- Lanes and stacks can't be removed, and nothing is saved when the page is closed.

## The code

| In site/src | |
|-|-|
| rules/ | Barns, the ledger and the rounds, in whole numbers. Start with trade.stet. |
| valley/ | The map, the weather and the dispatcher, which can only propose stops to the rules. |
| picture/ | The shaders, a file for each kind of thing. picture.stet draws them in order. |
| world, motion, wisps | The valley in real time, and the movement that's only for show. |
| session, hand, subject, report | What the player does, and what they're told. |
| app, stage, controls, toolbar, panels | The page. |

The page uses Stet's look, icons, dialog, toasts, tooltips, shortcuts and extra/gestures. It leaves
extra/zoomable, which would magnify the canvas instead of having it drawn afresh, and
extra/data_table, since the ledger is five labeled figures with nothing to sort or search.

To check it, run `stet prove --thorough` and `stet test --thorough --scripts`. The page tests draw
in software, and take a few minutes.
