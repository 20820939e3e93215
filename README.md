# Permit Route Comparison

A page for a permit expediter. It weighs ways of filing a building project side by side, and shows
how many rounds of plan corrections each can survive before it loses its lead. The city of Port
Alder, its fees and review times, and the four sample projects are invented.

    stet run --watch    # serves the page, and prints its address
    stet test           # needs Node 22.15 or later, and Chromium
    stet release        # writes the site to site/dist

It's written in Stet, whose pages are experimental, and has been tried only in Chromium. It has no
server, and keeps your projects in the browser.

## Using it

1. Open a sample, or start your own from **Projects**. Set the filing date, the hard deadline and
   the four weights.
2. In each route's column, edit its fees and its redesign exposure. Open a review to change its
   days, its fees and what it waits on.
3. In the grid, pick how many correction rounds each desk asks for. Each cell shows who would win
   on that round, and an outlined cell is the first round to come that changes the winner.
4. Press a score to see its parts, and **Copy recommendation** to send the answer and its tipping
   point. Undo reaches back 100 changes, until you reload or edit in another tab.

## The rules that it keeps

These are proved, for the calculations in site/src/rules. The proofs don't say that a calculation
never panics.

- **Reviews that run together never have their days added.** A review takes its own days, and starts
  at filing or on the day that the last review it waits on ends. A milestone is the day that the
  last review it needs ends. Counting one review's days, and choosing which reviews groundbreaking
  needs, are only tested.
- **Another correction round never brings a date forward:** no review's start or end, and neither
  milestone. That's for each route. A new winner may well have earlier dates than the old one.
- **A route that misses the deadline can't win, under any weights.** There's a winner unless all
  are late, and no route that's on time outscores it.
- **A score is the sum of its four parts,** in the same tenths that the page shows. The weights
  share out exactly 100 points. How many of its share a figure earns is only tested, beyond that
  the best figures earn it all, and worse figures never score higher.
- **The winner is never plainly worse than another route that's on time,** that is, worse on one
  measure and better on none.
- **Each desk's row of the grid names the first round to come that changes the winner,** and each of
  its cells has the winner for that many rounds.

That reviews never wait on each other in a circle is checked whenever they're changed or loaded.

The rest is only tested: adding up cost and exposure, finding the best figures, the order below
first place, turning days into dates, the sums shown under a score, the recommendation's words,
editing, saving, undo, and all that's drawn. The page tests read the figures, the grid and the bars
back from a small project that was worked out by hand, in site/src/rules/fixtures.tests.

## Where the brief was silent

- Days are calendar days. The deadline is for final approval or for groundbreaking, as you choose,
  and the day itself is on time.
- A desk's rounds apply to each of its reviews, so a route that goes there twice is corrected twice.
- Cost is all the fees. Risk is the redesign exposure at filing, plus what each round adds.
- A part of a score is its points on offer × the best figure ÷ the route's figure, rounded down.
  Only routes that are on time set the best figure, unless none is. So scores are relative: they
  move when a rival changes or drops out, and against a best figure of zero, any other earns nothing.
- Weights that are all zero count equally. A tie goes to the earlier approval, then the earlier
  groundbreaking, the lower cost, the lower risk, and last the column further left.
- The grid changes one desk at a time, up to round 6. The recommendation also tries every desk
  slipping together. Other combinations aren't searched, so pick them in the grid.
- Removing a review passes its waits on to those that waited on it.
- A project has 1 to 6 routes, and a route has 1 to 30 reviews.

## The code

site/src/rules has the calculations, with no vars or views. workspace.stet and route_edits.stet have
the state and its changes, and site/src/views has the views, each with its styles beside it.

The page uses Stet's look, data_table, undo, icons, dialog, toasts, tabs, menus, tooltips, shortcuts
and MultiSelect. It leaves these parts:

- **data_table, for the ranking and the route columns.** The ranking is a chart whose lanes slide,
  and a column is a form. The grid, a score's parts and the city's schedule do use it.
- **sortable,** since reviews are ordered by what they wait on, and the ranking orders the routes.
- **panes,** since the controls have one useful width, and the page scrolls as a whole.
