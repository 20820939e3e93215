# Permit Route Comparison

A page for a permit expediter. It weighs ways of filing a building project side by side, and shows
how many rounds of plan corrections each can survive before it loses its lead. The city of Port
Alder, its fees and review times, and the four sample projects are invented.

    stet run --watch    # serves the page, and prints its address
    stet test           # needs Node 22.15 or later, and Chromium
    stet prove          # proves the rules below
    stet release        # writes the site to site/dist

It's written in Stet, whose pages are experimental, and has been tried only in Chromium. It has no
server, and keeps your projects in the browser.

## Questions for the owner

The brief is silent on these. The first three can change the advice, so settle them before a release.

1. **Should a losing route be able to change the winner?** Scores are relative to the best figures.
   In Ferry Street Market, removing the last-placed Outside review moves the win from Split tenant
   work to Foundation first. A tipping point can come about in the same way, when a rival turns
   late. And beside a risk of $0, risks of $1 and $999,999,999 both earn nothing. The alternative
   is a fixed scale for each measure, which she'd have to set.
2. **Should rounding be able to pick the winner?** Each part is rounded down to a tenth, so that the
   parts add up. Exact scores of 86.53 and 86.64 can both show as 86.5, and the tie-break may then
   pick the lower. The alternative is to rank by exact scores, so a winner might show fewer points.
3. **Are six rounds enough?** Nothing looks past round 6. With Fire on round 6 and no days to spare,
   the advice can be "No single desk changes the winner by round 6", though a seventh would miss
   the deadline. The alternative is to look some rounds past whichever is picked.
4. **Should projects be exportable?** They're only in this browser. If any part of what's saved
   can't be read, none of it is shown. It's kept in the browser's storage, but the page has no way
   to get it out.

## Using it

1. Open a sample, or start your own from **Projects**. Set the filing date, the hard deadline and
   the four weights.
2. In each route's column, edit its fees and its redesign exposure. Open a review to change its
   days, its fees and what it waits on.
3. In the grid, pick how many correction rounds each desk asks for. Each cell shows who would win
   on that round, and an outlined cell is the first round to come that changes the winner.
4. Press a score to see its parts, and **Copy recommendation** to send the answer and its tipping
   point. Undo reaches back 100 changes, until you reload or edit in another tab.

An entry is saved at Enter or when you leave its field, and a date also once its eight digits are
in. Until then, the browser asks before you close the page, though a phone's may not.

## The rules that it keeps

### Proved

These hold for every project, in the calculations in site/src/rules.

- **Reviews that run together never have their days added.** A review takes its first days, plus its
  days for each of its desk's rounds. It starts at filing, or on the day that the last review it
  waits on ends. Final approval is the day that the last review ends, and groundbreaking the day
  that the last one marked for it does. If none is marked, they all count.
- **Another correction round never brings a date forward:** no review's start or end, and neither
  milestone, in days or on the calendar. Nor does it lower cost or risk, or put a late route on
  time. That's for each route. A new winner may well have earlier dates than the old one.
- **A route that misses the deadline can't win, under any weights.** There's a winner unless all
  are late, and its date is never past the deadline. Days to spare run from the one date to the
  other.
- **Each score is the right one.** Cost, risk, the best figures and the points earned are exactly
  as "Where the brief was silent" gives them. The weights share out exactly 100 points, and each
  share is less than a tenth of a point from the exact one.
- **Every score opens into parts that add up to it,** in the same tenths that the page shows, and
  each sum under it comes to its figure. In a sum of days, each review waits on the one before it,
  and no two run together.
- **The ranking has every route once,** by score and then the tie-breaks, with late routes last and
  the winner first. The winner is never plainly worse than another route that's on time, that is,
  worse on one measure and better on none.
- **The grid has one row for each desk in use, and no others.** Each cell has the winner for that
  many rounds, and the picked cell has the headline's winner. A row names the first round to come
  that changes the winner, and how many the lead survives. "Leads on rounds" has just the cells that
  a route wins, in whole runs.
- **The text that you copy names the winner, and the nearest tipping point up to round 6.** It names
  every desk that ties for nearest, and for the first it says who would win instead, or that no
  route would be on time. When the lead changes hands, it says so if the leader would be late. It
  says that no single desk changes the winner just when one route wins every cell of the grid. If
  every route is late, it names the smallest cut at one desk that would put one on time, or says
  that none would.
- **When every desk slips together,** the text gives the fewest rounds that change the winner, and
  what they'd do.
- **Changing what a review waits on loses no review,** and removing one passes on just its waits.
  That a fair change is accepted is only tested.

### Where the proofs stop

- They're about calculations that finish, and don't say that one never panics.
- They don't cover what's drawn, or that the page gives the calculations the open project, with its
  own comparison and grid.
- They don't cover how a name, a date, dollars or points are written out, as in "Apr 10, 2027".

### Checked as it runs

Reviews never wait on each other in a circle, and days, dollars, rounds, weights and dates are
within their limits. That's checked whenever they're changed or loaded.

### Only tested

- The recommendation's other sentences: its summary, its lead over second place, the route that
  comes closest, and its assumptions. Also what the second and later tied desks would do, that no
  other desk is named, and that two routes of one name are told apart.
- Which reviews are marked as on the longest chain.
- How cost and risk are split among the lines of their sums.
- The city's four routes, the samples, the limit of six routes, editing, saving and undo. That
  saved work outlasts a killed browser was tried by hand, and a test checks only where it's saved.
- All that's drawn. The page tests read the figures, the grid and the bars back from small projects
  that were worked out by hand, in site/src/rules/fixtures.tests. One more edits each sample, and
  after every move compares the page and the copied text with the proved calculations.

## Where the brief was silent

- Days are calendar days. The deadline is for final approval or for groundbreaking, as you choose,
  and the day itself is on time.
- A desk's rounds apply to each of its reviews, so a route that goes there twice is corrected twice.
- Cost is all the fees. Risk is the redesign exposure at filing, plus what each round adds.
- A part of a score is its points on offer × the best figure ÷ the route's figure, rounded down.
  Only routes that are on time set the best figure, unless none is. So scores are relative: they
  move when a rival changes or drops out, and against a best figure of zero, any other earns nothing.
  A figure that matches the best, or a late route's that beats it, earns just what's on offer.
- Weights that are all zero count equally. A tie goes to the earlier approval, then the earlier
  groundbreaking, the lower cost, the lower risk, and last the column further left.
- The grid changes one desk at a time, up to round 6. The recommendation also tries every desk
  slipping together, each as far as round 6. Other combinations aren't searched, so pick them in
  the grid.
- If two routes have the same name, the recommendation gives every route's letter too.
- A review is on the longest chain if a day more in it would delay final approval.
- In an amount, a comma may stand only between thousands.
- Removing a review passes its waits on to those that waited on it.
- A project has 1 to 6 routes, and a route has 1 to 30 reviews.

## The code

site/src/rules has the calculations, with no vars or views. workspace.stet and route_edits.stet have
the state and its changes, and site/src/views has the views, each with its styles beside it.
A `spec fn` is a claim's own statement of a rule, so don't merge one with the code that it checks.

The page uses Stet's look, data_table, undo, icons, dialog, toasts, tabs, menus, tooltips, shortcuts
and MultiSelect. It leaves these parts:

- **data_table, for the ranking and the route columns.** The ranking is a chart whose lanes slide,
  and a column is a form. The grid, a score's parts and the city's schedule do use it.
- **sortable,** since reviews are ordered by what they wait on, and the ranking orders the routes.
- **panes,** since the controls have one useful width, and the page scrolls as a whole.
