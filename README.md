# Permit Route Comparison

A page for a permit expediter. It weighs ways of filing a building project side by side, and shows
how many rounds of plan corrections each can survive before it loses its lead. The city of Port
Alder, its fees and review times, and the four sample projects are invented.

    stet run --watch    # serves the page, and prints its address
    stet test --scripts # needs Node 22.15 or later, and Chromium
    stet prove          # proves the rules below
    stet release        # writes the site to site/dist

It's written in Stet, whose pages are experimental, and has been tried only in Chromium. It has no
server, and keeps your projects in the browser.

## Using it

1. Open a sample, or start your own from **Projects**. Set the filing date, the hard deadline, the
   four weights and what a day is worth.
2. In each route's column, edit its fees and its redesign exposure. Open a review to change its
   days, its fees and what it waits on. A new review comes with "Needed to break ground" ticked,
   unless none of the route's is. Then it comes unticked, so that they all still count.
3. In the grid, pick how many correction rounds each desk asks for. Each cell shows who would win
   on that round, and an outlined cell is the first round to come that changes the winner.
4. In the stress test, see how each route fares if further rounds fall at any mix of desks.
5. Press a score to see its parts, and **Copy recommendation** to send the answer, its tipping point
   and its stress test. Undo reaches back 100 changes, until you reload or edit in another tab.

An entry is saved at Enter or when you leave its field, and a date also once its eight digits are
in. Until then, the browser asks before you close the page, though a phone's may not.

A press that leaves a field saves the entry, and then acts once on what you pressed, as if Enter had
come first. If the entry removes what you pressed, the press does nothing more. That includes a mix
in the stress test that the entry replaces with another.

## The score

A score is a weighted cost in dollars. **Lower is better,** and the lowest among the routes that are
on time wins. A late route is scored in the same way, and ranks after them all. It has four parts:

- **Cost:** all the fees × its multiplier.
- **Groundbreaking:** its days from filing × a day's worth × its multiplier.
- **Final approval:** its days from filing × a day's worth × its multiplier.
- **Risk:** the redesign exposure × its multiplier.

A weight runs from 0 to 10, and its multiplier is the weight ÷ 5. If all four are zero, each counts
as 5. A day is worth whole dollars, from 0 to 1,000,000. Until you change it, that's $100 for each
million of the project's size, including in projects that were saved before there was such an amount.

## How a score is shown

Scores are worked out and compared to the cent, so two that show the same needn't be tied.

- **Scores, their parts and worst scores** are shown to the nearest $100, with a half going up.
  Fees, redesign exposure, a day's worth and the working under a score stay exact.
- **The parts still add up to the score.** Where their nearest $100s wouldn't, as few as possible
  are rounded the other way, and the hint names them. Those nearest a half move first, and between
  equals the earlier line gets the higher amount.
- **A gap in the recommendation** is the difference between the two scores as they're shown. If they
  show the same but aren't equal, it's "less than $100". An exact tie for the lead "ties", and the
  safest route is then "$0 more".

## The tipping point

It names the desks that would change the winner in the fewest further rounds, in one sentence for
each outcome. Desks share a sentence when the same route would win, or none would, and they agree on
whether today's winner would be late. In a sentence they go in the grid's order, and sentences go in
the order of their first desks.

## The stress test

The grid tries one desk at a time, and the stress test tries every mix. **Further rounds** runs from
1 to 6. It starts at 2, including in projects that were saved before there was such a number.

- **A mix** adds up to that many rounds in all to the picked ones, among the desks in use, and takes
  none past round 6. Adding nothing is a mix too. Each counts once, so these are counts, not odds.
- **The smallest mix** adds the fewest rounds. A tie goes to the most added at the grid's first
  desk, then its second, and so on. Press a mix that the panel names to pick its rounds, as one
  step.
- **For each route,** the panel has the mixes that it wins and is late in, its smallest late mix
  unless it's late now, and its worst dates and score. Each worst figure may be from a different
  mix.
- **Stays on time** is one round fewer than the smallest late mix adds, or "2+ more" if no mix of 2
  further rounds is late. It never promises more than every desk in use has left. Where it would, it
  gives that number, as "1+ more", or "not checked" for none.
- **A hidden tipping point** is the smallest mix that unseats the winner, although the grid's cell
  for each of its desks, at that round, keeps the winner.
- **The safest route** is late in the fewest mixes, and a tie goes by the ranking.

When there's a winner, the recommendation gives its counts, any hidden tipping point, and the safest
route if that's another, with how much more it scores at the picked rounds.

## Printing and high contrast

On portrait Letter or A4, nothing overlaps, and figures and names are whole. Names wrap, and the
columns that don't fit across the sheet take another row. On screen, a field grows to fit its
amount.

With forced colors on, a picked cell is filled, and one where the winner changes is outlined. In the
ranking, the bar to groundbreaking is solid, and the bar to final approval is outlined. In a column,
a first review is solid, a correction round is hatched, and a review that's off the longest chain is
outlined.

## Limits

- **There's no export.** Projects are only in this browser. If any part of what's saved can't be
  read, none of it is shown. It's kept in the browser's storage, but the page can't get it out.
- **Nothing looks past round 6.** When there's a winner and a desk in use is picked at round 6, the
  tipping point says so. The stress test says so when one has fewer rounds left than Further rounds.

## The rules that it keeps

### Proved

These hold for every project, in the calculations in site/src/rules.

**Dates and the deadline**

- **Reviews that run together never have their days added.** A review takes its first days, plus its
  days for each of its desk's rounds. It starts at filing, or on the day that the last review it
  waits on ends. Final approval is the day that the last review ends. Groundbreaking is the day that
  the last one marked "Needed to break ground" ends, and if none is marked, they all count.
- **Another correction round never brings a route's date forward:** not a review's start or end, not
  groundbreaking and not final approval. Nor does it lower the route's cost, risk or score, or put a
  late route on time. A new winner may well have earlier dates than the old one.
- **Adding a review never brings a route's dates forward, or puts a late route on time.** The
  reviews that it already had keep their dates.
- **A route that misses the deadline can't win, under any weights.** There's a winner unless all are
  late. Days to spare run from the date of the milestone that's due to the deadline.
- **Changing what a review waits on loses no review.** Removing a review passes its waits on to
  those that waited on it, and changes nothing else. That these edits are accepted is only tested.

**Scores and the ranking**

- **Each score is worked out just as "The score" says,** and no route that's on time has a lower one
  than the winner, either to the cent or as it's shown.
- **No route's score depends on another route,** and removing a route that isn't winning never
  changes the winner.
- **Every score opens into parts that add up to it,** both to the cent and rounded to $100. The
  score goes to its nearest $100, with a half going up. Each part stays less than $100 from its
  exact amount, no more are rounded the other way than have to be, and a larger part never shows as
  the smaller.
- **Each sum under "Where the figures come from" comes to its figure.** In a sum of days, each
  review waits on the one before it, and no two run together.
- **A gap between two scores is the difference between them as they're shown.** Two that show the
  same but aren't equal are "less than $100" apart, and really are.
- **The ranking has every route once,** by score and then the tie-breaks, with the winner first and
  late routes last. If another route is on time and beats the winner on one of the four measures,
  the winner beats it on another.
- **A figure that's marked "best" is the lowest among the routes that are on time.**

**The grid and the tipping point,** which look no further than round 6

- **The grid has one row for each desk in use.** Each cell has the winner for that many rounds, and
  the picked cell agrees with the headline. Each row finds the first round to come that changes the
  winner, and how many rounds the lead survives. "Leads on rounds" has just the cells a route wins.
- **The text that you copy names the winner and every desk that ties for the nearest tipping
  point.** Each of those desks is in a sentence that says what picking its round does: who would win
  instead and whether today's winner would be late, or else that no route would be on time.
- **It says "No single desk changes the winner" only if one route wins every cell** of the grid.
- **If the same number of further rounds at every desk would change the winner,** it gives the
  smallest such number, and what would happen.
- **When there's a winner, it names every desk in use that's on round 6,** and says that later
  rounds aren't checked.
- **If every route is late,** it names the smallest cut in one desk's rounds that would put a route
  on time, or says that none would.

**The stress test**

- **Every mix counts once.** A route's wins and late mixes are what picking each mix would give. The
  wins, plus the mixes with no route on time, add up to the number of mixes.
- **A route that's said to stay on time for so many more rounds does, wherever they fall.** The
  number is as large as it can be, up to Further rounds and the rounds that every desk in use has
  left.
- **No mix is worse than a route's worst figures,** and some mix reaches each.
- **A route's smallest late mix does make it late, and no smaller mix does.** It's found whenever
  there is one, unless the route is late already.
- **A hidden tipping point does unseat the winner,** though none of its rounds does alone. It's the
  smallest such mix, and is found whenever there is one.
- **The safest route is late in the fewest mixes,** with ties going by the ranking. When there's a
  winner, the safest route is on time now, and never scores better than the winner.

### Where the proofs stop

- They don't rule out a calculation stopping with an error, and giving no answer.
- They don't cover what's drawn, what a button does, or that the page hands the right project and
  figures to the calculations.
- They don't cover how a name, a mix, a date or a number is written out, as in "Fire round 2 +
  Building round 2", "Apr 10, 2027" or "1+ more".

### Checked as it runs

Reviews never wait on each other in a circle, and days, dollars, rounds, weights and dates are
within their limits. That's checked whenever they're changed or loaded.

### Only tested

- That the rest of the recommendation quotes the right figures and routes:
  - the winner's dates, fees, exposure and days to spare, and its lead over second place
  - the stress test's paragraph, including how much more the safest route scores
  - the route that comes closest when all are late, and the assumptions.
- In the tipping point, the order of the desks and the sentences, and that no desk is named where it
  shouldn't be. Also that two routes of one name are told apart.
- Which parts of a score are rounded the other way, and that the hint names them.
- The amount that a day's worth starts at, and that older saved projects open with it.
- Which reviews are marked as on the longest chain.
- That a new review is accepted, and that it comes ticked when another is.
- How cost and risk are split among the lines of their sums.
- The city's four routes, the samples, the limit of six routes, editing, saving and undo. That
  saved work outlasts a killed browser was tried by hand, and a test checks only where it's saved.
- That a press after typing acts as if Enter had come first, for each kind of field and control, by
  mouse and by touch.
- All that's drawn. The page tests read the figures, the grid and the bars back from small projects
  that were worked out by hand, in site/src/rules/fixtures.tests. One more edits each sample, and
  after every move compares the page and the copied text with the proved calculations. A script in
  test/ reads the marks and their keys back from a picture with forced colors, light and dark.
  Another checks that no word in print and no amount in a field is cut off or overlapped. It can't
  see where the sheets break, so that was looked at by hand, in PDFs from Chromium.

## Where the brief was silent

- Days are calendar days. The deadline is for final approval or for groundbreaking, as you choose,
  and the day itself is on time.
- A desk's rounds apply to each of its reviews, so a route that goes there twice is corrected twice.
- Cost is all the fees. Risk is the redesign exposure at filing, plus what each round adds.
- A tie goes to the earlier approval, then the earlier groundbreaking, the lower cost, the lower
  risk, and last the column further left.
- The grid changes one desk at a time, up to round 6. The recommendation also tries every desk
  slipping together, each as far as round 6. Other combinations are searched only as far as Further
  rounds, so pick a larger one in the grid.
- A route that one more round can make late says "no more", even while another desk is on round 6,
  since that promises nothing.
- If two routes have the same name, the recommendation gives every route's letter too.
- A review is on the longest chain if a day more in it would delay final approval.
- In an amount, a comma may stand only between thousands.
- Removing a review passes its waits on to those that waited on it.
- A project has 1 to 6 routes, and a route has 1 to 30 reviews.

## The code

site/src/rules has the calculations, with no vars or views. workspace.stet and route_edits.stet have
the state and its changes, and site/src/views has the views, each with its styles beside it.
A `spec fn` is a claim's own statement of a rule, so don't merge one with the code that it checks.

The page uses Stet's look, data_table, undo, icons, dialog, toasts, tabs, menus, tooltips, shortcuts
and MultiSelect. It leaves these parts:

- **data_table, for the ranking and the route columns.** The ranking is a chart whose lanes slide,
  and a column is a form. The grid, the stress test, a score's parts and the city's schedule do use
  it.
- **sortable,** since reviews are ordered by what they wait on, and the ranking orders the routes.
- **panes,** since the controls have one useful width, and the page scrolls as a whole.
