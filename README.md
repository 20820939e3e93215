# Permit Route Comparison

This is a web page for a permit expediter, who has to tell a developer how to file a building
project. The quickest way often depends on the drawings passing first time. So the page weighs the
ways side by side, shows how many rounds of corrections each can survive before it loses its lead,
and writes a short recommendation for her to send.

- A **route** is one way of filing, such as one complete application, or a foundation permit first.
  It has its own fees and reviews, and its **redesign exposure**, which is the money that it puts at
  risk if plans have to be redrawn.
- A **desk** is a city office that checks plans, such as Zoning, Structural or Fire. It's **in use**
  if any of the project's routes goes to it.
- A **review** is one desk's check of one set of drawings. It takes some days, has a fee, and may
  have to wait for other reviews.
- A **correction round**, or just a round, is one time that a desk sends the drawings back. Each
  adds days, a fee and redesign exposure.

The city of Port Alder, its fees and review times, and the four sample projects are invented.

## Starting it

You need Stet, and Node 22.15 or later. Run this in the project's folder, and open the address that
it prints.

    stet run --watch

Stet's pages are experimental, and this one has been tried only in Chromium.

### An example

The samples are filed on the day that they're made, so your dates will be your own. All that's
quoted here is the same on any day.

1. Press the **Cannery Row Apartments** tab. If you've changed that project, choose **Projects**,
   **Add a fresh sample** and **Cannery Row Apartments**. The headline says "Foundation first wins".
2. Find Zoning's row in the **Correction rounds** grid. Each cell has the letter of the route that
   would win on that round. Round 1 is picked, and round 2 is outlined, since it changes the winner.
3. Press Zoning's cell for round 2. Foundation first now misses the deadline, and the headline says
   "Complete application wins".
4. Press **Copy recommendation**, and paste it anywhere. It begins "Cannery Row Apartments: Complete
   application." and has this tipping point:

   > Zoning round 3, Fire round 2 or Building round 2 would push it past the deadline and hand the
   > lead to Outside review. Adding 1 round at every desk would leave no route that meets the
   > deadline.

### Your own project

1. Start one from **Projects**. Set the filing date, the hard deadline, the four weights and what a
   day is worth.
2. In each route's column, edit its fees and its redesign exposure. Open a review to change its
   days, its fees and what it waits on.
3. In the grid, pick how many rounds each desk asks for. The stress test then shows how each route
   fares if further rounds fall at any mix of desks.
4. Press a score to see its parts. **Copy recommendation** copies the answer, its tipping point and
   its stress test.

## What is proved, and what is only tested

Each rule below is listed once, under its subject and under how it's checked.

- **A proved rule** holds for every project, in the calculations in site/src/rules. That covers the
  dates, the deadline, the scores, the ranking, the grid, the tipping point and the stress test.
- **A rule that's only tested** has been tried on chosen or generated cases. That covers editing,
  saving, undo, all that's drawn, and most of the recommendation's words.
- **Two things are checked as the page runs,** whenever a project is changed or loaded. Reviews
  never wait on each other in a circle, and days, dollars, rounds, weights and dates are within
  their limits.

The proofs stop short in three ways.

- They don't rule out a calculation stopping with an error, and giving no answer.
- They don't cover what's drawn, what a button does, or that the page hands the right project and
  figures to the calculations. For that, the page tests read the figures, the grid and the bars back
  from small projects that were worked out by hand. One more edits each sample, and after every move
  compares the page and the copied text with the proved calculations.
- They don't cover how a name, a mix, a date or a number is written out, as in "Fire round 2 +
  Building round 2", "Apr 10, 2027" or "1+ more".

## The rules

### Reviews and dates

These are proved.

- **Reviews that run together never have their days added.** A review starts at filing, or on the
  day that the last review it waits on ends. Days are calendar days.
- **A review takes its first days, plus its days for each of its desk's rounds.** A desk's rounds
  apply to each of its reviews, so a route that goes there twice is corrected twice.
- **Final approval is the day that the last review ends.** Groundbreaking is the day that the last
  one ticked "Needed to break ground" ends, and if none is ticked, they all count.
- **Another round never brings a route's date forward,** whether that's a review's start or end,
  groundbreaking or final approval. Nor does it lower the route's cost, risk or score, or put a late
  route on time. A new winner may well have earlier dates than the old one.
- **Adding a review never brings a route's dates forward, or puts a late route on time.** The
  reviews that it already had keep their dates.
- **Changing what a review waits on loses no review.** Removing a review passes its waits on to
  those that waited on it, and changes nothing else.

These are only tested.

- A route has 1 to 30 reviews. Within that, adding one, removing one and changing its waits are all
  accepted, unless they'd make a circle.
- A new review comes with "Needed to break ground" ticked, unless none of the route's is. Then it
  comes unticked, so that they all still count.
- A review is marked as on the longest chain if a day more in it would delay final approval.

### The deadline

These are proved.

- **The deadline is for final approval or for groundbreaking,** as you choose, and the day itself is
  on time. Days to spare run from that milestone's date to the deadline.
- **A route that misses it can't win, under any weights.** There's a winner unless all are late.

### Scores

A score is a weighted cost in dollars, and **lower is better.** These are proved.

- **A score is the sum of four parts,** worked out to the cent. A late route is scored in the same
  way as any other.

  | Part | How it's worked out |
  |-|-|
  | Cost | All the fees × its multiplier |
  | Groundbreaking | Its days from filing × a day's worth × its multiplier |
  | Final approval | Its days from filing × a day's worth × its multiplier |
  | Risk | The redesign exposure at filing, plus what each round adds, all × its multiplier |

- **A multiplier is its weight ÷ 5,** and a weight runs from 0 to 10. If all four are zero, each
  counts as 5.
- **No route's score depends on another route.**
- **Each sum under "Where the figures come from" comes to its figure.** In a sum of days, each
  review waits on the one before it, and no two run together.

These are only tested.

- A day is worth whole dollars, from 0 to 1,000,000. Until you change it, that's $100 for each
  million of the project's size, including in projects that were saved before there was such an
  amount.
- Cost and risk are split rightly among the lines of their sums.

### The winner and the ranking

These are proved.

- **The lowest score among the routes that are on time wins.** Scores are compared to the cent, so
  two that show the same needn't be tied. But no route that's on time shows a lower one than the
  winner.
- **A tie goes to the earlier approval,** then the earlier groundbreaking, the lower cost, the lower
  risk, and last the column further left.
- **The ranking has every route once,** by score and then those tie-breaks, with the winner first
  and late routes last.
- **If another route is on time and beats the winner on one of the four measures,** the winner beats
  it on another.
- **Removing a route that isn't winning never changes the winner.**
- **Each best figure is the lowest among the routes that are on time,** and there are none if all
  are late.

It's only tested that the columns mark just those figures as "best", and never a late route's.

### Rounding

These are proved.

- **A score is rounded to its nearest $100,** with a half going up.
- **Its parts are rounded to $100 too, and still add up to it.** Where their nearest $100s wouldn't,
  as few as possible are rounded the other way. Each stays less than $100 from its exact amount, and
  a larger part never shows as the smaller.
- **A gap between two scores is the difference between them as they're shown.** Two that show the
  same but aren't equal are "less than $100" apart, and really are.

These are only tested.

- Scores, their parts and worst scores are shown rounded. Fees, redesign exposure, a day's worth and
  the working under a score stay exact.
- The parts nearest a half are the first to be rounded the other way, and between equals the earlier
  line gets the higher amount. The hint under the score names them.
- In the recommendation, an exact tie for the lead "ties", and the safest route is then "$0 more".

### The grid

The grid changes one desk at a time. Nothing on the page looks past round 6. These are proved.

- **The grid has one row for each desk in use.** Each cell has the winner for that many rounds, and
  the picked cell agrees with the headline.
- **Each row finds the first round to come that changes the winner,** which is its outlined cell,
  and how many rounds the lead survives.
- **A column's "Leads on rounds" has just the cells that its route wins.**

### The recommendation and its tipping point

These are proved.

- **The text that you copy names the winner, and every desk that would change it in the fewest
  further rounds.** Each of those desks is in a sentence that says what picking its round does: who
  would win instead and whether today's winner would be late, or else that no route would be on
  time.
- **It says "No single desk changes the winner" only if one route wins every cell** of the grid.
- **It also tries every desk slipping together,** each as far as round 6. If the same number of
  further rounds at every desk would change the winner, it gives the smallest such number, and what
  would happen.
- **When there's a winner, it names every desk in use that's picked at round 6,** and says that
  later rounds aren't checked.
- **If every route is late,** it names the smallest cut in one desk's rounds that would put a route
  on time, or says that none would.

These are only tested.

- The tipping point has one sentence for each outcome, and names no desk where it shouldn't. Desks
  share a sentence when the same route would win, or none would, and they agree on whether today's
  winner would be late. In a sentence they go in the grid's order, and sentences go in the order of
  their first desks.
- It gives the winner's dates, fees, exposure and days to spare, and its lead over second place. If
  all are late, it names the route that comes closest. It ends with its assumptions.
- When there's a winner, it gives that route's counts from the stress test, any hidden tipping
  point, and the safest route if that's another, with how much more it scores at the picked rounds.
- If two routes have the same name, it gives every route's letter too.

### The stress test

The stress test tries every mix of desks, but only as far as **Further rounds**. To try a larger
combination, pick it in the grid. These are proved.

- **A mix** adds up to Further rounds in all to the picked ones, among the desks in use, and takes
  none past round 6. Adding nothing is a mix too.
- **The smallest mix** adds the fewest rounds. A tie goes to the most added at the grid's first
  desk, then its second, and so on.
- **Every mix counts once,** so the figures are counts, not odds. A route's wins and late mixes are
  what picking each mix would give. The wins, plus the mixes with no route on time, add up to the
  number of mixes.
- **A route's smallest late mix does make it late, and no smaller mix does.** It's found whenever
  there is one, unless the route is late already.
- **A route that "stays on time" for so many more rounds does, wherever they fall.** The number is
  one fewer than its smallest late mix adds, or Further rounds if no mix is late. But it's never
  more than every desk in use has left.
- **No mix is worse than a route's worst dates and score,** and some mix reaches each. They may be
  from different mixes.
- **A hidden tipping point** is the smallest mix that unseats the winner, although the grid's cell
  for each of its desks, at that round, keeps the winner. It's found whenever there is one.
- **The safest route** is late in the fewest mixes, and a tie goes by the ranking. When there's a
  winner, the safest route is on time now, and never scores better than the winner.

These are only tested.

- Further rounds runs from 1 to 6. It starts at 2, including in projects that were saved before
  there was such a number.
- For each route, the panel shows its wins, its late mixes, how long it stays on time, its smallest
  late mix and its worst figures. Pressing a mix that it names picks those rounds, as one step.
- "Stays on time" has a plus if no mix is late, as in "2+ more". It has one too if it's cut to what
  a desk has left, as in "1+ more", and says "not checked" if that's none. But a route that one more
  round can make late says "no more", even while another desk is on round 6, since that promises
  nothing.
- When a desk in use has fewer rounds left than Further rounds, the stress test says that mixes past
  round 6 aren't checked.

### Projects, saving and undo

These are only tested.

- A project starts with the city's four routes, and can have 1 to 6. The samples are drafted from
  the same four.
- The page has no server, and **there's no export.** Projects are kept only in this browser. That
  they outlast a killed browser was tried by hand, and a test checks only where they're saved.
- If any part of what's saved can't be read, none of it is shown. It's kept in the browser's
  storage, but the page can't get it out.
- Undo reaches back 100 changes, until you reload or edit in another tab.

### Typing in a field

These are only tested.

- An entry is saved at Enter or when you leave its field, and a date also once its eight digits are
  in. Until then, the browser asks before you close the page, though a phone's may not.
- A press that leaves a field saves the entry, and then acts once on what you pressed, as if Enter
  had come first. That's tried for each kind of field and control, by mouse and by touch.
- If the entry removes what you pressed, the press does nothing more. That includes a mix in the
  stress test that the entry replaces with another.
- In an amount, a comma may stand only between thousands.
- On screen, a field grows to fit its amount.

### Printing and high contrast

These are only tested, by the two scripts in test/.

- On portrait Letter or A4, nothing overlaps, and figures and names are whole. Names wrap, and the
  columns that don't fit across the sheet take another row. The script can't see where the sheets
  break, so that was looked at by hand, in PDFs from Chromium.
- With forced colors on, light or dark, each mark looks like its entry in its key. In the grid, a
  picked cell is filled, and one where the winner changes is outlined. In the ranking, the bar to
  groundbreaking is solid, and the bar to final approval is outlined. In a column, a first review is
  solid, a correction round is hatched, and a review that's off the longest chain is outlined.

## The code

    stet test --scripts # runs the tests, and needs Chromium too
    stet prove          # proves the rules above
    stet release        # writes the site to site/dist

The program is in site/src, and each file's tests and styles are beside it.

- **rules/** has the calculations and their claims, with no vars or views. Begin at project.stet,
  and go on to schedule.stet and comparison.stet. A `spec fn` is a claim's own statement of a rule,
  so don't merge one, or a test's slow model, with the code that it checks.
- **rules/recommendation/** has the recommendation's paragraphs, and rules/wording.stet says how
  figures and shared phrases are written.
- **workspace.stet** and **route_edits.stet** have the state and its changes.
- **views/** has the panels that app.stet lays out. entry_fields.stet has the fields that they
  share, and entries.stet looks after an entry until it's saved.
- **rules/fixtures.tests** has the projects that the tests share, and **helpers.tests** has their
  shared steps on the page.

The page uses Stet's look, data_table, undo, icons, dialog, toasts, tabs, menus, tooltips, shortcuts
and MultiSelect. It leaves these parts.

- It leaves **data_table** for the ranking, which is a chart whose lanes slide, and for the route
  columns, which are forms. The grid, the stress test, a score's parts and the city's schedule do
  use it.
- It leaves **sortable,** since reviews are ordered by what they wait on, and the ranking orders the
  routes.
- It leaves **panes,** since the controls have one useful width, and the page scrolls as a whole.
