# Reviews

## Jan 8, 2027, at 5e42356

**No bug found.**

### What was tried

All of it was on the built page in Chromium.

- **The answers,** against a separate model of the rules. On 300 generated projects, with ties,
  zero days, zero weights, the largest amounts and deadlines a day either side, the scores, ranking,
  grid, stress test, nearest tipping point and gaps all matched, and an opened score added up.
- **900 random moves** by mouse and keys: rounds, fees, waits, desks, weights, adding and removing
  routes and reviews, undo and redo. After each, the page matched the model and what was saved.
- **Entries:** odd amounts and project sizes, half-typed and impossible dates, odd, blank and
  repeated names, double clicks, and leaving a field by another project, a slider or Copy.
- **Saved work:** deleting and undoing, two tabs, a frozen tab, Back, a killed browser, full
  storage, and saved text that was cut short.
- **The largest project,** with 6 routes of 30 reviews and 6 further rounds, which answers a click
  in about 0.2 s. Also a phone's width, 30 projects, German and Arabic browsers, and far time zones.

### For the owner to decide

Each of these follows README.md, but could hurt a user. The worst is first.

1. **Adding a review can bring groundbreaking forward, and make a late route win.** In Customs House
   Hotel, pick Structural round 3, and untick "Needed to break ground" on all seven reviews of
   Complete application. They then all count: it breaks ground in 161 days, 11 days late. Now add a
   Fire review. It comes ticked, so the other seven stop counting, and the route wins by breaking
   ground in 20 days, before Zoning is approved. Should a new review come unticked when none is?
2. **One unreadable part hides every project, and there's no export.** With the last nine characters
   of the saved text cut off, the page shows the samples and a warning. The next change removes the
   warning, and the old text stays in storage where the page can't reach it. I found no way to make
   the page itself save such text.
3. **An edit in another tab ends Undo, even if it's to another project.** Remove Foundation first
   from Cannery Row Apartments, which doesn't ask first. In a second tab, pick a round in Tidewater
   Labs. Undo is now disabled in the first, and the route can't be got back.
4. **Only the first of the tied desks is said to make the leader late.** Cannery Row Apartments, as
   it comes, says that Zoning round 2 "would push it past the deadline", and that Structural round 2
   "would also change the winner". That makes it late too, which a developer wouldn't gather.

The question at the top of README.md, on rounding a part the other way, is still open.

## Jan 8, 2027, at 66191fe

**One bug found.** This review looked where the one above didn't, on the built page in Chromium.

### Bug: the press that leaves a field can be lost, so Copy keeps the old winner

- **Input:** Open Cannery Row Apartments, as it comes, in a window 960 pixels wide, which is half a
  usual screen. Press **Copy recommendation**. Type 100 in "A day is worth", and without pressing
  Enter, press **Copy recommendation** again.
- **Right answer:** The clipboard has "Cannery Row Apartments: Complete application.", as it does
  if Enter is pressed first. README.md says that leaving a field saves it, and that the button
  copies the answer.
- **What it did:** The page says "Complete application wins", but nothing is copied, and there's no
  message of either kind. The clipboard still has "Cannery Row Apartments: Foundation first.", so
  she would paste the wrong route for the developer. The button has moved, and another press works.

It did the same by mouse at 390 and 560 pixels, and by touch at 360 and 375. It copied rightly at
the other widths tried, including 1,000, 1,024 and 1,440. Two more presses are lost in the same
project, and both work if Enter comes first:

- At 1,440 pixels, type "Pier 9" as the project's name, and press the Tidewater Labs tab. That
  project should open, but Pier 9 stays open.
- At 1,280 by 900, open Foundation first's Zoning review, type 90 as its first review's days, and
  press "Needed to break ground". It should be unticked, but stays ticked.

### What else was tried

- **What's only tested,** against a separate model, on 200 generated projects with filing dates at
  the ends of months and years. The bars, month marks, deadline line, reviews' dates and longest
  chains all matched. So did which parts of a score are rounded the other way, the hint, the sums,
  and the copied dates, fees, days to spare, closest route and assumptions.
- **Editing:** Ctrl+Z in and across fields and under dialogs, the keys in the grid and in dates,
  searching and reordering waits, two reviews of one name, and names with markup, control
  characters or half an emoji.
- **The browser:** touch, Back to a page that has to load again, blocked storage, a refused
  clipboard, plain HTTP, print and high contrast.
- **The densest project,** with 6 routes of 100 fees and 30 reviews, each waiting on all before it.
  With 6 further rounds, it answers a click in about 0.4 s.

### For the owner to decide

The brief asks for neither of these, but each could hurt a user.

1. **In high contrast, the grid doesn't show which rounds are picked.** With forced colors on, the
   picked and outlined cells look like all the others, and the timelines have no bars.
2. **Six routes overlap in print.** At a portrait page's width, a column's days to groundbreaking
   run over the next column's words, and the fees lose their names.
