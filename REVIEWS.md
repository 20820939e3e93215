# Reviews

## Jan 8, 2027, at 5e42356

**No bug found.**

### What was tried

All of it was on the built page in Chromium.

- **The answers,** against a separate model of the rules. On 300 generated projects, with ties,
  zero days, zero weights, the largest amounts and deadlines a day either side, the scores, ranking,
  grid, stress test, nearest tipping point and gaps all matched, and an opened score added up.
- **900 random moves** by mouse and keys: rounds, fees, waits, desks, weights, adding and removing
  routes and reviews, undo and redo. After each, the page matched the model and what was saved.
- **Entries:** odd amounts and project sizes, half-typed and impossible dates, odd, blank and
  repeated names, double clicks, and leaving a field by another project, a slider or Copy.
- **Saved work:** deleting and undoing, two tabs, a frozen tab, Back, a killed browser, full
  storage, and saved text that was cut short.
- **The largest project,** with 6 routes of 30 reviews and 6 further rounds, which answers a click
  in about 0.2 s. Also a phone's width, 30 projects, German and Arabic browsers, and far time zones.

### For the owner to decide

Each of these follows README.md, but could hurt a user. The worst is first.

1. **Adding a review can bring groundbreaking forward, and make a late route win.** In Customs House
   Hotel, pick Structural round 3, and untick "Needed to break ground" on all seven reviews of
   Complete application. They then all count: it breaks ground in 161 days, 11 days late. Now add a
   Fire review. It comes ticked, so the other seven stop counting, and the route wins by breaking
   ground in 20 days, before Zoning is approved. Should a new review come unticked when none is?
2. **One unreadable part hides every project, and there's no export.** With the last nine characters
   of the saved text cut off, the page shows the samples and a warning. The next change removes the
   warning, and the old text stays in storage where the page can't reach it. I found no way to make
   the page itself save such text.
3. **An edit in another tab ends Undo, even if it's to another project.** Remove Foundation first
   from Cannery Row Apartments, which doesn't ask first. In a second tab, pick a round in Tidewater
   Labs. Undo is now disabled in the first, and the route can't be got back.
4. **Only the first of the tied desks is said to make the leader late.** Cannery Row Apartments, as
   it comes, says that Zoning round 2 "would push it past the deadline", and that Structural round 2
   "would also change the winner". That makes it late too, which a developer wouldn't gather.

The question at the top of README.md, on rounding a part the other way, is still open.
