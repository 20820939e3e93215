// The page's state: the saved projects, the one that's open, and all that follows from it.
import json { Json }
import locale
import storage
import time { Date }
import extra/undo
import ./rules/axis { Axis }
import ./rules/city { Desk }
import ./rules/comparison { compare }
import ./rules/project { PlanDate, Project }
import ./rules/rounds { RoundCount, Rounds }
import ./rules/route { Route }
import ./rules/samples { sample_projects }
import ./rules/score { Measure, Weight }
import ./rules/stress { StressTest }
import ./rules/tipping { tipping_grid }
import ./rules/trial { run_trials }

pub data Workspace { projects: List<Project> } where projects.size >= 1
pub Workspace is Json

var first_visit = Workspace { projects: sample_projects(today()) }
var history = undo.History<Workspace>.new(max_steps: 100)
var sliding: Measure? = none

// What earlier versions of the page saved. It's only read, and stands in until the first change.
live saved_earlier = storage.slot("workspace", @first_visit)

// `:unsent` is the area that outlasts a crash of the browser. Undo puts back the whole workspace,
// so it mustn't reach back past another tab's change.
live saved = storage.slot(
  "workspace",
  @saved_earlier.value,
  area: :unsent,
  on.outside_change: @history.clear(),
)

// Each browser tab has its own open project, so that two can be set side by side.
live open_id = storage.slot("open-project", 1, area: :session)

pub live is_unreadable =
  @saved.is_unreadable or (@saved.found is none and @saved_earlier.is_unreadable)

pub live can_undo = @history.can_undo()
pub live can_redo = @history.can_redo()

pub live projects = @saved.value.projects
pub live project = @projects.first_where(one => one.id == @open_id.value) else @projects[0]
pub live comparison = compare(@project, @project.rounds)
pub live ranking = @comparison.ranking()
pub live grid = tipping_grid(@project)
pub live axis = Axis(@project, @comparison)

// `unweighted` stays the same while a slider moves, so the trials aren't run again.
live unweighted = @project.without_weights()
live trials = run_trials(@unweighted)
pub live stress_test = StressTest(@project, @grid, @trials)

// A device whose clock is far out still gets a page, on which the date can be put right.
pub fn today() -> PlanDate {
  if locale.local_date(Clock.now()) is some(date) and PlanDate.of(date) is some(usable) {
    return usable
  }

  Date { year: 2000, month: 1, day: 1 }
}

pub fn open(id: Int) { @open_id.set(id) }

pub fn route_at(position: Size?) -> Route? { @project.routes.get(try position) }

// Changes the open project, and saves it. Unless it's a new step, it's undone with the last one.
pub fn change(make_change: pure fn(edit Project), is_new_step: Bool = true) {
  id = @project.id
  change_all(all => {
    if edit all.projects.first_where(one => one.id == id) is some(found) { make_change(edit found) }
  }, is_new_step: is_new_step)
}

// Gives the project an id of its own, and opens it. The id is random, since another tab may still
// hold that of a project that has gone.
pub fn add_project(added: Project) {
  id = Random.below(1 << 52)
  change_all(all => all.projects.push(Project { ..added, id }))
  open(id)
}

pub fn remove_project(id: Int) {
  change_all(all => {
    rest = all.projects.filter(one => one.id != id)
    if not rest.is_empty() { all.projects = rest }
  })
}

fn change_all(make_change: pure fn(edit Workspace), is_new_step: Bool = true) {
  before = copy @saved.value
  @saved.change(all => make_change(edit all))
  if is_new_step and @saved.value != before { @history.record(before) }
  @sliding = none
}

pub fn step_back() {
  var restored = copy @saved.value
  if @history.undo(edit restored) { restore(restored) }
}

pub fn step_forward() {
  var restored = copy @saved.value
  if @history.redo(edit restored) { restore(restored) }
}

// Opens the project that this changes, so that nothing is undone out of sight.
fn restore(restored: Workspace) {
  if restored.projects.first_where(one => not @projects.has(one)) is some(changed) {
    open(changed.id)
  }

  @saved.set(restored)
  @sliding = none
}

// A slider reports each value that it passes. They make one step, until `end_slide` is called.
pub fn slide_weight(measure: Measure, weight: Weight) {
  if @project.weights.at(measure) == weight { return }
  change(it => it.weights.set(measure, weight), is_new_step: @sliding != measure)
  @sliding = measure
}

pub fn end_slide() { @sliding = none }

pub fn set_round(desk: Desk, round: RoundCount) {
  change(it => it.rounds = it.rounds.setting(desk, round))
}

pub fn set_rounds(rounds: Rounds) { change(it => it.rounds = rounds) }
