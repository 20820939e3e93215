// The project's name, its filing date and its hard deadline.
import icons { Icon }
import time { Date }
import widgets/toasts
import ../rules/project { Milestone, PlanDate }
import ../workspace
import ./entries { guard_entry }

pub view ProjectHeader() {
  live project = workspace.project

  <header>
    <div class="title">
      <input
        class="quiet"
        aria-label="Project name"
        placeholder="Untitled project"
        value={@project.name}
        on.change={workspace.change(it => it.name = copy value)}
      />
      <span class="printed-name">{@project.title()}</span>
      <p class="hint">
        "City of Port Alder · ${@project.scope.millions} million"
        if @project.scope.is_historic { " · historic district" }
      </p>
    </div>
    <DateField
      label="File on"
      date={@project.filed_on}
      on.pick={workspace.change(it => it.filed_on = value)}
    />
    <div class="deadline">
      <DateField
        label="Hard deadline"
        date={@project.deadline}
        on.pick={workspace.change(it => it.deadline = value)}
      />
      <select
        aria-label="The deadline is for"
        value={@project.deadline_for}
        on.change={workspace.change(it => it.deadline_for = value)}
      >
        for milestone in Milestone.all {
          <option value={milestone.name}>"for {milestone.label.lower_ascii()}"</option>
        }
      </select>
      <button
        class="ghost icon small"
        aria-label="Remove the deadline"
        data-tip="Remove the deadline"
        disabled={@project.deadline is none}
        on.click={workspace.change(it => it.deadline = none)}
      >
        <Icon name={icons.x}/>
      </button>
    </div>
  </header>
}

// A date passes through others as it's typed: the 31st is first the 3rd. So digits count only once
// all eight are in, or she presses Enter or leaves. The calendar and the arrow keys count at once.
view DateField(label: Str, date: Date?, on.pick: PlanDate) {
  var draft = date
  var digits_typed = 0

  task follow {
    restart on date

    @draft = date
  }

  task guard {
    run while @draft != date

    await guard_entry()
  }

  fn pick_draft() -> Bool {
    typed = @draft else return false
    on.pick(PlanDate.of(typed) else return false)
    true
  }

  fn finish() {
    @digits_typed = 0
    if @draft == date or pick_draft() { return }
    toasts.show("Enter a real date, from 2000 to 2199.", kind: :error)
    @draft = date
  }

  fn press(key: Str) {
    @digits_typed = if key.to_int() is none { 0 } else { @digits_typed + 1 }
    if key == "Enter" { finish() }
  }

  <label>
    {label}
    <input
      type="date"
      min="2000-01-01"
      max="2199-12-31"
      value={edit @draft}
      on.keydown={press(event.key)}
      on.pointerdown={@digits_typed = 0}
      on.change={if @digits_typed is 0 | 8 { _ = pick_draft() }}
      on.blur={finish()}
    />
  </label>
}
