// The project's name, its filing date and its hard deadline.
import icons { Icon }
import time { Date }
import ../rules/project { Milestone, PlanDate }
import ../workspace

pub view ProjectHeader() {
  live project = workspace.project

  <header>
    <div class="title">
      <input
        class="quiet"
        aria-label="Project name"
        placeholder="Untitled project"
        value={@project.name}
        on.change={workspace.change(it => it.name = copy value)}
      />
      <p class="hint">
        "City of Port Alder · ${@project.scope.millions} million"
        if @project.scope.is_historic { " · historic district" }
      </p>
    </div>
    <DateField
      label="File on"
      date={@project.filed_on}
      on.pick={workspace.change(it => it.filed_on = value)}
    />
    <div class="deadline">
      <DateField
        label="Hard deadline"
        date={@project.deadline}
        on.pick={workspace.change(it => it.deadline = value)}
      />
      <select
        aria-label="The deadline is for"
        value={@project.deadline_for}
        on.change={workspace.change(it => it.deadline_for = value)}
      >
        for milestone in Milestone.all {
          <option value={milestone.name}>"for {milestone.label.lower_ascii()}"</option>
        }
      </select>
      <button
        class="ghost icon small"
        aria-label="Remove the deadline"
        data-tip="Remove the deadline"
        disabled={@project.deadline is none}
        on.click={workspace.change(it => it.deadline = none)}
      >
        <Icon name={icons.x}/>
      </button>
    </div>
  </header>
}

// A date passes through years such as 0002 as it's typed. So the field keeps its own draft, reports
// only a usable date, and goes back to the saved one if it's left with anything else.
view DateField(label: Str, date: Date?, on.pick: PlanDate) {
  var draft = date

  task follow {
    restart on date

    @draft = date
  }

  <label>
    {label}
    <input
      type="date"
      min="2000-01-01"
      max="2199-12-31"
      value={edit @draft}
      on.change={
        if @draft is some(typed) and PlanDate.of(typed) is some(usable) { on.pick(usable) }
      }
      on.blur={@draft = date}
    />
  </label>
}
