// The project's name, its filing date and its hard deadline.
import icons { Icon }
import ../rules/project { Milestone }
import ../workspace
import ./entry_fields { DateField, NameField }

pub view ProjectHeader() {
  live project = workspace.project

  <header>
    <div class="title">
      <NameField
        aria-label="Project name"
        placeholder="Untitled project"
        name={@project.name}
        printed={@project.title()}
        on.enter={workspace.change(it => it.name = copy value)}
      />
      <p class="hint">
        "City of Port Alder · ${@project.scope.millions} million"
        if @project.scope.is_historic { " · historic district" }
      </p>
    </div>
    <DateField
      label="File on"
      date={@project.filed_on}
      on.enter={workspace.change(it => it.filed_on = value)}
    />
    <div class="deadline">
      <DateField
        label="Hard deadline"
        date={@project.deadline}
        on.enter={workspace.change(it => it.deadline = value)}
      />
      <select
        aria-label="The deadline is for"
        value={@project.deadline_for}
        on.change={workspace.change(it => it.deadline_for = value)}
      >
        for milestone in Milestone.all {
          <option value={milestone.name}>"for {milestone.label.lower_ascii()}"</option>
        }
      </select>
      <button
        class="ghost icon small"
        aria-label="Remove the deadline"
        data-tip="Remove the deadline"
        disabled={@project.deadline is none}
        on.click={workspace.change(it => it.deadline = none)}
      >
        <Icon name={icons.x}/>
      </button>
    </div>
  </header>
}
