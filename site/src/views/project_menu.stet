// The menu that starts, copies and deletes projects.
import icons { Icon }
import widgets/dialog
import widgets/menus
import ../rules/filings { Millions, Scope }
import ../rules/project { Project }
import ../rules/samples { draft_project, sample_projects }
import ../workspace

action delete_project() {
  skip if running

  id = workspace.project.id
  if await dialog.confirm(
    "Delete {workspace.project.title()}?",
    accept: "Delete",
    is_destructive: true,
  ) {
    workspace.remove_project(id)
  }
}

fn duplicate_project() {
  workspace.add_project(Project { ..workspace.project, name: "{workspace.project.title()} (copy)" })
}

fn add_sample(at: Int) {
  workspace.add_project(sample_projects(workspace.today())[at])
}

pub view ProjectMenu() {
  var is_starting = false
  var sample_names = sample_projects(workspace.today()).map(sample => sample.name)

  <menus.Menu class="ghost">
    view label() { "Projects" <Icon name={icons.chevron_down}/> }
    <menus.MenuItem on.click={@is_starting = true}>"New project…"</menus.MenuItem>
    <menus.MenuItem on.click={duplicate_project()}>"Duplicate this project"</menus.MenuItem>
    <menus.Submenu>
      view label() { "Add a fresh sample" }
      for at, name in @sample_names key at {
        <menus.MenuItem on.click={add_sample(at)}>{name}</menus.MenuItem>
      }
    </menus.Submenu>
    <menus.MenuItem disabled={workspace.projects.size == 1} on.click={delete_project()}>
      "Delete this project…"
    </menus.MenuItem>
  </menus.Menu>
  if @is_starting { <NewProject on.close={@is_starting = false}/> }
}

view NewProject(on.close) {
  var name = ""
  var millions: Millions? = 20
  var is_historic = false

  fn start() {
    scope = Scope { millions: @millions else return, is_historic: @is_historic }
    workspace.add_project(draft_project(0, @name.trim(), scope, workspace.today()))
    on.close()
  }

  <dialog.Dialog aria-label="New project" on.close={on.close()}>
    <h2>"New project"</h2>
    <form on.submit={start()}>
      <label>"Name" <input value={edit @name}/></label>
      <label>
        "Construction value, in millions of dollars"
        <input inputmode="numeric" required value={edit @millions}/>
      </label>
      <label>
        <input type="checkbox" checked={edit @is_historic}/>"It's in a historic district"
      </label>
      <p class="hint">"It starts with all four routes, at Port Alder's fees and review times."</p>
      <footer>
        <button type="button" on.click={on.close()}>"Cancel"</button>
        <button class="primary">"Start comparing"</button>
      </footer>
    </form>
  </dialog.Dialog>
}
