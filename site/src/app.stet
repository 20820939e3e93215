import icons { Icon }
import widgets/tabs
import widgets/toasts
import widgets/tooltips
import ./views/ranking { Ranking }
import ./views/rounds_grid { RoundsGrid }
import ./views/project_header { ProjectHeader }
import ./views/weights { WeightSliders }
import ./views/verdict { Verdict }
import ./views/routes { Routes }
import ./workspace

view Page() {
  <div>
    <TopBar/>
    <tabs.Panel id="projects">
      <main key={workspace.project.id}>
        <ProjectHeader/>
        <div class="controls"><RoundsGrid/><WeightSliders/></div>
        <div class="results"><Verdict/><Ranking/><Routes/></div>
      </main>
    </tabs.Panel>
    <toasts.ToastList/>
    <tooltips.Tooltips/>
  </div>
}

view TopBar() {
  <header class="top-bar dark">
    <h1><Icon name={icons.drafting_compass}/>"Permit Route Comparison"</h1>
    <tabs.Tabs
      id="projects"
      class="project-tabs"
      aria-label="Projects"
      items={workspace.projects.map(project => project.id)}
      selected={workspace.project.id}
      on.select={workspace.open(value)}
    >
      view label(id) {
        if workspace.projects.first_where(one => one.id == id) is some(project) {
          {project.title()}
        }
      }
    </tabs.Tabs>
  </header>
}
