import icons { Icon }
import widgets/dialog
import widgets/shortcuts
import widgets/tabs
import widgets/toasts
import widgets/tooltips
import ./views/entries { EntryWatcher }
import ./views/guide { GuideButton }
import ./views/history_buttons { HistoryButtons, commands, run }
import ./views/project_header { ProjectHeader }
import ./views/project_menu { ProjectMenu }
import ./views/ranking { Ranking }
import ./views/rounds_grid { RoundsGrid }
import ./views/routes { Routes }
import ./views/stress { StressPanel }
import ./views/verdict { Verdict }
import ./views/weights { WeightSliders }
import ./workspace

view Page() {
  var listener = shortcuts.Listener()

  <EntryWatcher on.keydown={if @listener.press(event, commands) is some(command) { run(command) }}>
    <TopBar/>
    <tabs.Panel id="projects">
      <main key={workspace.project.id}>
        if workspace.is_unreadable {
          <p class="alert warning">
            "Your saved projects couldn't be read, so these are the samples or an older copy."
          </p>
        }
        <ProjectHeader/>
        <div class="controls"><RoundsGrid/><WeightSliders/></div>
        <div class="results"><Verdict/><Ranking/><StressPanel/><Routes/></div>
      </main>
    </tabs.Panel>
    <dialog.ConfirmDialog/>
    <toasts.ToastList/>
    <tooltips.Tooltips/>
  </EntryWatcher>
}

view TopBar() {
  <header class="top-bar">
    <h1><Icon name={icons.drafting_compass}/>"Permit Route Comparison"</h1>
    <tabs.Tabs
      id="projects"
      class="project-tabs dark"
      aria-label="Projects"
      items={workspace.projects.map(project => project.id)}
      selected={workspace.project.id}
      on.select={workspace.open(value)}
    >
      view label(id) {
        if workspace.projects.first_where(one => one.id == id) is some(project) {
          {project.title()}
        }
      }
    </tabs.Tabs>
    <div class="tools">
      <ProjectMenu/>
      <GuideButton/>
      <HistoryButtons/>
    </div>
  </header>
}
