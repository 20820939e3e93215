// The menus that add, copy and remove routes.
import icons { Icon }
import widgets/menus
import ../route_edits
import ../rules/filings { Filing }
import ../rules/route { Route }
import ../workspace

// The new column may be off the edge of the screen, and the focus brings it into view.
fn add_and_show(route: Route) {
  letter = workspace.project.unused_letter() else return
  route_edits.add_route(route)
  Window.focus("name-{letter.name}")
}

pub view AddRouteMenu() {
  <menus.Menu class="small" disabled={workspace.project.unused_letter() is none}>
    view label() { <Icon name={icons.plus}/>"Add a route" }
    for filing in Filing.all {
      <menus.MenuItem on.click={add_and_show(filing.draft(workspace.project.scope, :a))}>
        {filing.label}
      </menus.MenuItem>
    }
  </menus.Menu>
}

pub view RouteMenu(route: Route) {
  <menus.Menu class="ghost icon small" aria-label="More for route {route.letter.label}">
    view label() { <Icon name={icons.ellipsis}/> }
    <menus.MenuItem
      disabled={workspace.project.unused_letter() is none}
      on.click={add_and_show(Route { ..route, name: "{route.title()} (copy)" })}
    >
      "Duplicate this route"
    </menus.MenuItem>
    <menus.MenuItem
      disabled={workspace.project.routes.size == 1}
      on.click={route_edits.remove_route(route.letter)}
    >
      "Remove this route"
    </menus.MenuItem>
  </menus.Menu>
}
