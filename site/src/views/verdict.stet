import icons { Icon }
import widgets/toasts
import ../rules/recommendation { Recommendation }
import ../workspace
import ./marks { LetterMark }

pub view Verdict() {
  live advice =
    Recommendation(workspace.project, workspace.comparison, workspace.grid, workspace.stress_test)
  live winner = workspace.route_at(workspace.comparison.winner)

  action copy_advice() {
    skip if running

    if await Clipboard.write(@advice.message(workspace.project)) {
      toasts.show("Recommendation copied.", kind: :success)
    } else {
      toasts.show(
        "This browser wouldn't copy it. Select the text and copy it by hand.",
        kind: :error,
      )
    }
  }

  <section
    class="panel verdict route-{@winner?.letter.name else "none"}"
    aria-label="Recommendation"
  >
    <div class="heading-row">
      <h2 aria-live="polite">
        if @winner is some(route) { <LetterMark letter={route.letter}/> }
        <span class="headline">
          {@advice.headline} if @winner is not none { " wins" }
        </span>
      </h2>
      <button class="primary" on.click={copy_advice()}>
        <Icon name={icons.clipboard_copy}/>"Copy recommendation"
      </button>
    </div>
    <p>{@advice.summary}</p>
    <p class="tipping-point"><strong>"Tipping point: "</strong>{@advice.tipping_point}</p>
    if @advice.stress_test is some(text) {
      <p class="stress-test"><strong>"Stress test: "</strong>{text}</p>
    }
    <p class="hint">{@advice.assumptions}</p>
  </section>
}
