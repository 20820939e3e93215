// The small marks that several views share.
import ../rules/route { Letter }
import ../workspace

pub view LetterMark(letter: Letter) {
  <span class="letter route-{letter.name}">{letter.label}</span>
}

// It's drawn across whichever timeline it's put in.
pub view DeadlineLine() {
  if workspace.project.deadline_day() is some(day) and workspace.axis.has(day) {
    <span class="deadline-line" style.left="{workspace.axis.percent(day)}%"></span>
  }
}
