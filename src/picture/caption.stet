// The words at the top of a picture: its title, its verdict and the notes on that.
import markup
import ../outcome { Outcome }
import ../report
import ../verdict { Verdict }
import ./pixels { margin }
import ./title

// `height` is the room that it takes above the flight.
pub type Caption { pub readonly html: Html, pub readonly height: F64 }

const title_size = 22.0

// Each line's spacing is from the baseline above it to its own.
const gap_above = 15.0
const title_spacing = 27.0
const verdict_spacing = 27.0
const explanation_spacing = 22.0
const spin_note_spacing = 20.0
const gap_below = 25.0

pub fn Caption.new(outcome: Outcome, page_width: F64) -> Caption {
  var lines = List<Html>(), y = gap_above
  for line in title.lines(outcome.leap.title, (page_width - 2.0 * margin) / title_size) {
    y += title_spacing
    lines.push(
      "<text x=\"{margin}\" y=\"{y}\" font-size=\"{title_size}\" font-weight=\"bold\">{line}</text>"
    )
  }

  y += verdict_spacing
  lines.push(verdict_line(outcome.attempt.verdict, y))

  y += explanation_spacing
  lines.push(note(report.explanation(outcome.attempt, outcome.routine), y))

  if report.spin_note(outcome.routine) is some(text) {
    y += spin_note_spacing
    lines.push(note(text, y))
  }

  Caption { html: Html.join(lines), height: y + gap_below }
}

fn verdict_line(judged: Verdict, y: F64) -> Html {
  (label, measures) = (report.label(judged), report.measures(judged))
  color = if judged.is_accepted() { "#1b7a4b" } else { "#c62828" }
  "\n<text x=\"{margin}\" y=\"{y}\" font-size=\"16\" fill=\"{color}\"><tspan font-weight=\"bold\">{label}:</tspan> {measures}</text>"
}

fn note(text: Str, y: F64) -> Html {
  "\n<text x=\"{margin}\" y=\"{y}\" font-size=\"14\" fill=\"#66727d\">{text}</text>"
}
