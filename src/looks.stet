// The colors and marks of each line. The marks say all that the colors do, for terminals with none.
import extra/tui { Color, Style }
import ./files_pane { FilesPane }
import ./pane { Look }
import ./review { Review, Role, Verdict }

table role_style(role: Role) -> Style {
  :prose                   => Style {}
  :chapter                 => Style { color: :magenta, bold: true }
  :section or :instruction => Style { bold: true }
  :comment                 => Style { dim: true, italic: true }
  :plain_code or :fence    => Style { dim: true }
  :quote                   => Style { color: :cyan }
  :code                    => Style { color: :green }
}

pub fn verdict_style(verdict: Verdict) -> Style {
  match verdict {
    :sound => Style { color: :green }
    :doubtful | :suspicious => Style { color: :yellow }
    :broken(_) => Style { color: :red, bold: true }
  }
}

fn verdict_mark(verdict: Verdict) -> Str {
  match verdict {
    :sound => "✓"
    :doubtful => "?"
    :suspicious => "!"
    :broken(_) => "✗"
  }
}

// A gutter has a step's number, and then a mark with a space on each side.
pub fn gutter(current: Review) -> Size { digits(current) + 3 }

fn digits(current: Review) -> Size { max("{current.verdicts.size}".size, 2) }

fn label(current: Review, number: Str, mark: Str) -> Text {
  "{number.pad_start(digits(current))} {mark}"
}

pub fn tutorial_line(current: Review, line: Size) -> Look {
  style = role_style(current.role(line))
  step = current.step_at(line) else return Look { style }
  verdict = current.verdicts[step]
  is_first = line == current.tutorial.locations[step].lines.first
  Look {
    style,
    label: if is_first {
      label(current, "{step + 1}", verdict_mark(verdict))
    } else {
      label(current, "", "│")
    },
    label_style: verdict_style(verdict),
  }
}

// A line is labeled with the step that wrote it. It has + if that's the last one so far, and > if
// it's a clue to why the last one failed.
pub fn file_line(current: Review, files: FilesPane, line: Size, has_focus: Bool) -> Look {
  origin = files.origin(line) else return Look {}
  (mark, color): (Str, Color) = if files.is_suspect(line) {
    (">", :red)
  } else if origin.step == files.step_count() - 1 {
    ("+", :green)
  } else {
    ("│", :usual)
  }

  style = Style { color, reverse: has_focus and files.selected_lines().has(line) }
  Look {
    style,
    label: label(current, "{origin.step + 1}", mark),
    label_style: Style { ..style, dim: color is :usual and not style.reverse },
  }
}
