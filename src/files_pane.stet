// The reader's files as they stand at the caret, and which of them is on show.
import ./clues
import ./editor { Editor }
import ./lines { Span }
import ./reader { Origin, Reader }
import ./steps { Action, Quote, Step }

// `names` also has the uncertain files that the reader lacks. `viewer` holds the file at position
// `selected` in it, and is never edited. If the last step's quote or listing didn't fit,
// `suspects` has the lines of its file that the writer should look at.
pub type FilesPane {
  pub readonly reader: Frozen<Reader>,
  pub readonly names: List<Text>,
  pub readonly selected: Size = 0,
  pub viewer: Editor = Editor.new(""),
  pub readonly suspects: List<Size> = [],
  suspect_file: Size = 0,
}
  claim every method { identical(@reader, old @reader) }

// It opens at the last step's file, and at the first line that the step wrote or should have
// matched.
pub fn after(history: [Step]) -> FilesPane {
  claim result.reader.history == history

  follower = reader.after(history)
  names = follower.files.keys().sorted_by(name => follower.files[name].created)
    + follower.uncertain.keys().filter(name => not follower.files.has(name))
  latest = latest_file(history, follower)
  var shown = FilesPane { reader: Frozen.of(follower), names }
  if latest is some(name) {
    shown.select(names.find(name) else panic("it's there or uncertain"))
  }

  if history.last() is some(:clear(_, action)) { shown.find_suspects(action) }
  shown
}

// A step that deletes a file may leave nothing to show, and then an earlier one's will do.
fn latest_file(history: [Step], follower: Reader) -> Text? {
  for at, step in reverse history {
    names = step.names()
    name = (if follower.problems[at] is none { names.last() } else { names.first() }) else continue
    if follower.files.has(name) or follower.uncertain.has(name) { return name }
  }

  none
}

fn FilesPane.find_suspects(edit self, action: Action) {
  file = @viewer.buffer.lines
  problem = @reader.problems[@step_count() - 1] else return
  @suspects = match (problem, action) {
    (:quote_repeated, :add_after(quote, _) | :replace(quote, _)) => clues.occurrences(file, quote)
    (:quote_missing, :add_after(quote, _) | :replace(quote, _)) => {
      if clues.nearest(file, quote) is some(line) { [line] } else { [] }
    }
    (:differs, :check(listing)) => {
      line = clues.first_difference(@text(), listing)
      if @origin(line) is none { [] } else { [line] }
    }
    else => []
  }

  @suspect_file = @selected
  if @suspects.first() is some(line) { @go_to_line(line) }
}

pub fn FilesPane.is_suspect(self, line: Size) -> Bool {
  @selected == @suspect_file and @suspects.has(line)
}

pub fn FilesPane.step_count(self) -> Size { @reader.problems.size }

pub fn FilesPane.name(self) -> Text? { @names.get(@selected) }

// The whole of the file on show. It's empty if that's missing.
pub fn FilesPane.text(self) -> Str { @reader.files.get(@name() else return "")?.text else "" }

fn FilesPane.select(edit self, position: Size) {
  claim @selected == position and @names == old @names
  claim @viewer.buffer.lines.text
    == (@reader.files.get(@names[position])?.text else "").trim_suffix("\n")

  @selected = position
  file = @reader.files.get(@names[position]) else {
    @viewer = Editor.new("")
    return
  }

  @viewer = Editor.new(file.text.trim_suffix("\n"))
  if file.origins.find_max_by(origin => origin.step) is some(line) { @go_to_line(line) }
}

fn FilesPane.go_to_line(edit self, line: Size) {
  @viewer.buffer.move_to(@viewer.buffer.lines.start(line))
}

// Shows the file that's this many places to the right, and wraps around at the ends.
pub fn FilesPane.turn(edit self, distance: Int) {
  if @names.size > 1 { @select((@selected + distance).floor_mod(@names.size)) }
}

// It's none if the file on show is empty or missing.
pub fn FilesPane.origin(self, line: Size) -> Origin? {
  (try @reader.files.get(try @name())).origins.get(line)
}

pub fn FilesPane.selected_lines(self) -> Span {
  (start, end) = @viewer.buffer.selection()
  Span { first: @viewer.buffer.lines.line_at(start), last: @viewer.buffer.lines.line_at(end) }
}

pub table Unquotable | message: Str {
  empty              | "Select a line that isn't empty."
  repeated           | "That text is in the file more than once. Select more with Shift-Up or Shift-Down."
}

// The selected lines, as a step would quote them.
pub fn FilesPane.selected_quote(self) -> Quote fails Unquotable {
  file = @viewer.buffer.lines
  selected = @selected_lines()
  text = file.text[file.start(selected.first)..file.end(selected.last)].trim_chars("\n")
  quote = Quote.of(text) else fail Unquotable.empty
  _ = steps.find_once(file.text, quote) catch _ { fail Unquotable.repeated }
  quote
}
