# Notes

There are no open questions about the spec.

## Rules that must always hold
The cases in which the program is known to fall short of these are under "Limits" in README.md.

1. A step that quotes some text applies only when that's in my reader's file exactly once, and it changes nothing but that spot. A quote that skips lines has to fit exactly one passage.
2. A step that fails changes no file, and its file is marked uncertain from there on. For a rename, both names are. Nothing ends that, not even a rewrite, a delete or a listing that matches.
3. A chapter's checkpoint has exactly the files that my reader has after following the printed steps to the end of that chapter, with nothing left under a name that's gone. If any step is broken, nothing is exported.
4. The pane shows the files as they stand at my caret, and each line leads to its origin, the step that wrote it.
5. I never lose writing: a save keeps every byte, undo brings back what I had, and nothing is discarded or overwritten unless I say so.
6. An export never writes outside its folder, except to build it beside that folder. It never replaces another tutorial's export unless I say so, and whatever I answer, it never destroys a file that it didn't write.
7. Steps are read as they're printed. None of these changes a step's mark or a checkpoint: wrapping an instruction at its spaces, setting it in bold or italics, a link around its words, a link's definition, or a blank line above a horizontal rule.
8. A step that skips lines and applies gives the same file, mark and origins as it would with those lines written out. A quote that's in the file just as it's written never skips lines.
9. A near miss, as README.md defines one, is never exported, and the code below it is never left out of an export in silence. That includes a "create" that names a place before it.
10. A listing is accepted only if it's my reader's file at that point, byte for byte, and it never changes a file or a line's origin.
11. A rename changes only the name. The file's bytes, its lines' origins and its uncertainty go with it, and no other file is lost.
12. `f` never turns dots that stood for my reader's lines into code.

## Other rules
These are the rules that neither SPEC.md nor README.md gives.

### Quotes
- A quote is text, compared byte for byte. It can't be empty, or begin or end with an empty line, since a reader can't see one there.
- Passages that a quote fits count separately if they begin or end at different points, even if they overlap. A quote that's in the file twice as it's written is repeated, and its dots aren't tried.
- An empty line counts as a skipped line. The text on one side of the dots may be in the file again where it makes no passage.
- A replace is broken for the `...` in its new code only once its quote fits one passage. Until then, the advice is about the quote.

### Files and their names
- A file's name is relative, with `/` between its parts. It has no empty, `.` or `..` part, no space at either end of a part, and no backslash or control character. One that's too long for the disk is refused only by the export.
- Whether a name is free goes by the files that the reader has just before the step, so `a` can't be renamed to `a/b`, nor `a/b` to `a`.
- A file that's renamed leaves its old name uncertain too, if it was. If both names were, the new one is uncertain since the earlier of the two failures.
- "A name that an earlier step names" is any valid name of a step above, even a broken one, and even if the file is gone. A rename names both of its files.

### Instructions and near misses
- A half-written step is broken, and not prose. So is a "create" that names a place, even with no code below it.
- A heading is never an instruction. Indented code is never a rename, a delete or a near miss of one.
- "add:" and "with:" are connectors. Each is a whole paragraph, and is read as printed, like an instruction.
- A near miss, its code and its connector are one broken step.
- A step with several mistakes is told of just one. A near miss comes first, then its blocks and connector from the top, then its file's name, and then an unclear quote. A wrong connector counts after the code below it.
- An instruction's words may be set apart by any kind of space, and a dash, a bracket or a comma may come right before it. "Re-create" and "db:create" are other words.
- The "delete" of "force-delete" is a whole word, and a name still comes next if a `[` is before it, so both make near misses.
- Between an "in" and the place that it names, words are counted by the spaces and dashes that divide them, so "app's" and "top-level" are one each. "Built-in" isn't the word in. The file that's being created isn't a place, so "In short, create `b.py`:" is a step.
- A step begins on the line that has its first word, such as "create" or "in", not counting a "Now". A near miss that's known by its verb begins on the line of the first one, or where its paragraph's step does, if that's higher.

### Markdown
- A line break in a paragraph is a space, even in backticks. A blank line, a heading, a horizontal rule, a fence, a block quote or a new list item ends the paragraph. As in Markdown, a list can't interrupt one with a number other than 1.
- As in Markdown, a line of `-` or `=` makes a heading only of a paragraph that's right above it, and only from inside that paragraph's list item or block quote.
- Whatever is in backticks is kept, and backticks pair up across the whole paragraph.
- Only blank lines, comments and the definitions of links may come between the parts of a step.
- Nothing in an HTML comment counts, and a comment doesn't end a paragraph even on a line of its own. One that begins after other text on its line has to end in that paragraph, as in Markdown.
- A link's definition is dimmed like a comment. As in Markdown, it can't interrupt a paragraph, so right below a line of text it's more of that text, and an indented line right below it isn't code.
- Square brackets are a link only if Markdown makes one of them, in a chapter's heading too. So a link may have a title, but `f[0](x, y)` is read as typed, and so is a label that's defined nowhere. A label matches in any case, and may be defined above or below.
- A tag for bold or italics may be in any case, have attributes, or lack its partner.
- Steps may be in list items that are indented by spaces. Code is never a step's if it's in a block quote or in `<pre>`, if a tab indents its fence or holds a line of it in a list item, or if it's indented with no fence. A near miss is still noticed above any of those.

### The panes
- The step that the caret is in counts as followed, from its first line.
- A step is a line's origin even if it wrote that line again unchanged.
- A renamed file's tab stays where it was. After a delete, the pane shows the last file that a step named and that still has a tab. Tabs that don't fit before the file on show give way to `…`.
- A new step never splits a paragraph. It goes below the one that the caret is in, or above it if a step begins further down that paragraph. It's indented if a list item goes on below it.
- `f` mends a step only while the pane shows that step's file, and never mends a near miss of a rename or a delete. When it looks for dots, a misworded step is a replace if it has either "replace:" or "with:".
- Tab types a tab, which is shown as up to four columns. The wheel moves the caret. Finding ignores the case of ASCII letters. Ctrl-Z is undo in the tutorial's pane, and suspends the program elsewhere.

### Exporting
- Steps before the first chapter are exported as `00-start`. A chapter before any file exists gets an empty folder.
- Ctrl-E doesn't save if a step is broken, or if there's no chapter or step. Otherwise it asks about another program's change even if nothing is unsaved, and then exports nothing until it's pressed again.
- Exported files are UTF-8 with LF line breaks. `.addsup-export` lists them with their hashes, below a comment with the tutorial's path from that folder, which is never absolute. If that comment was edited, or there's any other kind of line, the record counts as someone else's file. An empty folder doesn't, and is removed.
- An export is built in `.partial-tree-of-NAME`, beside its folder, and is swapped in whole, so that a power cut can't leave half of one.
- A symbolic link to a tutorial is that tutorial. The question about another tutorial's export comes after the save, and before any refusal for someone else's file. `o` answers only for the tutorial that was named, so it asks again if a third has exported meanwhile.

### Saving and quitting
- The tutorial has to be UTF-8. In a file with both kinds of line break, a new one is LF.
- Ctrl-C with no selection quits as Ctrl-Q does, and both ask about unsaved text.
- After SIGHUP, SIGINT, SIGQUIT, SIGTERM or a lost terminal, unsaved text goes to `addsup-recovered/N-NAME` in the working folder. Each start mentions it until it's removed. If the working folder is gone, it's made again for that, but not for a save or an export.
