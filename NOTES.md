# Notes

There are no open questions about the spec.

## Rules that must always hold
1. A step that quotes some text applies only when that's in my reader's file exactly once, and it changes nothing but that spot. A quote that skips lines has to fit exactly one passage.
2. A step that fails changes no file, and its file is marked uncertain from there on. For a rename, both names are. Nothing ends that, not even a rewrite, a delete or a listing that matches.
3. A chapter's checkpoint has exactly the files that my reader has after following the printed steps to the end of that chapter, with nothing left under a name that's gone. If any step is broken, nothing is exported.
4. The pane shows the files as they stand at my caret, and each line leads to its origin, the step that wrote it.
5. I never lose writing: a save keeps every byte, undo brings back what I had, and nothing is discarded or overwritten unless I say so.
6. An export never writes outside its folder, except to build it beside that folder. It never replaces another tutorial's export unless I say so, and whatever I answer, it never destroys a file that it didn't write. README.md has the one limit that follows from building it beside the folder.
7. Steps are read as they're printed. None of these changes a step's mark or a checkpoint: wrapping an instruction at its spaces, setting it in bold or italics, a link around its words, a link's definition, or a blank line above a horizontal rule.
8. A step that skips lines and applies gives the same file, mark and origins as it would with those lines written out. A quote that's in the file just as it's written never skips lines.
9. A near miss, as README.md defines one, is never exported, and the code below it is never left out of an export in silence. That includes a "create" that names a place before it.
10. A listing is accepted only if it's my reader's file at that point, byte for byte, and it never changes a file or a line's origin.
11. A rename changes only the name. The file's bytes, its lines' origins and its uncertainty go with it, and no other file is lost.
12. `f` never turns dots that stood for my reader's lines into code.

## Other rules
- A quote is text, compared byte for byte, so it may be part of a line. Occurrences that overlap count separately.
- Passages that a quote's dots could fit count separately if they begin or end at different places. The text on one side of the dots may be in the file again where it makes no such passage. An empty line counts as a skipped line.
- A quote that's in the file twice as it's written is repeated, and its dots aren't tried.
- A replace is broken for the `...` in its new code only once its quote fits one passage. Until then, the advice is about the quote.
- Later steps on an uncertain file are still tried, on the file as the failed step found it.
- Creating a file that the reader already has is a broken step, and so is one whose name is also a folder's. The same goes for a rename's new name. Only the files that the reader has just before the step count, so `a` can't be renamed to `a/b`, nor `a/b` to `a`.
- A file that's renamed leaves its old name uncertain too, if it was. If both names were, the new one is uncertain since the earlier of the two failures.
- A file keeps its place among the pane's tabs when it's renamed. After a delete, the pane shows the last file that a step named and that still has a tab.
- A file's name is relative, with `/` between its parts. It has no empty, `.` or `..` part, no space at either end of a part, and no backslash or control character. One that's too long for the disk is refused only by the export.
- A quote can't be empty, or begin or end with an empty line, since a reader can't see one there.
- A half-written step is broken, and not prose. A heading is never an instruction, though it may be a near miss.
- "Create `a.py`:" isn't a step if more words follow it in its paragraph, even on the next line. The rule for near misses still applies to it.
- A near miss that begins "in `FILE`," counts anywhere in its paragraph. So a second sentence, as in "In `a.py`, add logging. Run this:", makes a plain listing only if it's in a paragraph of its own.
- That holds even if the paragraph ends with a rename or a delete, whose code would otherwise be left out in silence (rule 9).
- "A name that an earlier step names" is any valid name of a step above, even a broken one, and even if the file is gone. A rename names both of its files.
- A rename or a delete is just its paragraph, so code below it is a plain listing. Indented code is never a rename, a delete or a near miss of one.
- The "delete" of "force-delete" is a whole word, and a name still comes next if a `[` is before it, so both make near misses.
- A near miss, its code and its "add:" or "with:" are one broken step.
- A line break in a paragraph is a space, even in backticks. A blank line, a heading, a horizontal rule, a fence, a block quote or a new list item ends the paragraph. As in Markdown, a list can't interrupt one with a number other than 1.
- As in Markdown, a line of `-` or `=` makes a heading only of a paragraph that's right above it, and only from inside that paragraph's list item or block quote.
- "add:" and "with:" are each a whole paragraph, and are read as printed, like an instruction. Whatever is in backticks is kept, and backticks pair up across the whole paragraph.
- An instruction's words may be set apart by any kind of space, and a dash, a bracket or a comma may come right before it. "Re-create" and "db:create" are other words.
- Between an "in" and the place that it names, words are counted by the spaces and dashes that divide them, so "app's" and "top-level" are one each. "Built-in" isn't the word in. The file that's being created isn't a place, so "In short, create `b.py`:" is a step.
- A "create" that names a place is broken even if there's no code below it, like any half-written step.
- A step begins on the line that has its first word, such as "create" or "in", not counting a "Now". A near miss that's known by its verb begins on the line of the first one, or where its paragraph's step does, if that's higher.
- Only blank lines, comments and the definitions of links may come between the parts of a step. Nothing in an HTML comment counts, since it isn't printed, and a comment doesn't end a paragraph even on a line of its own. One that begins after other text on its line has to end in that paragraph, as in Markdown.
- A link's definition is dimmed like a comment. As in Markdown, it can't interrupt a paragraph, so right below a line of text it's more of that text, and an indented line right below it isn't code.
- Square brackets are a link only if Markdown makes one of them, so with a label that's defined nowhere they're read as typed. A label matches in any case, and may be defined above or below. A tag for bold or italics may be in any case, have attributes, or lack its partner.
- Steps may be in list items that are indented by spaces. Code is never a step's if it's in a block quote or in `<pre>`, if a tab indents its fence or holds a line of it in a list item, or if it's indented with no fence. A near miss is still noticed above any of those.
- The step that the caret is in counts as followed, from its first line.
- A new step never splits a paragraph. It goes below the one that the caret is in, or above it if a step begins further down that paragraph. It's indented if a list item goes on below it.
- A line belongs to the last step that wrote any part of it, even one that wrote it again unchanged.
- `f` mends a listing only while the pane shows that listing's file.
- When `f` looks for dots, a misworded step is a replace if it has either "replace:" or "with:".
- A step that's marked `!` doesn't stop an export.
- Steps before the first chapter are exported as `00-start`. A chapter before any file exists gets an empty folder.
- In a chapter's heading, a link is what Markdown takes for one. It may have a title, and `f[0](x, y)`, whose "address" has a space, isn't one.
- Exported files are UTF-8 with LF line breaks. The export folder's `.addsup-export` lists them with their hashes, below a comment with the tutorial's path from that folder, which is never absolute. If that comment was edited, or there's any other kind of line, it counts as someone else's file. An empty folder doesn't, and is removed.
- An export is built in `.partial-tree-of-NAME`, beside its folder, and is swapped in whole, so that a power cut can't leave half of one.
- A symbolic link to a tutorial is that tutorial. The question about another tutorial's export comes after the save, and before any refusal for someone else's file. `o` answers only for the tutorial that was named, so it asks again if a third has exported meanwhile.
- The tutorial has to be UTF-8. A save keeps its CR LF line breaks and its byte order mark, and asks before it overwrites another program's change. In a file with both kinds of line break, a new one is LF.
- Ctrl-E asks about another program's change even if nothing is unsaved, and exports nothing until it's pressed again. If a step is broken, it doesn't save.
- Ctrl-C with no selection quits as Ctrl-Q does, and both ask about unsaved text. Neither asks if another program has changed or removed a file that was saved. Ctrl-Z is undo in the tutorial's pane, and suspends the program elsewhere.
- After SIGHUP, SIGINT, SIGQUIT, SIGTERM or a lost terminal, unsaved text goes to `addsup-recovered/N-NAME` in the working folder. Each start mentions it until it's removed. If the working folder is gone, it's made again for that, but not for a save or an export.
- Tab types a tab, which is shown as up to four columns. The wheel moves the caret. Finding ignores the case of ASCII letters.
