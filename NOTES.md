# Notes

## Open questions about the spec
- **Is a target text, or whole lines?** It's text, compared byte for byte, so a step may quote part of a line. Occurrences that overlap count separately.
- **Where does "add after" put its lines if the quote ends in the middle of one?** Below that line, since a code block holds whole lines. To change a line, replace part of it.
- **What happens to the later steps on an uncertain file?** They're still tried, on the file as the failed step found it, so that the writer sees every likely problem at once. The file stays uncertain until the failed step is fixed.
- **May a tutorial with a broken step be exported in part?** No. Nothing is written until every step applies.
- **What's a chapter?** What follows a `# ` heading. Deeper headings are sections of it.

## Rules that must always hold
1. A step applies only when the text that it quotes is in my reader's file exactly once, and it changes nothing but that spot.
2. A step that fails changes no file, and its file is marked uncertain from there on.
3. A chapter's checkpoint has exactly the files that my reader has after following the printed steps to the end of that chapter. If any step is broken, nothing is exported.
4. The pane shows the files as they stand at my caret, and each line leads to the step that wrote it.
5. I never lose writing: a save keeps every byte, undo brings back what I had, and nothing is discarded or overwritten unless I say so.
6. An export never writes outside its folder, and never destroys a file that it didn't write.
