# Tutorial That Adds Up

This is a terminal editor for people who write programming tutorials in Markdown. When you revise an early example, it's easy to forget that step nine tells your reader to replace a line that's now gone. The editor follows your steps as you type, shows the files that your reader would have, and marks each step that no longer works. Once they all work, it exports a checkpoint for each chapter, which is a folder with the reader's files at the end of that chapter.

## Try it
Run these commands at the top of the project. They build the editor, and open a copy of the sample tutorial.

    stet build
    cp examples/word-count.md tmp/
    tmp/main tmp/word-count.md

The tutorial is on the left. On the right are the reader's files as they stand at the caret, which has no step above it yet. The bottom of the screen says "6 steps, none broken".

1. **Revise an example.** Press Ctrl-F, type `import sys` and press Enter, which selects that line in step 1. Type `import os, sys` in its place. The right side follows what you type, and the screen now says "6 steps, 2 broken".
2. **See what broke.** Press Ctrl-N to go to the next problem. The screen says "Step 2 is broken: the text that it quotes isn't in count.py." That step still tells the reader to look for `import sys`. On the right, `>` marks the line that's most like it.
3. **Mend it.** Press Ctrl-O to move to the files, where that line is selected, and press `f`. Step 2 now quotes `import os, sys`. Step 5 only needed the line that step 2 adds, so the screen says "6 steps, none broken" again.
4. **Export.** Press Ctrl-E. The editor saves the tutorial, and says "Exported 3 checkpoints to the folder checkpoints." Press Ctrl-Q to quit.

You now have these files, and each `count.py` begins with your new line:

    checkpoints/.addsup-export
    checkpoints/01-counting-words/count.py
    checkpoints/02-the-commonest-words/count.py
    checkpoints/03-ignoring-filler/count.py
    checkpoints/03-ignoring-filler/filler.py

To write your own tutorial, run `tmp/main FILE`. If the file doesn't exist, it's created when you save with Ctrl-S. F1 lists the keys. Read [Limits](#limits) before you publish the checkpoints, since there are some wordings and layouts that the editor doesn't notice.

## Writing steps
The sentences that the reader sees are the ones that the editor follows, so there's no hidden markup to fall out of date. A step is an instruction at the end of a paragraph, in upper or lower case, and most are followed by fenced code. Ctrl-T writes one for you, for the file that the pane shows. These three create a file, add to it, and replace part of it:

````markdown
# A first chapter

To begin, create `hello.py`:

```python
name = "world"
```

In `hello.py`, after:

```python
name = "world"
```

add:

```python
print("Hello,", name)
```

Now, in `hello.py`, replace:

```python
"world"
```

with:

```python
input()
```
````

The code below "after:" or "replace:" is the step's quote, and it has to be in the reader's file exactly once. New lines go below the line in which the quote ends, and a replacement that has no lines deletes it. A `# ` heading begins a chapter.

A code block that's in no step is plain code. It changes no file, and is dimmed if it has a fence.

An instruction is read as it's printed, so you may wrap it anywhere, set it in bold or italics, or put a comment in it. Outside backticks, a link counts as its words, whether its address is beside it or defined elsewhere. `&nbsp;` is a space, and `<b>`, `<strong>`, `<i>` and `<em>` are bold or italics. A link's definition, such as `[docs]: https://example.com` or `[//]: # (check this)`, isn't printed, so like a comment it may come between the parts of a step.

Each step has one of four marks. Each line of the reader's files has the number of its origin, which is the step that wrote it.

| Mark | The step |
|-|-|
| ✓ | applies |
| ✗ | is broken. It changes nothing, and its file is uncertain from there on |
| ? | applies, but to a file that's uncertain |
| ! | applies, but its quote is only part of a word, as `x = 1` is of `x = 10` |

### Skipping lines
In a quote, a line that has only `...`, with any spaces or tabs around it, stands for one or more whole lines of the file:

```python
def greet(name):
    ...
    return greeting
```

So the text above the dots has to end a line of the file, and the text below them has to begin one. The quote may still begin or end in the middle of a line. A replace takes out the whole passage, and an "after" adds below its last line. The marks and the origins are what they'd be with the passage written out.

Exactly one passage has to fit. The dots don't stop at the nearest line, so a quote that ends with `}` is broken if a second `}` begins a line further down. Quote more below the dots. A replace that skips lines is also broken if its new code has a `...` line, since the reader can't tell whether to keep those lines. Write them out.

The dots are ordinary text in a quote that's in the file just as it's written, dots and all. They're also ordinary in a quote that has more than one `...` line, or has one as its first or last line, and in any code that isn't a quote.

### Steps on a whole file
Words in brackets are optional, and each step is broken if the reader lacks the file.

| Instruction | What it does |
|-|-|
| ``Add [this] to the end of `FILE`:``, or `top` | adds the code below it there |
| ``Replace the contents of `FILE` with:`` | rewrites the file as the code below it |
| ``Rename [the file] `OLD` to `NEW`.`` | changes only the name |
| ``Delete [the file] `FILE`.`` | deletes the file |
| ``[Your] `FILE` should [now] look like this:`` | checks that the code below it is the file, byte for byte. This step is called a listing |

Other words may come before the first two. Each of the last three is a whole sentence, which may begin with Now, Next, Then or Finally, with or without a comma. It's prose unless its first name is one that an earlier step names, or has a `.` or a `/` and no space. A rename or a delete ends with a full stop, a colon or nothing, and code below it changes no file.

A rename is broken if NEW is invalid, is taken, or would be both a file and a folder, and then both names are uncertain. One that applies is marked ? if either name is uncertain, and NEW is uncertain from there on. Nothing ends uncertainty, not even a rewrite, a delete or a listing that matches. A name is free again once its file is gone. A folder lasts only while it holds a file, and can't itself be renamed or deleted.

### Near misses
A near miss sounds like an instruction, but isn't worded as one. Your reader might act on it, so the editor counts it as a broken step.

A code block that's in no step is broken if the last sentence of the paragraph or heading directly above it has both:

- the whole word create, add, append, insert or replace, in any case, outside backticks;
- something in backticks that has a `.` or a `/` and no space.

The first such name is marked uncertain, if it's a valid one. Sentences are divided by `.`, `!` or `?` followed by any kind of space, outside backticks. So ``Add this to `a.py`:`` is broken. Word it as a step, or put another sentence above the block, such as "Run this:", to make it plain code. The advice on the screen calls that a "plain listing".

A block is also broken under a lone "add:" or "with:", and under a paragraph that ends with a colon and has ``in `FILE`, add``, `after` or `replace` anywhere in it, but isn't a step that takes code. So a rename or a delete at its end doesn't excuse it, and "Run this:" does only in a paragraph of its own.

A "create" is a near miss too if it names a place first: earlier in its sentence, the whole word in, inside, under or within, in any case, is followed by something in backticks, with at most two words between. So ``In the `src` folder, create `b.py`:`` is broken, and so is ``As in `a.py`, create `b.py`:``. Sentences, and the file that's marked uncertain, go by the rule above. Give the whole path, as in ``Create `src/b.py`:``.

Anywhere in a paragraph, except as the verb of a rename or a delete, the whole word delete, remove, rename or move is a near miss if what comes next, after any "the file", is a name that an earlier step names. So ``You can now delete `a.py`.`` is broken, and so is ``Don't remove `a.py`.`` That paragraph, with any step that it begins, is one broken step on the first such file. Word it as a step, or so that the name doesn't follow the verb.

## Mending steps
Ctrl-N goes to the next problem. The bottom of the screen says what's wrong, and `>` marks the nearest line of the file, each match if there are several, or the first line that differs from a listing. If a quote that skips lines has several matches, it marks both sides of each. Ctrl-O moves to the files, where Left and Right change file and Shift-Up and Shift-Down select lines. These keys work there too:

- Enter goes to the snippet that wrote the line.
- `f` makes the broken step quote the selected lines, or puts the whole file in a broken listing.
- `a` and `r` write a new step that adds after those lines, or replaces them.

`f`, `a` and `r` quote the lines in full, and never skip any. So `f` changes nothing in a replace whose quote and new code each have a `...` line, whatever it's broken for, since the new code's dots would end up in the file. Write out the new code's lines first. That holds even if the dots are real code, and then you have to mend the quote by hand.

## Saving and exporting
Ctrl-E saves, and writes the reader's files at the end of each chapter to `checkpoints/01-a-first-chapter/` and so on. Add `--out FOLDER` to the command to use another folder, inside one that exists. The folder is replaced as a whole. The export is refused if a step is marked ✗, or if the folder has a file that isn't just as the last export wrote it. The editor knows those files from `.addsup-export`, which is its record of that export.

A chapter's folder is named by its heading's words. Of a link or an image that's written as `[words](address)`, only the words count, and what's in backticks stays as typed. Other markup, such as an HTML tag, `&nbsp;` or a link's label, goes into the name, though comments and Markdown's bold and italics don't.

If the folder's last export came from another tutorial, Ctrl-E names it, and asks. `o` replaces that export, which then belongs to this tutorial, and Esc leaves the folder as it was. `o` never lets an export destroy a file that was added or edited there. A tutorial is known by where it is from the export folder, however the command spells either path. So moving or copying the two together changes nothing, and a renamed tutorial is asked about once. An export from an older version, which doesn't name its tutorial, is replaced without asking.

If the editor is stopped by a signal, or its terminal is closed, it keeps your unsaved text in the folder `addsup-recovered`.

If the working folder is removed and made again, as by switching branches, then saving, exporting and keeping unsaved text use the new one. If it's only moved, they follow it.

## Limits
### Wordings that go unnoticed
In these cases no step is broken, so a checkpoint may differ from what your reader has.

- Code is left out of the checkpoints under other wordings, such as ``Put this in `a.py`:``, ``Change `a.py` to:`` or ``Add this to the `Makefile`:``. The same goes for ``Add this to `a.py`, e.g. at the end:``, where "e.g." ends a sentence.
- A near miss goes unnoticed if HTML such as `<details>`, or a site generator's markup such as `{% raw %}` or `::: code-group`, is between it and its code.
- Markup that's not named under "Writing steps" is read as it's typed, so it may hide an instruction. That includes an image, `&#160;`, and a file's name in `<code>` tags. A lone backtick earlier in the paragraph hides one too.
- A folder goes unnoticed unless it's in backticks, so ``In the src folder, create `b.py`:`` creates `b.py` at the top. Only a "create" is checked for a place, so ``In `src`, add to the end of `b.py`:`` means the one at the top too. ``At the end of `a.py`, create `helper`:`` creates a file named `helper`.
- Nothing is deleted by ``Get rid of `a.py`.``, by a heading such as ``## Delete `a.py` ``, or by ``Delete `src`.`` if that's a folder.
- A listing isn't checked under ``By now your `a.py` should look like this:``. Nor is it checked right after a sentence that ends with `."` or `.)`, since the editor sees no sentence end there.

### Markdown that's misread
- If a paragraph wraps just before a number such as `3.` or `2)`, indented code below it is read as Markdown. A near miss above that code goes unnoticed, a `# ` comment in it begins a chapter, and a delete in it is followed.
- `<pre>` is known only in lower case, and only at the start of its line. So in `<div><pre>`, `<PRE>` or `<script>`, a `# ` comment begins a chapter, and a near miss above the code goes unnoticed.
- A list marker that's alone on its line, such as `1.`, doesn't begin an item. If the item's text is indented by four spaces below it, a delete in its second paragraph is taken for code, and isn't followed.
- YAML front matter is read as Markdown, so a `# ` comment in it begins a chapter. Ctrl-T may put a step inside front matter, or split indented code at a blank line.
- A title that's underlined with `===` begins no chapter.
- An unclosed fence or comment that's in no step hides the steps and chapters below it, up to the next closing mark. Markdown prints it that way too, and the rest is exported with "none broken".

### Quotes that skip lines
- The dots know nothing of your language, so they can run past the end of one function to a line in the next.
- A quote of real dots begins to skip lines if you change those dots in the earlier step. It may then still apply, and take out what you put there.

### Exporting
- A folder's name loses any accent or vowel sign that's a character of its own, and its word is cut there. That garbles headings in Hindi, Tamil and Thai, and `# İlk adım` becomes `01-i-lk-adım`. The files inside are right.
- The new files are built beside the folder and swapped in. The editor looks at the folder again once they're written, but a file that's saved in it after that second look, while they're being synced, is lost.
- Only a file's contents count as an edit, so the next export takes back a `chmod +x` without a word.
- If you open a tutorial that's itself an exported file, and agree to replace that export, the tutorial's file is removed with it.
- An export reads the whole of a file that isn't its own before it refuses, so a huge one in the folder costs time and memory.

### Saving
- A save replaces the file, so another hard link to it is left with the old text.
- You can't save in a working folder that was both moved and remade, in either order. A new folder counts only if it's where the editor started, since the program is denied any other.
- Quitting doesn't look at the disk. If another program has changed or removed the file since you saved it, the editor still quits without asking.
- Recovered text has the mode of any new file, such as 644, even if the tutorial's is 600. It also lacks the tutorial's CR LF line breaks and byte order mark.

### Speed
- A key takes about 25 ms in a tutorial of 2.6 MB. A paragraph with 20,000 unclosed links, such as `[a](`, makes it take over a second.

## What's proved
The proofs begin once the Markdown has been read, and hold for any list of steps. They don't show that those are the steps and chapters that your reader sees. Nor do they rule out a panic, which takes back the key that caused it. src/rules.stet says what following a step means, src/origin_rules.stet says which step is a line's origin, and src/skip_rules.stet compares skipping lines with writing them out.

**Steps and marks**
- A step with a quote applies exactly when the reader has the file and the quote fits just one passage of it. The exception is a replace that skips lines and has a `...` line in its new code, which never applies.
- A step that adds to the top or the end, rewrites or deletes applies exactly when the reader has the file.
- A step that skips lines and applies gives the same file, origins and mark as it would with those lines written out.
- A quote that's in the file as it's written stands for just that text, whatever dots it or the new code has.
- A create applies exactly when the name is free, and a rename when the reader has the file and the new name is free. A name is free if no file has it, and no name would then be both a file's and a folder's.
- A listing applies exactly when it's the reader's file, byte for byte, and it changes no file and no line's origin.
- A rename takes the file's bytes, origins and uncertainty with it, leaves no file under the old name, and overwrites none.
- A step that applies makes just the change that it describes, and touches no other file. One that fails changes no file.
- A name is uncertain exactly when a step on it has failed so far, or an uncertain file has been renamed to it. Which step the pane blames for that is only tested.
- Each step is judged ✓, ✗, ? or ! as the table above says. If both ? and ! fit, it's ?. For !, a word is made of ASCII letters, digits and `_`. Drawing that mark, and the reason that's given for a ✗, are only tested.

**The files pane**
- A line's origin is the last step that wrote any of it, under whatever name, and it points at a line of that step's code that's really in the file's line. Finding that code in the tutorial, for Enter, is only tested.
- If the marks and the files were right before an edit or a move, refreshing them makes them right again. That the screen does refresh after each key, and which steps count as above the caret, are only tested.

**Exporting**
- Ctrl-E exports nothing if a step is judged ✗. If none is, the checkpoints can always be worked out, and it exports no others.
- Ctrl-E exports only a text that it has just saved to the tutorial's file, or found there.
- Each chapter has a checkpoint, with just the files that the reader has at its end, byte for byte. Steps before the first chapter have one too. The folders' numbers and titles are only tested.
- An export that succeeds has asked for all of those files to be written, and for no other but `.addsup-export`, its record of them. No path that it asks for begins with `/`, or has a `..` part or a backslash. That they reach the disk is only tested.
- If that record names another tutorial when an export begins, the folder is replaced only if you've agreed to replace that tutorial's export. Working out where a tutorial is, and writing that in the record and reading it back, are only tested.
- An export never destroys a file that it didn't write, but for the gap under "Limits" above. Only part of that is proved: each file that it finds in the folder has to pass a check before the folder is replaced, and an export that succeeds has checked again after writing its last file, and found nothing new or changed in size or time. It's only tested that it finds every file, that the check tells your files from its own (`.addsup-export` included), and that the second check comes before the folder is replaced.

**Your writing**
- Undo and redo bring back exactly the texts that you had, as far back as the one that you opened. No edit loses a text that undo could reach. What you type takes the place of the selection, and changes no other text.
- A save writes the whole text, with the file's own kind of line break and any byte order mark, so saving what was opened gives the same bytes.
- The editor chooses to quit only if the text is what it last opened or saved, or you've chosen to discard it.
- A save skips the check for another program's change only if you've chosen to overwrite it.
- Nothing changes a file but a save, an export or the recovery of unsaved text, and recovery only ever makes a new one.

## What's only tested
These things are tested but not proved, like those that are named as such above.

- The steps, near misses and chapters are read out of the Markdown as this page describes, however it's wrapped or marked up.
- Only `d` or `o`, in its own dialog, counts as your choice to discard, overwrite or replace something.
- The screen and the disk end up with what a reader of the Markdown would have. src/books.tests draws tutorials, and follows them with a reader of its own.
- A save or an export goes ahead when it should, and a new step leaves the others as they were.
- Ctrl-T and `f` put just the file's text in a listing, and a stale listing is said to differ at the right line.
- `f` leaves a replace alone if its quote and its new code each have dots.
- A full disk or a power cut spoils neither a save nor an export. An export is also tested on a failing disk, and while another program writes.
- The working folder is found again once it has been removed.
- Each editing key does its job, undo leaves the caret where it should, the clues are right, and unsaved text is kept after a signal.

The tests in src/view/ press keys and read the screen, with a file for each topic, and one of them follows "Try it" above. Three scripts run the built program. test/book.py edits and exports a tutorial of 2,279 steps and 2.6 MB, with a listing in each of its 40 chapters and dots in a quarter of its quotes. test/two_tutorials.py exports two tutorials to one folder, by several spellings of their paths. test/working_folder.py remakes and moves the folder that the editor runs in.

To check it all, run `stet prove --thorough`, and then `stet test --thorough --scripts`.

## What's checked at run time
The program is denied every file but the tutorial, the export folders and `addsup-recovered`. The library that writes an export refuses a path that would leave its folder, and two names that the disk takes for one.
