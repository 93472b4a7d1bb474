# Reviews

## 2027-01-09, of c769a67
I drove the built program in a terminal, and found three bugs. None is in the new dots.

**What I tried**
- Dots at a quote's edge, in mid-line, in the new code, beside a real `...` line, and with several passages that fit.
- About 80 wordings and layouts by hand, including a tutorial inside a tutorial, and 24 odd file names.
- 2,500 random layouts of lists, block quotes, fences and horizontal rules. I compared the 1,759 that exported with the same text as rustdoc's Markdown prints it. In the 1,736 that agreed, a new listing or an `r` on a random line left the export as it was.
- 1,500 runs of 150 random keys and clicks, with LF, CR LF and both, and windows down to 1 by 1. Nothing panicked.
- Links, odd `--out` folders, a tutorial that's changed or removed while it's open, two editors on one export folder, an edited checkpoint, and signals.
- A 20 MB paste, a 2 MB line, and an export of 18,300 files. None took more than about a second.

### Bugs
Each tutorial in 1 and 2 begins with `# One` and a step that creates `a.py`.

**1. A rename or a delete that ends a list is dropped in silence if `---` is on the next line.**

    1. Stop the server.
    2. Rename `a.py` to `b.py`.
    ---

    # Two

- Right: both checkpoints have `b.py` and no `a.py`, as they do with a blank line above the `---`. It's outside the list item, so Markdown prints an ordinary item and then a rule, and no heading. The reader renames the file (SPEC.md's last rule, and rule 3 of NOTES.md).
- Seen: "1 step, none broken", and both checkpoints have `a.py` and no `b.py`.
- The same happens to ``- Delete `a.py`.``, to ``> Delete `a.py`.``, and to the near miss ``- You can now delete `a.py`.``

**2. Indented code below the rule `* * *` or `- - -` is read as headings and steps.**

    * * *

        # install it
        pip install x

- Right: there's one checkpoint, `01-one`, as there is with `***`. Markdown prints a rule and a code block.
- Seen: the comment begins a chapter, so there's also `02-install-it`, and the steps below are missing from `01-one`. Nothing is broken.
- With ``Delete `a.py`.`` as the indented code below `* * *`, the export lacks `a.py`. NOTES.md says that indented code is never a delete.

**3. A chapter's folder loses the vowel signs and accents that are characters of their own, and its words are cut there.** README.md says that it's named by the heading's words. This garbles ordinary headings in Hindi, Tamil and Thai. The files inside are right.

| Heading | Right | Seen |
|-|-|-|
| `# नमस्ते दुनिया` | `01-नमस्ते-दुनिया` | `01-नमस-त-द-न-य` |
| `# தமிழ்` | `01-தமிழ்` | `01-தம-ழ` |
| `# İlk adım` | two words | `01-i-lk-adım` |
| `# Cafés résumé`, with each é as e and U+0301 | `01-cafés-résumé` | `01-cafe-s-re-sume` |

### For the owner to decide
I saw each of these. They follow the written rules, but could hurt a writer.

1. **Should an export lose a file that's saved in its folder meanwhile?** README.md names this gap. In an export of 8,200 files, one that I saved 0.2 or 0.25 s after Ctrl-E was destroyed, and the editor said "Exported". At 0.15 s the export was refused, and at 0.3 s the file was kept.
2. **Should quitting ask when the tutorial's file is gone or replaced?** Save, remove the file from outside, and press Ctrl-Q. It quits at once, with the only copy of the text. NOTES.md says that it doesn't ask.
3. **Should a quote start skipping lines because of an earlier edit?** Step 1 creates `class A: / ... / # end`, with real dots, and step 2 replaces those lines. Change the dots in step 1 to a method. Step 2 is still ✓, and takes out the method. Before the ticket, that forgotten step was broken.
4. **Should the dots be able to run past the end of a function?** If `f` ends with `return result` and `g`, below it, with `return total`, then replacing `def f(): / ... / return total` is ✓, and takes out both. The opposite trouble is the open question in NOTES.md: `f() { / ... / }` is broken if another function follows.
5. **Should `f` mend a replace that's broken for the dots in its new code?** On the ticket's case 6, select the three lines and press `f`. The step is ✓, and exports `start / ... / end`, with the dots in place of the reader's lines.
6. **Should an unclosed fence or comment that's in no step stop an export?** Leave out the closing fence below "Run this:", or the `-->` of a comment. It hides the steps and chapters that follow, up to the next closing mark if there's one, and the rest exports with "none broken". Markdown prints it that way too.
7. **Should more wordings be noticed?** Those that README.md lists under "Other wordings go unnoticed" do export without their change, or with the file in the wrong folder. So do these, which it doesn't list:
   - ``Change `a.py` to:``, and "Create" with the name in `<code>` tags.
   - A create with a lone backtick earlier in its paragraph, as in ``Press ` to open the console. Create `b.py`:``.
   - ``At the end of `a.py`, create `helper`:``, which is ✓, and exports a file named `helper`.
   - A wrong listing under ``It prints "hi." Your `a.py` should look like this:``, since `."` and `.)` end no sentence. It's also unchecked if a line of text and then `***` come right above its sentence, though Markdown prints that as a rule.
8. **Should a `# ` comment in YAML front matter begin a chapter?** It does, so `# site settings` there exports an empty `01-site-settings`, and the first real chapter is `02`. A title that's underlined with `===` begins none.

## 2027-01-09, of ce700fc
A second review of the same code, so the three bugs above are still there. I drove the built program in a terminal, and found five more. All are in reading the Markdown, and each exports with "none broken".

**What I tried**
- About 85 layouts by hand, mostly with links, link definitions, entities, HTML and empty list items. I checked the doubtful ones against rustdoc's Markdown.
- 1,342 random instructions, each on one line and wrapped, where rustdoc prints both alike. Four were read differently: two as in bug 1, and two with an unindented line of `=` in a list item or a block quote, much as in the first bug above.
- Ctrl-T, `a`, `r` and `f` in odd places, keys typed ahead of a dialog, pastes that are slow, split or full of control characters, and escape codes in the text.
- A second export over 22 odd names, over someone else's files (not UTF-8, hidden, 300 folders deep, a pipe), and over a `.addsup-export` that was cut short. 18 exports were sent SIGKILL, SIGTERM or SIGHUP at different times. No file was lost, and no export was left half done.
- 3,000 steps on one file, 12,000 steps on many, a table of 20,000 rows, and a missing quote of 3,000 lines in a file of 20,000. The slowest key took 0.6 s.

### Bugs
Each tutorial begins with `# One` and a step that creates `a.py`.

**1. If a paragraph wraps just before a number such as `3.` or `2)`, indented code below it is read as Markdown.**

    This needs Python
    3. Add this to `a.py`:

        y = 2

- Right: it's a broken step, as it is with the paragraph on one line. Markdown prints the same paragraph and code block either way (rules 7 and 8 of NOTES.md, and its "a list can't interrupt one with a number other than 1").
- Seen: "1 step, none broken", and `a.py` is exported without `y = 2`.
- Below `Install it (see step` and `2) like this:`, the indented comment `# install it` begins a chapter, `02-install-it`. With ``Delete `a.py`.`` as that code, the export lacks `a.py`.

**2. An instruction is dropped in silence if it has a link, an entity or HTML bold, though it prints with just the right words.** README.md says that an instruction is "read as it's printed". NOTES.md says that bold changes nothing (rule 7), and that any kind of space may set its words apart. Each of these is followed when it's typed plainly.

| Typed | Right | Seen |
|-|-|-|
| ``Your [`a.py`](https://example.com/a.py) should now look like this:`` and a wrong listing | broken | exported, unchecked |
| ``Create [`Makefile`](https://example.com/Makefile):`` and its code | created, or at least broken | exported with no `Makefile` |
| ``Delete&nbsp;`a.py`.``, or ``<b>Delete</b> `a.py`.`` | deleted | exported with `a.py` |
| ``Rename&nbsp;`a.py` to `b.py`.`` | renamed | exported as `a.py` |
| ``<strong>Your `a.py` should look like this:</strong>`` and a wrong listing | broken | exported, unchecked |

A wrong listing is also unchecked under ``That is all.  Your `a.py` should look like this:`` if the first of those two spaces is U+00A0, as in text that's pasted from a web page.

**3. A link's definition hides a near miss from its code.**

    Add this to `a.py`, as the [docs] say:

    [docs]: https://example.com

    ```
    y = 2
    ```

- Right: it's a broken step, as it is with the definition below the code. A definition isn't printed, so the reader sees the code directly under the sentence (rule 8).
- Seen: "1 step, none broken", and `a.py` is exported without `y = 2`.
- The same happens with `[//]: # (check this)`, a common way to write a comment. On the line right above ``Your `a.py` should look like this:``, that leaves a wrong listing unchecked.

**4. Code in `<pre>` is read as headings and steps if another tag comes first on its line.**

    <div class="highlight"><pre>
    # install it
    pip install x
    </pre></div>

- Right: there's one checkpoint, `01-one`, as there is with a bare `<pre>`. Markdown prints code, and no heading.
- Seen: there's also `02-install-it`, and the steps below are missing from `01-one`.
- A `# ` comment also begins a chapter in `<table><tr><td><pre>`, `<PRE>` and `<script type="py">`. The near miss ``Add this to `a.py`:`` goes unnoticed above the `<div>` or a `<PRE>`.

**5. A delete is dropped in silence near a list marker that's alone on its line.**

    - Delete `a.py`.
    -
    - Go on.

- Right: the checkpoint has no `a.py`. Markdown prints three items, of which the second is empty (rule 3).
- Seen: "1 step, none broken", and `a.py` is exported.
- The same happens if an item's text begins on the line below its `1.`, indented by four spaces, and the delete is its second paragraph.

### For the owner to decide
I saw each of these too.

1. **Should there be a way to save once the working folder has been replaced?** Open `t.md` in `docs` and type. From outside, remove `docs` and put it back, as switching branches can. Ctrl-S then says "no such file or folder", though `docs/t.md` is there. If the terminal is closed, the unsaved text is lost, since `addsup-recovered` can't be made either. After SIGTERM it's printed.
2. **Should an export replace the folder that holds the open tutorial?** Export a tutorial that creates `in.md`, open `checkpoints/01-one/in.md`, and press Ctrl-E and `o`. The open tutorial's own file is removed, and the question doesn't say that it will be.
3. **Should `chmod +x` on an exported file count as an edit?** The next export takes it back without a word, so a checkpoint's script stops being runnable.
4. **Should recovered text be kept as the tutorial is?** The copy of a tutorial with mode 600 has mode 644, so others may read it. It also lacks the tutorial's CR LF line breaks and byte order mark.
5. **Should Ctrl-T keep out of front matter and indented code?** Just after opening a tutorial, it puts the step between the opening `---` and `title:`. It also splits indented code at a blank line.
6. **Should a site generator's markup hide a near miss?** With `{% raw %}` or `::: code-group` between ``Add this to `a.py`:`` and its code, that code is left out of the export. README.md names this gap only for HTML.
7. **Should an export read all of a file that it never wrote?** With a 6 GB video in the export folder, Ctrl-E took 12 s and 6 GB of memory to refuse.
