# Reviews

## 2027-01-09, of c769a67
I drove the built program in a terminal, and found three bugs. None is in the new dots.

**What I tried**
- Dots at a quote's edge, in mid-line, in the new code, beside a real `...` line, and with several passages that fit.
- About 80 wordings and layouts by hand, including a tutorial inside a tutorial, and 24 odd file names.
- 2,500 random layouts of lists, block quotes, fences and horizontal rules. I compared the 1,759 that exported with the same text as rustdoc's Markdown prints it. In the 1,736 that agreed, a new listing or an `r` on a random line left the export as it was.
- 1,500 runs of 150 random keys and clicks, with LF, CR LF and both, and windows down to 1 by 1. Nothing panicked.
- Links, odd `--out` folders, a tutorial that's changed or removed while it's open, two editors on one export folder, an edited checkpoint, and signals.
- A 20 MB paste, a 2 MB line, and an export of 18,300 files. None took more than about a second.

### Bugs
Each tutorial in 1 and 2 begins with `# One` and a step that creates `a.py`.

**1. A rename or a delete that ends a list is dropped in silence if `---` is on the next line.**

    1. Stop the server.
    2. Rename `a.py` to `b.py`.
    ---

    # Two

- Right: both checkpoints have `b.py` and no `a.py`, as they do with a blank line above the `---`. It's outside the list item, so Markdown prints an ordinary item and then a rule, and no heading. The reader renames the file (SPEC.md's last rule, and rule 3 of NOTES.md).
- Seen: "1 step, none broken", and both checkpoints have `a.py` and no `b.py`.
- The same happens to ``- Delete `a.py`.``, to ``> Delete `a.py`.``, and to the near miss ``- You can now delete `a.py`.``

**2. Indented code below the rule `* * *` or `- - -` is read as headings and steps.**

    * * *

        # install it
        pip install x

- Right: there's one checkpoint, `01-one`, as there is with `***`. Markdown prints a rule and a code block.
- Seen: the comment begins a chapter, so there's also `02-install-it`, and the steps below are missing from `01-one`. Nothing is broken.
- With ``Delete `a.py`.`` as the indented code below `* * *`, the export lacks `a.py`. NOTES.md says that indented code is never a delete.

**3. A chapter's folder loses the vowel signs and accents that are characters of their own, and its words are cut there.** README.md says that it's named by the heading's words. This garbles ordinary headings in Hindi, Tamil and Thai. The files inside are right.

| Heading | Right | Seen |
|-|-|-|
| `# नमस्ते दुनिया` | `01-नमस्ते-दुनिया` | `01-नमस-त-द-न-य` |
| `# தமிழ்` | `01-தமிழ்` | `01-தம-ழ` |
| `# İlk adım` | two words | `01-i-lk-adım` |
| `# Cafés résumé`, with each é as e and U+0301 | `01-cafés-résumé` | `01-cafe-s-re-sume` |

### For the owner to decide
I saw each of these. They follow the written rules, but could hurt a writer.

1. **Should an export lose a file that's saved in its folder meanwhile?** README.md names this gap. In an export of 8,200 files, one that I saved 0.2 or 0.25 s after Ctrl-E was destroyed, and the editor said "Exported". At 0.15 s the export was refused, and at 0.3 s the file was kept.
2. **Should quitting ask when the tutorial's file is gone or replaced?** Save, remove the file from outside, and press Ctrl-Q. It quits at once, with the only copy of the text. NOTES.md says that it doesn't ask.
3. **Should a quote start skipping lines because of an earlier edit?** Step 1 creates `class A: / ... / # end`, with real dots, and step 2 replaces those lines. Change the dots in step 1 to a method. Step 2 is still ✓, and takes out the method. Before the ticket, that forgotten step was broken.
4. **Should the dots be able to run past the end of a function?** If `f` ends with `return result` and `g`, below it, with `return total`, then replacing `def f(): / ... / return total` is ✓, and takes out both. The opposite trouble is the open question in NOTES.md: `f() { / ... / }` is broken if another function follows.
5. **Should `f` mend a replace that's broken for the dots in its new code?** On the ticket's case 6, select the three lines and press `f`. The step is ✓, and exports `start / ... / end`, with the dots in place of the reader's lines.
6. **Should an unclosed fence or comment that's in no step stop an export?** Leave out the closing fence below "Run this:", or the `-->` of a comment. It hides the steps and chapters that follow, up to the next closing mark if there's one, and the rest exports with "none broken". Markdown prints it that way too.
7. **Should more wordings be noticed?** Those that README.md lists under "Other wordings go unnoticed" do export without their change, or with the file in the wrong folder. So do these, which it doesn't list:
   - ``Change `a.py` to:``, and "Create" with the name in `<code>` tags.
   - A create with a lone backtick earlier in its paragraph, as in ``Press ` to open the console. Create `b.py`:``.
   - ``At the end of `a.py`, create `helper`:``, which is ✓, and exports a file named `helper`.
   - A wrong listing under ``It prints "hi." Your `a.py` should look like this:``, since `."` and `.)` end no sentence. It's also unchecked if a line of text and then `***` come right above its sentence, though Markdown prints that as a rule.
8. **Should a `# ` comment in YAML front matter begin a chapter?** It does, so `# site settings` there exports an empty `01-site-settings`, and the first real chapter is `02`. A title that's underlined with `===` begins none.
