# Tutorial That Adds Up

A terminal editor for tutorials. It assembles the reader's files from the snippets so far, and catches instructions that refer to code the reader doesn't have.
