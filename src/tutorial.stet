// Reads the steps and chapters out of a tutorial's printed text.
import ./markdown { Block }
import ./step_parser { Location }
import ./steps { Step }

// `first_step` is how many steps come before the chapter.
pub data Chapter { title: Text, first_step: Size }

// `locations` has an entry for each step.
pub type Tutorial {
  pub readonly steps: List<Step> = [],
  pub readonly locations: List<Location> = [],
  pub readonly chapters: List<Chapter> = [],
}
  claim @locations.size == @steps.size
  claim every chapter in @chapters { chapter.first_step <= @steps.size }
  claim every i in 1..@chapters.size { @chapters[i - 1].first_step <= @chapters[i].first_step }

pub fn read(text: Str) -> Tutorial {
  claim has_chapters_of(result, markdown.blocks(text))

  from_blocks(markdown.blocks(text))
}

// Each top heading begins a chapter, and the steps before it are those that are printed above it.
spec fn has_chapters_of(tutorial: Tutorial, all: [Block]) -> Bool {
  headings = all.filter(block => block.content is :heading(1, _))
  tutorial.chapters.size == headings.size and every i, heading in headings {
    heading.content is :heading(_, title)
      and tutorial.chapters[i].title == title
      and every step, location in tutorial.locations {
        (step < tutorial.chapters[i].first_step) == (location.lines.last < heading.first)
      }
  }
}

pub fn from_blocks(all: [Block]) -> Tutorial {
  claim if markdown.are_in_order(all) { has_chapters_of(result, all) }

  defined = markdown.labels_in(all)
  var tutorial = Tutorial {}, named = Set<Text>(), at = 0
  while at < all.size {
    invariant if markdown.are_in_order(all) { has_chapters_of(tutorial, all[..at]) }
    invariant if markdown.are_in_order(all) {
      every location in tutorial.locations {
        every later in at..all.size {
          all[later].content is :comment or location.lines.last < all[later].first
        }
      }
    }

    block = all[at]
    at += 1
    if block.content is :heading(1, title) {
      tutorial.chapters.push(Chapter { title, first_step: tutorial.steps.size })
    }

    parsed = step_parser.read(block, all[at..], defined, named) else continue
    end = at + parsed.taken
    named.extend(parsed.step.names())
    tutorial.steps.push(take parsed.step)
    tutorial.locations.push(parsed.location)

    // A step takes no heading, so the chapters stay the same.
    prove every each in all[at..end] { each.content is not :heading(..) }
    prove all[at..end].filter(each => each.content is :heading(1, _)).is_empty()
    at = end
  }

  tutorial
}
