// Why the points have every wording of a field, and no other.

part of wording

// Whether `after` is `before` with more points, whose links all come from earlier points.
spec fn is_extended(before: [List<Link>], after: [List<Link>]) -> Bool {
  before.is_prefix_of(after) and every at in before.size..after.size {
    every link in after[at] { link.from <= at }
  }
}

// Whether the paths to each start are just the ways to spell the words before it.
spec fn is_indexed(
  points: [List<Link>],
  starts: [Size],
  field: Field,
  count: Int,
  abbreviations: [Abbreviation],
) -> Bool {
  0 <= count <= rules.words_of(field).size
    and starts.size == count + 1
    and starts[count] == points.size
    and every done, start in starts {
      start <= points.size and every wording: Wording {
        reads(points, wording.terms, start) == spells(field, done, abbreviations, wording.terms)
      }
    }
}

// Whether the terms are a path that ends with one of the links.
spec fn arrives(points: [List<Link>], terms: [Term], links: [Link]) -> Bool {
  terms.size > 0 and any link in links {
    link.term() == terms[terms.size - 1] and reads(points, terms[..terms.size - 1], link.from)
  }
}

// Whether the terms are a path to `from`, and then the ending.
spec fn continues(points: [List<Link>], terms: [Term], from: Int, ending: [Term]) -> Bool {
  ends_in(terms, ending) and reads(points, terms[..terms.size - ending.size], from)
}

// Whether the terms are a path, and then the word at the last start or a short form that replaces
// it.
spec fn ends_well(
  points: [List<Link>],
  starts: [Size],
  field: Field,
  abbreviations: [Abbreviation],
  terms: [Term],
) -> Bool {
  require 0 < starts.size <= rules.words_of(field).size

  continues(points, terms, points.size, pieces_of(field, starts.size - 1))
    or any used in abbreviations { ends_short(points, starts, field, used, terms) }
}

spec fn ends_short(
  points: [List<Link>],
  starts: [Size],
  field: Field,
  used: Abbreviation,
  terms: [Term],
) -> Bool {
  require starts.size <= rules.words_of(field).size

  short = short_form(field, rules.words_of(field)[..starts.size], used) else return false
  continues(
    points,
    terms,
    starts[starts.size - rules.words_in(as_read(field, used.long)).size],
    short_terms(short, used),
  )
}

proof fn later_points_are_ignored(
  before: [List<Link>],
  after: [List<Link>],
  terms: [Term],
  at: Int,
) {
  require before.is_prefix_of(after), at <= before.size
  decreases terms.size
  claim reads(after, terms, at) == reads(before, terms, at)

  if terms.size > 0 and at > 0 {
    prove every link in before[at - 1] {
      if link.from < at {
        reads(after, terms[..terms.size - 1], link.from)
          == reads(before, terms[..terms.size - 1], link.from)
      }
    } by {
      later_points_are_ignored(before, after, terms[..terms.size - 1], link.from)
    }
  }
}

proof fn paths_are_kept(before: [List<Link>], after: [List<Link>]) {
  require before.is_prefix_of(after)
  claim every wording: Wording {
    every at in 0..=before.size {
      reads(after, wording.terms, at) == reads(before, wording.terms, at)
    }
  } by {
    later_points_are_ignored(before, after, wording.terms, at)
  }
}

proof fn new_point_is_read(points: [List<Link>], links: [Link]) {
  require every link in links { link.from <= points.size }
  claim every wording: Wording {
    reads(points + [links], wording.terms, points.size + 1) == arrives(points, wording.terms, links)
  }

  paths_are_kept(points, points + [links])
}

proof fn one_more_term(points: [List<Link>], from: Int, path: [Term]) {
  require path.size > 0
  claim every wording: Wording {
    continues(points, wording.terms, from, path)
      == (wording.terms.last() == some(path[path.size - 1])
        and continues(points, wording.terms[..wording.terms.size - 1], from, path[..path.size - 1]))
  }
}

proof fn one_more_ending(before: [List<Link>], after: [List<Link>], endings: [Link], ending: Link) {
  require before.is_prefix_of(after), every link in endings { link.from <= before.size }
  claim every wording: Wording {
    arrives(after, wording.terms, endings + [ending])
      == (arrives(before, wording.terms, endings) or arrives(after, wording.terms, [ending]))
  }

  paths_are_kept(before, after)
}

proof fn one_more_abbreviation(
  points: [List<Link>],
  starts: [Size],
  field: Field,
  abbreviations: [Abbreviation],
) {
  require 0 < starts.size <= rules.words_of(field).size, abbreviations.size > 0

  spec used = abbreviations[abbreviations.size - 1]
  claim every wording: Wording {
    ends_well(points, starts, field, abbreviations, wording.terms)
      == (ends_well(points, starts, field, abbreviations[..abbreviations.size - 1], wording.terms)
        or ends_short(points, starts, field, used, wording.terms))
  }
}

proof fn stays_indexed(
  before: [List<Link>],
  after: [List<Link>],
  starts: [Size],
  field: Field,
  count: Int,
  abbreviations: [Abbreviation],
) {
  require before.is_prefix_of(after), is_indexed(before, starts, field, count, abbreviations)
  claim every done, start in starts {
    every wording: Wording {
      reads(after, wording.terms, start) == spells(field, done, abbreviations, wording.terms)
    }
  } by {
    later_points_are_ignored(before, after, wording.terms, start)
  }
}

proof fn only_matches_matter(
  field: Field,
  count: Int,
  few: [Abbreviation],
  all: [Abbreviation],
  terms: [Term],
) {
  spec words = rules.words_of(field)

  require 0 <= count <= words.size
  require every used in few { all.has(used) }
  require every used in all {
    every n in 0..=words.size {
      if short_form(field, words[..n], used) is not none { few.has(used) }
    }
  }

  decreases count

  claim spells(field, count, few, terms) == spells(field, count, all, terms)

  prove every n in 0..count {
    every cut in 0..=terms.size {
      spells(field, n, few, terms[..cut]) == spells(field, n, all, terms[..cut])
    }
  } by {
    only_matches_matter(field, n, few, all, terms[..cut])
  }
}

// An abbreviation that matches anywhere has each word of its long form somewhere in the text.
proof fn match_might_occur(field: Field, count: Int, used: Abbreviation) {
  spec text = as_read(field, field.text)

  require 0 <= count <= rules.words_in(text).size
  require short_form(field, rules.words_in(text)[..count], used) is not none

  spec long = rules.words_in(as_read(field, used.long))
  spec phrase = rules.words_in(text)[count - long.size..count]
  claim every word in long { text.contains(word) } by {
    word_lemmas.words_are_parts(text)
    joined_has_part(long, word)
    word_is_in_one_part(phrase, word)
  }
}

proof fn joined_has_part(parts: [[u8]], part: [u8]) {
  require parts.has(part)
  decreases parts.size
  claim parts.join(" ").contains(part)

  spec whole = parts.join(" ")
  if parts[parts.size - 1] == part {
    prove appears_at(whole, part, whole.size - part.size)
  } else {
    spec earlier = parts[..parts.size - 1]
    joined_has_part(earlier, part)
  }
}

proof fn word_is_in_one_part(parts: [[u8]], word: [u8]) {
  require word.size > 0, not word.has(' '), parts.join(" ").contains(word)
  decreases parts.size
  claim any each in parts { each.contains(word) }

  if parts.size > 1 {
    spec earlier = parts[..parts.size - 1]
    if earlier.join(" ").contains(word) { word_is_in_one_part(earlier, word) }
  }
}
