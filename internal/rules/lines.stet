// The lines that some steps make, and whether they fit.

part of rules

// Whether the steps make few enough lines, each narrow enough, and each can follow those before it.
pub spec fn fits(steps: [Step], room: Room) -> Bool {
  is_connected(steps)
    and widths_of(steps).size <= room.lines
    and every width in widths_of(steps) { width <= room.width }
}

// The width of each line is the total of its spans' widths, and one for an added hyphen.
pub spec fn widths_of(steps: [Step]) -> [Int] {
  last = steps.last() else return []
  widths = widths_of(steps[..steps.size - 1])
  match last.placement {
    :start_line(span) => widths + [span.width]
    :hyphenate(span) => {
      width = widths.last() else return []
      widths.with_item_at(widths.size - 1, width + 1) + [span.width]
    }
    :extend_line(span) => {
      width = widths.last() else return []
      widths.with_item_at(widths.size - 1, width + span.width)
    }
    :close_line | :leave_open => widths
  }
}

pub spec fn is_connected(steps: [Step]) -> Bool {
  last = steps.last() else return true
  earlier = steps[..steps.size - 1]
  is_connected(earlier)
    and (last.placement is not :extend_line(_) | :hyphenate(_) or is_open(earlier))
    and (last.condition is :always or (last.condition is :at_gap) == is_at_gap(earlier))
}

pub spec fn is_open(steps: [Step]) -> Bool {
  last = steps.last() else return false
  match last.placement {
    :start_line(_) | :hyphenate(_) | :extend_line(_) => true
    :close_line => false
    :leave_open => is_open(steps[..steps.size - 1])
  }
}

pub spec fn lines_of(steps: [Step]) -> [[u8]] {
  last = steps.last() else return []
  lines = lines_of(steps[..steps.size - 1])
  match last.placement {
    :start_line(span) => lines + [span.text.bytes]
    :hyphenate(span) => {
      line = lines.last() else return []
      lines.with_item_at(lines.size - 1, line + "-".bytes) + [span.text.bytes]
    }
    :extend_line(span) => {
      line = lines.last() else return []
      lines.with_item_at(lines.size - 1, line + span.text.bytes)
    }
    :close_line | :leave_open => lines
  }
}

// A fact about Unicode's rules for characters, which is tested and not proved.
pub spec fn joining_never_widens() -> Bool {
  opaque
  every left: Text {
    every right: Text {
      every whole: Text {
        if whole == left + right {
          unicode.grapheme_count(whole)
            <= unicode.grapheme_count(left) + unicode.grapheme_count(right)
        }
      }
    }
  }
}
