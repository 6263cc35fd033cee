// Gives each sentence its section.
import ./layout { Line }

// A section apart, which lasts for a paragraph, or for the bullet with this `indent`.
data Apart { section: Int, indent: Int? }

// There's one for each line. Each section's number is that of the line that starts it, plus one.
pub fn sections_of(lines: [Line]) -> List<Int> {
  var sections = List<Int>(), main = 0, aparts = List<Apart>(), indent: Int? = none
  for index, line in lines {
    if line.starts_paragraph or line.is_heading { (aparts, indent) = ([], none) }
    if line.is_heading {
      if not names_a_measure(lines[index..]) { main = index + 1 }
    } else {
      if line.indent is some(own) {
        aparts.retain(apart => (apart.indent else -1) < own)
        indent = own
      }

      if has_opening_name(line) { aparts.push(Apart { section: index + 1, indent }) }
    }

    sections.push(aparts.last()?.section else main)
  }

  sections
}

// Whether the heading that these begin with only names a measure that's given under it.
fn names_a_measure(lines: [Line]) -> Bool {
  title = lines[0].title else panic("a heading has a title")
  under = lines[1..1 + (lines[1..].find_where(line => line.is_heading) else lines.size - 1)]
  under.any(line => line.mentions.any(mention => mention.is_about(title)))
}

// In "Gross profit: gross profit was $4m", the label only names the measure.
fn has_opening_name(line: Line) -> Bool {
  name = line.sentence.opening.name else line.title else return false
  not line.mentions.any(mention => mention.is_about(name))
}
