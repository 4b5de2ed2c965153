// Writes a diagram as text that reader.stet reads back the same.
import ../diagram/diagram { Diagram, Role }
import ./placing

// DAGitty's word for a role.
pub table keyword(role: Role) -> Str? {
  :cause      => "exposure"
  :outcome    => "outcome"
  :adjusted   => "adjusted"
  :selected   => "selected"
  :unmeasured => "latent"
  :measured   => none
}

pub fn write(drawn: Diagram) -> Text {
  var text = "dag \{\n"

  // With the whole board as its bounding box, a tiny drawing isn't spread out when it's read.
  if placing.is_tiny(drawn.variables.map((_, variable) => variable.at)) {
    edge = diagram.max_distance.to_fixed(0)
    text.add("  bb=\"-{edge},-{edge},{edge},{edge}\"\n")
  }

  for _, variable in drawn.variables {
    role = keyword(variable.role).map(word => "{word}, ") else ""
    position = "{variable.at.x.to_fixed(0)},{variable.at.y.to_fixed(0)}"
    text.add("  {quote(variable.name)} [{role}pos=\"{position}\"]\n")
  }

  for arrow in drawn.graph.arrows {
    text.add("  {quote(drawn.name(arrow.from))} -> {quote(drawn.name(arrow.to))}")
    strength = drawn.strength(arrow)
    if strength != diagram.usual_strength {
      text.add(" [beta={(F64(strength) / 100.0).to_fixed(2)}]")
    }

    text.add("\n")
  }

  text + "}\n"
}

fn quote(name: Str) -> Text {
  if name.bytes.all(c => c is 'a'..='z' | 'A'..='Z' | '0'..='9' | '_') { return name }
  escaped = name.replace(`\`, `\\`).replace(`"`, `\"`)
  "\"{escaped}\""
}
