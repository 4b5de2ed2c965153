// Two statements can share a line with no semicolon, as in `x [exposure] y [outcome]`. But some
// neighbors were surely meant to belong together, and to read them apart would change the advice.

// What stands on one side of a space or a comma.
pub type Phrase =
  | name(Text)  // One name that isn't in a group's braces.
  | lone_names  // A whole statement that says nothing of its names, such as `z` or `{x y}`.
  | chain       // A whole statement with arrows, such as `c -> {x y} [beta=0.1]`.
  | other

// Why these two need a new line or a semicolon between them, if they do.
pub fn complaint(before: Phrase, after: Phrase) -> Text? {
  match (before, after) {
    // As in `a -> Sleep debt -> b` or `u, v [latent]`.
    (:name(first), :name(second)) =>
      "“{first}” and “{second}” run together. Use quotation marks if they're one name, "
        + "braces if they're a group, or a semicolon to keep them apart."
    // As in `c -> {x y} z` or `{a b} c -> y`, where a brace or a bracket comes between the names.
    (:chain, :lone_names) | (:lone_names, :chain) =>
      "A name is left off the arrow beside it. Write c -> \{x y} for two arrows, put a name "
        + "that has spaces in quotation marks, or give it a line of its own."
    else => none
  }
}
