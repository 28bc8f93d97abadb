// Finds the examples in README.md, which callers copy.
const readme: Str = embed "../README.md"

// Returns the first block of code in this language after a heading, with its last newline.
fn block_after(heading: Str, language: Str) -> Str {
  (_, some(section)) = readme.cut_text("## {heading}\n") else panic("the section is missing")
  (_, some(block)) = section.cut_text("```{language}\n") else panic("the block is missing")
  block.cut_text("```").0
}

// Returns an example's code, with the import that it needs inside this package.
pub fn shown_program(heading: Str) -> Text {
  block_after(heading, "stet").replace("import graphs/graph_query", "import graph_query")
}

pub fn shown_output(heading: Str) -> Text { block_after(heading, "cypher") }
