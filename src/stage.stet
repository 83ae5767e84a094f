// The four stages, with the titles on their tabs.
pub table Stage | title: Str  | short_title: Str {
  dividing      | "Tree"      | "Tree"
  walking       | "Walk"      | "Walk"
  comparing     | "Threshold" | "θ"
  surveying     | "Survey"    | "Survey"
}
