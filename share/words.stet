// Kinds of thing that both the server and the page name.

pub table PartnerKind | label: Str {
  library             | "Library"
  school              | "School"
  shop                | "Shop"
  other               | "Other"
}
