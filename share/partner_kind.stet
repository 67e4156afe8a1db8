// What sort of place a partner is.
pub table PartnerKind | label: Str {
  library             | "Library"
  school              | "School"
  shop                | "Shop"
  other               | "Other"
}
